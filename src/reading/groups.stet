// Reads the lines that name a group, which are reservations and quotas.
import unicode
import ../election {
  Candidate, Group, Quota, Reservation, Wording, are_well_formed, no_position_has_two_groups,
}
import ./lines { GroupLine, Line }
import ./names { Roll, key_of, read_candidates, read_key }

// Returns true if a group's name, given by its key, could be hiding a quota or a reservation.
fn could_hide_a_rule(key: Str) -> Bool {
  // Anything but a letter or an accent stands alone, so "(2in top4)" has the words "in" and "top".
  // So does the key's apostrophe, which Unicode calls a letter.
  var spaced = ""
  for char in key.replace("\u{2bc}", "'").chars {
    is_in_word = unicode.is_letter(char) or unicode.category(char) is :nonspacing_mark
    if is_in_word { spaced.push_char(char) } else { spaced.add(" {char} ") }
  }

  var previous: Str = ""
  for word in unicode.words(spaced) {
    if word is "," | ";" | "intop" or (previous == "in" and word == "top") { return true }
    if word == "for" and previous.chars.any(char => unicode.is_digit(char)) { return true }
    previous = word
  }

  false
}

// Returns what a heading has between its keyword and "for", and the group's name that follows.
// `form` shows how to write the line, for a message.
fn read_group_heading(line: Line, keyword: Str, form: Str) -> (Str, Str) {
  from line

  rest = line.heading[keyword.size..]
  end = rest.lower_ascii().find_bytes(" for ") else fail line.mistake("expected {form}")
  name = rest[end + " for ".size..]
  if could_hide_a_rule(read_key(line, name)) {
    fail line.mistake(
      `a group's name can't hold a comma, a semicolon, "in top", or a number followed by "for". `
        + "Put all the numbers before the name, in {form}"
    )
  }

  (rest[..end], unicode.trim(name))
}

// Returns the positions and the group of a line such as "reserved 2, 4 for youth: Ann, Bo".
fn read_reservation_line(line: Line, roll: Roll) -> (List<Int>, Wording) {
  claim if succeeds { result.1.member_order.all_distinct(member => member) }

  form = "a line like \"reserved 2, 4 for youth: Ann, Bo\""
  (numbers, name) = read_group_heading(line, "reserved", form)

  var positions = List<Int>()
  for number in numbers.split(',') {
    positions.push(line.read_number(unicode.trim(number), "a position"))
  }

  (positions, Wording { name, member_order: read_candidates(line, roll) })
}

// Returns each K and N, and the group, of a line such as
// "quota 2 in top 5, 4 in top 10 for women: Ann, Bo".
fn read_quota_line(line: Line, roll: Roll) -> (List<(Int, Int)>, Wording) {
  claim if succeeds { result.1.member_order.all_distinct(member => member) }

  form = "a line like \"quota 2 in top 5, 4 in top 10 for women: Ann, Bo\""
  (numbers, name) = read_group_heading(line, "quota", form)

  var targets = List<(Int, Int)>()
  for target in numbers.split(',') {
    [least, in_word, top_word, top] =
      unicode.words(target) else fail line.mistake("expected {form}")
    if "{in_word} {top_word}".lower_ascii() != "in top" { fail line.mistake("expected {form}") }
    targets.push(
      (line.read_number(least, "a number of members"), line.read_number(top, "a position"))
    )
  }

  (targets, Wording { name, member_order: read_candidates(line, roll) })
}

// The group at this place has just the members that the line gave.
spec fn has_members_of(groups: [Group], place: Size, wording: Wording) -> Bool {
  groups.get(place) is some(group) and every candidate: Candidate {
    group.members.has(candidate) == wording.member_order.has(candidate)
  }
}

// Each rule's group has just the members on the rule's line, and rules whose names match are for
// one group. So a group has the same members wherever it's named.
pub spec fn groups_agree(reservations: [Reservation], quotas: [Quota], groups: [Group]) -> Bool {
  (every one in reservations { has_members_of(groups, one.group, one.wording) })
    and (every one in quotas { has_members_of(groups, one.group, one.wording.value) })
    and (every one in reservations, other in reservations {
      if key_of(one.wording.name) == key_of(other.wording.name) { one.group == other.group }
    })
    and (every one in reservations, other in quotas {
      if key_of(one.wording.name) == key_of(other.wording.name) { one.group == other.group }
    })
    and every one in quotas, other in quotas {
      if key_of(one.wording.name) == key_of(other.wording.name) { one.group == other.group }
    }
}

// What the lines that name a group declare.
pub data GroupRules {
  reservations: List<Reservation> = [],
  groups: List<Group> = [],
  quotas: List<Quota> = [],
  quota_lines: List<QuotaLine> = [],
}

// A quota line's number, and how many quotas there are on it and above it.
pub data QuotaLine { number: Int, quotas_so_far: Size }

// The first line that names a group, and the group's place in the list of them.
type FirstMention { line_number: Int, place: Size }

// The rules from the lines so far, and what a later line is checked against.
type GroupReader {
  last_position: Int,
  rules: GroupRules = GroupRules {},
  mentions: Map<Text, FirstMention> = Map(),  // by the key of the group's name
  reserved: Set<Int> = Set(),                 // the positions that are reserved
  tops: Set<(Size, Int)> = Set(),             // each quota's group and N
}
  claim are_well_formed(@rules.reservations, @rules.quotas, @rules.groups, @last_position)
  claim no_position_has_two_groups(@rules.reservations)
  claim every one in @rules.reservations, position in one.positions { @reserved.has(position) }
  claim every _, first in @mentions { first.place < @rules.groups.size }

// The wording's name leads to the group at this place, which has its members.
spec fn is_entered(
  groups: [Group],
  mentions: Map<Text, FirstMention>,
  place: Size,
  wording: Wording,
) -> Bool {
  mentions.get(key_of(wording.name)) is some(first)
    and first.place == place
    and has_members_of(groups, place, wording)
}

// Each rule so far is entered. As a claim of the type, or a `proved require`, this would make the
// count's proofs assume that key_of returns.
spec fn GroupReader.has_entered_all(self) -> Bool {
  (every one in @rules.reservations {
    is_entered(@rules.groups, @mentions, one.group, one.wording)
  })
    and every one in @rules.quotas {
      is_entered(@rules.groups, @mentions, one.group, one.wording.value)
    }
}

// Returns the place of the line's group, which is added if it's new.
fn GroupReader.enter_group(edit self, line: Line, wording: Wording) -> Size {
  proved require wording.member_order.all_distinct(member => member)
  claim if succeeds { is_entered(@rules.groups, @mentions, result, wording) }
  claim if succeeds and (old self).has_entered_all() { @has_entered_all() }

  members = wording.member_order.sorted()
  key = key_of(wording.name)
  if @mentions.get(key) is some(first) {
    if members != @rules.groups[first.place].members {
      fail line.mistake(
        "the group \"{wording.name}\" has different members on line {first.line_number}"
      )
    }

    return first.place
  }

  place = @rules.groups.size
  @rules.groups.push(Group { members })
  @mentions[key] = FirstMention { line_number: line.number, place }
  place
}

fn GroupReader.add_reservation(edit self, line: Line, roll: Roll) {
  claim if succeeds and (old self).has_entered_all() { @has_entered_all() }

  (positions, wording) = read_reservation_line(line, roll)
  for at, position in positions {
    invariant every earlier in @rules.reservations, taken in earlier.positions {
      @reserved.has(taken) and not positions[..at].has(taken)
    }

    invariant every taken in positions[..at] { @reserved.has(taken) }

    line.check_position(position, @last_position)
    if not @reserved.add(position) { fail line.mistake("position {position} is reserved twice") }
  }

  group = @enter_group(line, wording)
  @rules.reservations.push(Reservation { positions, group, wording })
}

fn GroupReader.add_quotas(edit self, line: Line, roll: Roll) {
  claim if succeeds and (old self).has_entered_all() { @has_entered_all() }

  (targets, wording) = read_quota_line(line, roll)
  group = @enter_group(line, wording)
  edit first_quota = @rules.groups[group].first_quota
  if first_quota is none { first_quota = @rules.quotas.size }

  shared_wording = Frozen.of(wording)
  for (least, top) in targets {
    line.check_position(top, @last_position)
    if not @tops.add((group, top)) {
      fail line.mistake("the group \"{shared_wording.name}\" already has a quota for the top {top}")
    }

    @rules.quotas.push(Quota { least, top, group, wording: shared_wording })
  }

  @rules.quota_lines.push(QuotaLine { number: line.number, quotas_so_far: @rules.quotas.size })
}

// Both kinds of line are read together, so that the first mistake among them is the one reported.
pub fn read_group_rules(lines: [GroupLine], roll: Roll, last_position: Int) -> GroupRules {
  claim if succeeds {
    groups_agree(result.reservations, result.quotas, result.groups)
  }

  claim if succeeds {
    are_well_formed(result.reservations, result.quotas, result.groups, last_position)
  }

  claim if succeeds { no_position_has_two_groups(result.reservations) }

  var reader = GroupReader { last_position }
  for group_line in lines {
    invariant reader.has_entered_all() and reader.last_position == last_position

    match group_line {
      :reservation(line) => reader.add_reservation(line, roll)
      :quota(line) => reader.add_quotas(line, roll)
    }
  }

  reader.rules
}
