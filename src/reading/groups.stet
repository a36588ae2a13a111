// Reads the lines that name a group, which are reservations and quotas.
import unicode
import ../election {
  Candidate, Group, Quota, Reservation, are_linked, are_well_formed, no_position_has_two_groups,
}
import ./lines { Line }
import ./names { Roll, key_of, read_candidates, read_key }

// Returns true if a group's name, given by its key, could be hiding a quota or a reservation.
fn could_hide_a_rule(key: Str) -> Bool {
  // Anything but a letter or an accent stands alone, so "(2in top4)" has the words "in" and "top".
  // So does the key's apostrophe, which Unicode calls a letter.
  var spaced = ""
  for char in key.replace("\u{2bc}", "'").chars {
    is_in_word = unicode.is_letter(char) or unicode.category(char) is :nonspacing_mark
    if is_in_word { spaced.push_char(char) } else { spaced.add(" {char} ") }
  }

  var previous: Str = ""
  for word in unicode.words(spaced) {
    if word is "," | ";" | "intop" or (previous == "in" and word == "top") { return true }
    if word == "for" and previous.chars.any(char => unicode.is_digit(char)) { return true }
    previous = word
  }

  false
}

// Returns what a heading has between its keyword and "for", and the group's name that follows.
// `form` shows how to write the line, for a message.
fn read_group_heading(line: Line, keyword: Str, form: Str) -> (Str, Str) {
  from line

  rest = line.heading[keyword.size..]
  end = rest.lower_ascii().find_bytes(" for ") else fail line.mistake("expected {form}")
  name = rest[end + " for ".size..]
  if could_hide_a_rule(read_key(line, name)) {
    fail line.mistake(
      `a group's name can't hold a comma, a semicolon, "in top", or a number followed by "for". `
        + "Put all the numbers before the name, in {form}"
    )
  }

  (rest[..end], unicode.trim(name))
}

// Reads a line such as "reserved 2, 4 for youth: Ann, Bo".
fn read_reservation(line: Line, roll: Roll) -> Reservation {
  form = "a line like \"reserved 2, 4 for youth: Ann, Bo\""
  (numbers, group) = read_group_heading(line, "reserved", form)

  var positions = List<Int>()
  for number in numbers.split(',') {
    positions.push(line.read_number(unicode.trim(number), "a position"))
  }

  Reservation { positions, group, members: read_candidates(line, roll) }
}

// A line's group, and each K and N that it gives.
type QuotaLine { group: Group, targets: List<(Int, Int)> }

// Reads a line such as "quota 2 in top 5, 4 in top 10 for women: Ann, Bo".
fn read_quota_line(line: Line, roll: Roll) -> QuotaLine {
  claim if succeeds { result.group.members.all_distinct(member => member) }

  form = "a line like \"quota 2 in top 5, 4 in top 10 for women: Ann, Bo\""
  (numbers, name) = read_group_heading(line, "quota", form)

  var targets = List<(Int, Int)>()
  for target in numbers.split(',') {
    [least, in_word, top_word, top] =
      unicode.words(target) else fail line.mistake("expected {form}")
    if "{in_word} {top_word}".lower_ascii() != "in top" { fail line.mistake("expected {form}") }
    targets.push(
      (line.read_number(least, "a number of members"), line.read_number(top, "a position"))
    )
  }

  QuotaLine { group: Group { name, members: read_candidates(line, roll) }, targets }
}

// A group has the same members wherever it's named.
pub spec fn groups_agree(reservations: [Reservation], groups: [Group]) -> Bool {
  (every one in reservations, other in reservations {
    if key_of(one.group) == key_of(other.group) {
      every member in one.members { other.members.has(member) }
    }
  })
    and every one in reservations, other in groups {
      if key_of(one.group) == key_of(other.name) {
        (every member in one.members { other.members.has(member) })
          and every member in other.members { one.members.has(member) }
      }
    }
}

// A group's members, and the first line that names it.
type Membership { line_number: Int, members: Set<Candidate> }

spec fn is_known(known: Map<Text, Membership>, key: Text, members: [Candidate]) -> Bool {
  known.get(key) is some(first)
    and every candidate: Candidate { first.members.has(candidate) == members.has(candidate) }
}

fn check_members(line: Line, edit known: Map<Text, Membership>, group: Str, named: [Candidate]) {
  members = Set.of(named)
  first = known.get_or_insert(key_of(group), Membership { line_number: line.number, members })
  if members != first.members {
    fail line.mistake("the group \"{group}\" has different members on line {first.line_number}")
  }
}

// What the lines that name a group declare.
pub data GroupRules {
  reservations: List<Reservation> = [],
  groups: List<Group> = [],
  quotas: List<Quota> = [],
  quota_lines: List<LineEnd> = [],
}

// A quota line, and how many quotas there are on it and above it.
pub data LineEnd { line_number: Int, quota_count: Size }

pub fn read_group_rules(lines: [Line], roll: Roll, last_position: Int) -> GroupRules {
  claim if succeeds { groups_agree(result.reservations, result.groups) }
  claim if succeeds { are_well_formed(result.quotas, result.groups, last_position) }
  claim if succeeds {
    no_position_has_two_groups(result.reservations)
      and are_linked(result.reservations, result.groups)
  }

  var rules = GroupRules {}, known = Map<Text, Membership>(), reserved = Set<Int>()
  var places = Map<Text, Size>(), tops = Set<(Size, Int)>()
  for line in lines {
    invariant every earlier in rules.reservations {
      is_known(known, key_of(earlier.group), earlier.members)
    }

    invariant every earlier in rules.groups {
      is_known(known, key_of(earlier.name), earlier.members)
    }

    invariant are_well_formed(rules.quotas, rules.groups, last_position)
    invariant every key, place in places {
      place < rules.groups.size and key_of(rules.groups[place].name) == key
    }

    invariant no_position_has_two_groups(rules.reservations)

    if line.heading.lower_ascii().starts_with("reserved") {
      reservation = read_reservation(line, roll)
      for at, position in reservation.positions {
        invariant every earlier in rules.reservations, taken in earlier.positions {
          reserved.has(taken) and not reservation.positions[..at].has(taken)
        }

        invariant every taken in reservation.positions[..at] { reserved.has(taken) }

        line.check_position(position, last_position)
        if not reserved.add(position) { fail line.mistake("position {position} is reserved twice") }
      }

      check_members(line, edit known, reservation.group, reservation.members)
      rules.reservations.push(reservation)
      continue
    }

    QuotaLine { group, targets } = read_quota_line(line, roll)
    check_members(line, edit known, group.name, group.members)
    place = places.get_or_insert(key_of(group.name), rules.groups.size)
    if place == rules.groups.size { rules.groups.push(group) }
    for (least, top) in targets {
      line.check_position(top, last_position)
      if not tops.add((place, top)) {
        fail line.mistake("the group \"{group.name}\" already has a quota for the top {top}")
      }

      rules.quotas.push(Quota { least, top, group: place, spelling: group.name })
    }

    rules.quota_lines.push(LineEnd { line_number: line.number, quota_count: rules.quotas.size })
  }

  rules.reservations =
    rules.reservations.map(one => Reservation { ..one, quota_group: places.get(key_of(one.group)) })

  rules
}
