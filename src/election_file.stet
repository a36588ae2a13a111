// Reads the clerk's file, whose format README.md describes.
import unicode
import ./election {
  Candidate, Election, Fixed, Group, Quota, Reservation, are_apart, are_linked, are_well_formed,
  can_be_counted,
}
import ./quotas { Demand, Schedule, asks_of, can_be_met, is_within_reach, leave_room }
import ./reading/ballots { check_voters, read_ballots }
import ./reading/fixed_names { read_fixed_names }
import ./reading/lines { Line, Mistake, agrees_with, read_sections, voters_in }
import ./reading/names { Roll, key_of, read_candidates, read_key, read_roll }

fn missing(heading: Str) -> Mistake {
  Mistake { line_number: none, message: "there's no \"{heading}:\" line" }
}

// Returns true if a group's name, given by its key, could be hiding a quota or a reservation.
fn could_hide_a_rule(key: Str) -> Bool {
  // Anything but a letter or an accent stands alone, so "(2in top4)" has the words "in" and "top".
  // So does the key's apostrophe, which Unicode calls a letter.
  var spaced = ""
  for char in key.replace("\u{2bc}", "'").chars {
    is_in_word = unicode.is_letter(char) or unicode.category(char) is :nonspacing_mark
    if is_in_word { spaced.push_char(char) } else { spaced.add(" {char} ") }
  }

  var previous: Str = ""
  for word in unicode.words(spaced) {
    if word is "," | ";" | "intop" or (previous == "in" and word == "top") { return true }
    if word == "for" and previous.chars.any(char => unicode.is_digit(char)) { return true }
    previous = word
  }

  false
}

// Returns what a heading has between its keyword and "for", and the group's name that follows.
// `form` shows how to write the line, for a message.
fn read_group_heading(line: Line, keyword: Str, form: Str) -> (Str, Str) {
  from line

  rest = line.heading[keyword.size..]
  end = rest.lower_ascii().find_bytes(" for ") else fail line.mistake("expected {form}")
  name = rest[end + " for ".size..]
  if could_hide_a_rule(read_key(line, name)) {
    fail line.mistake(
      `a group's name can't hold a comma, a semicolon, "in top", or a number followed by "for". `
        + "Put all the numbers before the name, in {form}"
    )
  }

  (rest[..end], unicode.trim(name))
}

// Reads a line such as "reserved 2, 4 for youth: Ann, Bo".
fn read_reservation(line: Line, roll: Roll) -> Reservation {
  form = "a line like \"reserved 2, 4 for youth: Ann, Bo\""
  (numbers, group) = read_group_heading(line, "reserved", form)

  var positions = List<Int>()
  for number in numbers.split(',') {
    positions.push(line.read_number(unicode.trim(number), "a position"))
  }

  Reservation { positions, group, members: read_candidates(line, roll) }
}

// A line's group, and each K and N that it gives.
type QuotaLine { group: Group, targets: List<(Int, Int)> }

// Reads a line such as "quota 2 in top 5, 4 in top 10 for women: Ann, Bo".
fn read_quota_line(line: Line, roll: Roll) -> QuotaLine {
  claim if succeeds { result.group.members.all_distinct(member => member) }

  form = "a line like \"quota 2 in top 5, 4 in top 10 for women: Ann, Bo\""
  (numbers, name) = read_group_heading(line, "quota", form)

  var targets = List<(Int, Int)>()
  for target in numbers.split(',') {
    [least, in_word, top_word, top] =
      unicode.words(target) else fail line.mistake("expected {form}")
    if "{in_word} {top_word}".lower_ascii() != "in top" { fail line.mistake("expected {form}") }
    targets.push(
      (line.read_number(least, "a number of members"), line.read_number(top, "a position"))
    )
  }

  QuotaLine { group: Group { name, members: read_candidates(line, roll) }, targets }
}

// A group has the same members wherever it's named.
spec fn groups_agree(reservations: [Reservation], groups: [Group]) -> Bool {
  (every one in reservations, other in reservations {
    if key_of(one.group) == key_of(other.group) {
      every member in one.members { other.members.has(member) }
    }
  })
    and every one in reservations, other in groups {
      if key_of(one.group) == key_of(other.name) {
        (every member in one.members { other.members.has(member) })
          and every member in other.members { one.members.has(member) }
      }
    }
}

// A group's members, and the first line that names it.
type Membership { line_number: Int, members: Set<Candidate> }

spec fn is_known(known: Map<Text, Membership>, key: Text, members: [Candidate]) -> Bool {
  known.get(key) is some(first)
    and every candidate: Candidate { first.members.has(candidate) == members.has(candidate) }
}

fn check_members(line: Line, edit known: Map<Text, Membership>, group: Str, named: [Candidate]) {
  members = Set.of(named)
  first = known.get_or_insert(key_of(group), Membership { line_number: line.number, members })
  if members != first.members {
    fail line.mistake("the group \"{group}\" has different members on line {first.line_number}")
  }
}

// What the lines that name a group declare.
type GroupRules {
  reservations: List<Reservation> = [],
  groups: List<Group> = [],
  quotas: List<Quota> = [],
  quota_lines: List<LineEnd> = [],
}

// A quota line, and how many quotas there are on it and above it.
type LineEnd { line_number: Int, quota_count: Size }

fn read_group_rules(lines: [Line], roll: Roll, last_position: Int) -> GroupRules {
  claim if succeeds { groups_agree(result.reservations, result.groups) }
  claim if succeeds { are_well_formed(result.quotas, result.groups, last_position) }
  claim if succeeds {
    are_apart(result.reservations) and are_linked(result.reservations, result.groups)
  }

  var rules = GroupRules {}, known = Map<Text, Membership>(), reserved = Set<Int>()
  var places = Map<Text, Size>(), tops = Set<(Size, Int)>()
  for line in lines {
    invariant every earlier in rules.reservations {
      is_known(known, key_of(earlier.group), earlier.members)
    }

    invariant every earlier in rules.groups {
      is_known(known, key_of(earlier.name), earlier.members)
    }

    invariant are_well_formed(rules.quotas, rules.groups, last_position)
    invariant every key, place in places {
      place < rules.groups.size and key_of(rules.groups[place].name) == key
    }

    invariant are_apart(rules.reservations)

    if line.heading.lower_ascii().starts_with("reserved") {
      reservation = read_reservation(line, roll)
      for at, position in reservation.positions {
        invariant every earlier in rules.reservations, taken in earlier.positions {
          reserved.has(taken) and not reservation.positions[..at].has(taken)
        }

        invariant every taken in reservation.positions[..at] { reserved.has(taken) }

        line.check_position(position, last_position)
        if not reserved.add(position) { fail line.mistake("position {position} is reserved twice") }
      }

      check_members(line, edit known, reservation.group, reservation.members)
      rules.reservations.push(reservation)
      continue
    }

    QuotaLine { group, targets } = read_quota_line(line, roll)
    check_members(line, edit known, group.name, group.members)
    place = places.get_or_insert(key_of(group.name), rules.groups.size)
    if place == rules.groups.size { rules.groups.push(group) }
    for (least, top) in targets {
      line.check_position(top, last_position)
      if not tops.add((place, top)) {
        fail line.mistake("the group \"{group.name}\" already has a quota for the top {top}")
      }

      rules.quotas.push(Quota { least, top, group: place, spelling: group.name })
    }

    rules.quota_lines.push(LineEnd { line_number: line.number, quota_count: rules.quotas.size })
  }

  rules.reservations =
    rules.reservations.map(one => Reservation { ..one, quota_group: places.get(key_of(one.group)) })

  rules
}

fn GroupRules.overdemand(self, quota_count: Size, fixed: [Fixed]) -> Demand? {
  proved require every quota in @quotas { quota.group < @groups.size }
  claim (result is none) == leave_room(
    asks_of(@quotas[..quota_count], @groups, fixed),
    @reservations,
    fixed,
    @groups.size,
  )

  Schedule(@quotas[..quota_count], @groups, @reservations, fixed).overdemand(@groups.size)
}

// Returns the place of the last fixed name that makes `top` too small, after those above it left
// it room. Returns none if the quotas ask too much wherever the fixed names are cut off.
fn GroupRules.find_culprit(self, quota_count: Size, fixed: [Fixed], top: Int) -> Size? {
  proved require every quota in @quotas { quota.group < @groups.size }

  // Fixing a member of two groups can make room, so a binary search wouldn't do.
  cuts = List.filled_by(fixed.size, at => at)
  if not cuts.any(at => @overdemand(quota_count, fixed[..at]) is none) { return none }
  cuts.find_last_where(
    at => Schedule(@quotas[..quota_count], @groups, @reservations, fixed[..at])
      .has_room(top, @groups.size)
  )
}

fn cramped_top(demand: Demand) -> Text {
  open = if demand.room == 1 { "1 open position" } else { "{demand.room} open positions" }
  "the top {demand.top}, which has {open}"
}

// Refuses the first quota line that, with those above it, asks too much, or else the fixed line
// that took their room.
fn GroupRules.check_room(self, fixed: [Fixed], fixed_lines: [Line]) {
  proved require every quota in @quotas { quota.group < @groups.size }
  claim succeeds == leave_room(asks_of(@quotas, @groups, fixed), @reservations, fixed, @groups.size)

  if @quotas.is_empty() or @overdemand(@quotas.size, fixed) is none { return }

  // Another line never lowers a need, so all the lines that fit come first.
  line =
    @quota_lines[@quota_lines.partition_point(end => @overdemand(end.quota_count, fixed) is none)]
  demand = @overdemand(line.quota_count, fixed) else panic("this line asks too much")

  if @find_culprit(line.quota_count, fixed, demand.top) is some(at) {
    fail fixed_lines[at].mistake(
      "with the names that are fixed, the quotas up to line {line.line_number} ask too much of {cramped_top(demand)}"
    )
  }

  fail Mistake {
    line_number: line.line_number,
    message: "the quotas so far ask too much of {cramped_top(demand)}",
  }
}

// Refuses the fixed line that puts one member too many past a quota's N.
fn check_reach(election: Election, fixed_lines: [Line], quota_lines: [LineEnd]) {
  proved require are_well_formed(election.quotas, election.groups, election.positions)
  claim succeeds == every quota in election.quotas { is_within_reach(quota, election) }

  (place, spare) = quotas.first_out_of_reach(election) else return
  quota = election.quotas[place]
  members = election.groups[quota.group].members
  var late = List<Line>()
  for at, one in election.fixed {
    if one.position > quota.top and members.has(one.candidate) { late.push(fixed_lines[at]) }
  }

  quota_line = quota_lines[quota_lines.partition_point(end => end.quota_count <= place)]
  fail late[spare].mistake(
    "the quota on line {quota_line.line_number} needs \"{late[spare].body}\" in the top {quota.top}"
  )
}

pub fn parse(file: [u8]) -> Election {
  claim if succeeds { can_be_counted(result.ballots, result.names.size) }
  claim if succeeds {
    result.ballots.sum(ballot => ballot.voters) == voters_in(file)
      and agrees_with(file, voters_in(file))
  }

  claim if succeeds { groups_agree(result.reservations, result.groups) }
  claim if succeeds { can_be_met(result) }

  sections = read_sections(file)
  size_line = sections.positions else fail missing("positions")
  positions = size_line.read_number(size_line.body, "a number of positions")
  candidates = sections.candidates else fail missing("candidates")
  roll = read_roll(candidates)
  ballots = read_ballots(sections.ballots, roll)
  if sections.voters is some(line) { check_voters(line, ballots) }
  withdrawn = if sections.withdrawn is some(line) { read_candidates(line, roll) } else { [] }
  rules = read_group_rules(sections.groups, roll, positions)
  fixed = read_fixed_names(sections.fixed, roll, positions, ballots, withdrawn, rules.reservations)
  rules.check_room(fixed, sections.fixed)

  election = Election {
    names: candidates.read_names().map(name => "{name}"),
    positions,
    ballots,
    withdrawn,
    reservations: rules.reservations,
    fixed,
    groups: rules.groups,
    quotas: rules.quotas,
    tiebreak: if sections.tiebreak is some(line) { read_candidates(line, roll) } else { [] },
  }

  check_reach(election, sections.fixed, rules.quota_lines)
  election
}
