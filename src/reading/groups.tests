import ../election { Candidate, Group, Quota, Reservation, Wording }
import ../election_file { mistake_in, parse, three_candidates }

test "a reservation has its positions, its group and its line's wording" {
  election = parse(three_candidates + "Reserved 2,1 for Work for All: Bo, Ann")
  wording = Wording { name: "Work for All", member_order: [1, 0] }
  expect election.reservations == [Reservation { positions: [2, 1], group: 0, wording }]
  expect election.groups == [Group { members: [0, 1] }]
}

fn worded(name: Str, member_order: [Candidate]) -> Frozen<Wording> {
  Frozen.of(Wording { name, member_order })
}

test "a bad reservation is refused" {
  form = "3: expected a line like \"reserved 2, 4 for youth: Ann, Bo\""
  expect mistake_in(three_candidates + "reserved 2: Bo") == form
  expect mistake_in(three_candidates + "reserved 2 for : Bo") == form
  expect mistake_in(three_candidates + "reserved for x: Bo")
    == "3: expected a position, but found \"\""
  expect mistake_in(three_candidates + "reserved 3 for x: Bo") == "3: the list has no position 3"
  expect mistake_in(three_candidates + "reserved 1 for x: Di") == "3: \"Di\" isn't a candidate"
  expect mistake_in(three_candidates + "reserved 1 for x: Bo\nreserved 2, 1 for y: Ann")
    == "4: position 1 is reserved twice"
}

test "a group's quotas are gathered from all its lines, whose words may be in any case" {
  election = parse("""
    positions: 9
    candidates: Ann, Bo, Zoë
    reserved 1 for YOUTH: Bo
    QUOTA 3 IN TOP 9,1  in\ttop 04 FOR Work For All : Zoë, Ann
    quota 1 in top 4 for youth: Bo
    Quota 1 In Top 6 For work for all: Ann, Zoë
    """)
  expect election.groups
    == [Group { members: [1], first_quota: 2 }, Group { members: [0, 2], first_quota: 0 }]
  expect election.quotas == [
    Quota { least: 3, top: 9, group: 1, wording: worded("Work For All", [2, 0]) },
    Quota { least: 1, top: 4, group: 1, wording: worded("Work For All", [2, 0]) },
    Quota { least: 1, top: 4, group: 0, wording: worded("youth", [1]) },
    Quota { least: 1, top: 6, group: 1, wording: worded("work for all", [0, 2]) },
  ]
  expect election.first_quotas() == [0, 2]
}

test "a quota line that has another form is refused" {
  heading = each(
    "quota",
    "quota 1 in top 2",
    "quota 1 in top 2 for ",
    "quota for x",
    "quota 1 for x",
    "quota 1 in 2 for x",
    "quota 1 of top 2 for x",
    "quota 1 in last 2 for x",
    "quota 1 in top 2, for x",
    "quota 1 in top 1, 2 for x",
    "quota 1 in top 1 2 in top 2 for x",
  )
  expect mistake_in(three_candidates + "{heading}: Bo")
    == "3: expected a line like \"quota 2 in top 5, 4 in top 10 for women: Ann, Bo\""
}

test "a bad quota is refused" {
  expect mistake_in(three_candidates + "quota 0 in top 2 for x: Bo")
    == "3: a number of members has to be at least 1"
  expect mistake_in(three_candidates + "quota 1 in top 0 for x: Bo")
    == "3: a position has to be at least 1"
  expect mistake_in(three_candidates + "quota One in top 2 for x: Bo")
    == "3: expected a number of members, but found \"One\""
  expect mistake_in(three_candidates + "quota 1 in top 3 for x: Bo")
    == "3: the list has no position 3"
  expect mistake_in(three_candidates + "quota 1 in top 2 for x: Di")
    == "3: \"Di\" isn't a candidate"
  expect mistake_in(three_candidates + "quota 1 in top 2 for x: Bo, bo")
    == "3: \"bo\" is named twice"
  expect mistake_in(three_candidates + "quota 1 in top 2 for x\u{1b}: Bo")
    == "3: a name has a tab or another control character in it"
  expect mistake_in(three_candidates + "quota 1 in top 2, 2 in top 2 for x: Bo")
    == "3: the group \"x\" already has a quota for the top 2"
  expect mistake_in(three_candidates + "quota 1 in top 2 for x: Bo\nquota 1 in top 02 for X: Bo")
    == "4: the group \"X\" already has a quota for the top 2"
}

// Returns the number of quotas and reserved positions that are in force, or none if the line after
// `three_candidates` is refused.
fn rules_in_force(heading: Str) -> Int? {
  election = parse(three_candidates + "{heading}: Bo") catch mistake {
    expect mistake.line_number == 3
    return none
  }

  election.quotas.size + election.reservations.sum(reservation => reservation.positions.size)
}

// Returns the words in several cases, and with several kinds of space between them.
fn retypings(words: Str) -> List<Text> {
  [" ", "  ", "\t", "\u{a0}", "\u{3000}", "\u{2800}", " \u{200b} "].flat_map(space => {
    spaced = words.replace(" ", space)
    [spaced, spaced.upper_ascii(), spaced.replace("i", "İ").replace("f", "F")]
  })
}

test "both of a line's rules are in force, however they're joined, or the line is refused" {
  first = each("quota 1 in top 1", "reserved 1")
  joint = each(", ", ",", "; ", " and ", " & ", "/", " (", ". ", " - ", " ")
  for group in ["women", "under 30", "Greens for Europe"] {
    expect rules_in_force("{first} for {group}") == 1
    for second in [
      "2 in top 2",
      "2in top2",
      "2 'in top' 2",
      "2 intop 2",
      "quota 2 in top 2 for {group}",
      "2 for {group}",
      "2for {group}",
    ] {
      for typed in retypings(second) {
        expect rules_in_force("{first} for {group}{joint}{typed}") is none | some(2)
        expect rules_in_force("{first}{joint}{typed} for {group}") is none | some(2)
      }
    }

    expect rules_in_force("{first} for {group}{each(",", ";")} 2") is none | some(2)
  }
}

test "a name that only resembles a rule is kept whole, after a for in any case" {
  name = each(
    "under 30",
    "30 and over",
    "Greens for Europe",
    "for 2",
    "top 10 in town",
    "Berlin top team",
    "Caféin top team",
    "in topology",
    "4 forwards",
    "60+ for Europe",
    "women and 4",
  )
  word = each("for", "For", "FOR")
  election =
    parse(three_candidates + "reserved 1 {word} {name}: Bo\nquota 1 in top 2 {word} {name}: Bo")
  expect election.reservations[0].wording.name == name and election.quotas[0].wording.name == name
}

// Each row is one group, or one set of members, typed in two ways.
const group_spellings: List<List<Text>> = [
  ["Île Sud", "I\u{302}LE\u{a0} sud\u{200b}"],
  ["Ile Sud", "ile sud"],
]

const member_spellings: List<List<Text>> = [
  ["", " "],
  ["Bo", "BO"],
  ["Ann, Bo", "bo,Ann"],
  ["Ann, Zoë", "Zoë, Ann"],
]

test "lines for one group are accepted just if they all have the same members" {
  groups = [0, each(0, 1), each(0, 1)]
  members = [each(0..4), each(0..4), each(0..4)]
  var file = "positions: 3\ncandidates: Ann, Bo, Zoë\nwithdrawn: Zoë, Bo\n", expected = "none"
  for at in 0..3 {
    group = group_spellings[groups[at]][at % 2]
    rule = if each(false, true) { "quota 1 in top" } else { "reserved" }
    file.add("{rule} {3 - at} for {group}: {member_spellings[members[at]][at % 2]}\n")
    for earlier in 0..at {
      if expected == "none" and groups[earlier] == groups[at] and members[earlier] != members[at] {
        expected = "{at + 4}: the group \"{group}\" has different members on line {earlier + 4}"
      }
    }
  }

  expect mistake_in(file) == expected
}
