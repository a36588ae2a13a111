import ../election_file { mistake_in, parse, three_candidates }

test "a bad ballot is refused" {
  expect mistake_in(three_candidates + "1: Anne") == "3: \"Anne\" isn't a candidate"
  expect mistake_in(three_candidates + "1: Ann, ann") == "3: \"ann\" is named twice"
  expect mistake_in(three_candidates + "1: Ann,, Bo") == "3: a name is missing beside a comma"
  expect mistake_in(three_candidates + "\nAnn, Bo") == "4: expected a colon, as in \"3: Ann, Bo\""
  expect mistake_in(three_candidates + "0: Ann") == "3: a number of voters has to be at least 1"
  expect mistake_in(three_candidates + "1.5: Ann")
    == "3: expected a number of voters, but found \"1.5\""
  expect mistake_in(three_candidates + "-1: Ann")
    == "3: \"-1\" is neither a heading nor a number of voters"
  expect mistake_in(three_candidates + "9223372036854775808: Ann")
    == "3: 9223372036854775808 is too large"
  expect mistake_in(three_candidates + "9223372036854775807: Ann\n1: Bo")
    == "4: there are too many voters"
  expect mistake_in(concat([three_candidates, "1: Zo", [0xeb]])) == "3: this isn't UTF-8 text"
}

// A ballot line, and how often it ended up in the file.
type Entry { voters: Few, names: Few, copies: Few }
type Few = Int where 0 <= it <= 3
type Entries = List<Entry> where 1 <= it.size <= 6

test "a file is counted just if its ballot lines add up to the declared number" (entries: Entries) {
  var lines: List<Text> = ["positions: 2", "candidates: Ann, Bo", "withdrawn: Bo", "# 9: Ann"]
  var cast = 0, entered = 0
  for entry in entries {
    voters = entry.voters + 1
    lines.grow_by(entry.copies, "{voters}: {["", "Ann", "Bo", "Bo, Ann"][entry.names]}")
    cast += voters
    entered += voters * entry.copies
  }

  undeclared = parse(lines.join("\n"))
  for declared in [cast, max(entered - 1, 1), max(entered, 1), entered + 1] {
    for at in 0..=lines.size {
      var file = copy lines
      file.insert(at, "{["voters", "Voters", "VOTERS "][at % 3]}: {declared}")
      if declared == entered {
        expect parse(file.join("\n")) == undeclared
      } else {
        expect mistake_in(file.join("\n"))
          == "{at + 1}: the number of voters is given as {declared}, but the ballot lines add up to {entered}"
      }
    }
  }
}

test "the number of voters is written as on a ballot line" {
  for number in ["007", "9223372036854775807"] {
    expect mistake_in(three_candidates + "voters: {number}\n{number}: Ann") == "none"
  }

  for number in ["0", "1.5", "1,000", "1 2", "9223372036854775808"] {
    expect mistake_in(three_candidates + "voters: {number}")
      == mistake_in(three_candidates + "{number}: Ann")
  }

  for number in ["", "+1", "-1", "one"] {
    expect mistake_in(three_candidates + "voters: {number}\n1: Ann")
      == "3: expected a number of voters, but found \"{number}\""
  }
}
