import ../election_file { mistake_in, parse, three_candidates }

// Three lines, in which Zoë is the only candidate with no approval.
const with_a_ballot = three_candidates + "1: Ann, Bo\n"

test "fixed names keep the file's order" {
  expect parse(with_a_ballot + "FIXED\t02 : ann\nFixed  1:Bo").fixed
    == [Fixed { position: 2, candidate: 0 }, Fixed { position: 1, candidate: 1 }]
}

test "a fixed line has just one position and one candidate" {
  line = each(
    "fixed: Bo",
    "fixed 1 2: Bo",
    "fixed 1, 2: Bo",
    "fixed 1 for x: Bo",
    "fixed 1:",
    "fixed 1: Ann, Bo",
  )
  expect mistake_in(with_a_ballot + line)
    == "4: expected one position and one candidate, as in \"fixed 5: Dev\""
}

test "a fixed line that can't be honored is refused" {
  expect mistake_in(with_a_ballot + "fixed 1,2: Bo") == "4: expected a position, but found \"1,2\""
  expect mistake_in(with_a_ballot + "fixed 0: Bo") == "4: a position has to be at least 1"
  expect mistake_in(with_a_ballot + "fixed 1: Di") == "4: \"Di\" isn't a candidate"
  expect mistake_in(with_a_ballot + "fixed 3: Bo") == "4: the list has no position 3"
  expect mistake_in(with_a_ballot + "reserved 1, 2 for x: Bo\nfixed 2: Bo")
    == "5: position 2 is reserved for x"
  expect mistake_in(with_a_ballot + "fixed 1: Bo\nwithdrawn: Bo") == "4: \"Bo\" has withdrawn"
  expect mistake_in(with_a_ballot + "fixed 1: Bo\nfixed 1: {each("Ann", "Bo")}")
    == "5: position 1 was already fixed on line 4"
  expect mistake_in(with_a_ballot + "fixed 1: Zoë")
    == "4: nobody approved \"Zoë\", so no voter could carry the position's load"
}

test "a fixed position is at most the number of candidates, with those who withdrew" {
  top = "positions: {Int.max_value()}\ncandidates: Ann, Bo\nwithdrawn: Bo\n1: Ann\n"
  expect mistake_in(top + "fixed 2: Ann") == "none"
  position = each(3, Int.max_value())
  expect mistake_in(top + "fixed {position}: Ann")
    == "5: position {position} is greater than the number of candidates, which is 2"
}
