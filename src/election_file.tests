// Tests of the file as a whole, and helpers for the tests of its parts in reading/.
import ./election { Ballot }

// The first two lines of a file, so a line that's added to them is line 3.
pub const three_candidates = "positions: 2\ncandidates: Ann, Bo, Zoë\n"

// Returns the line's number, or 0 if it has none, and the message. A good file gives "none".
pub fn mistake_in(file: [u8]) -> Text {
  _ = parse(file) catch mistake { return "{mistake.line_number else 0}: {mistake.message}" }
  "none"
}

test "lines may come in any order, and equal ballots are put together" {
  file = """
    # The spring meeting
    3: Zoë, Ann
    1:

    Tiebreak: Bo, Ann
    2 : Ann,Zoë
    candidates: Ann, Bo, Zoë
    positions: 2
    """
  expect parse(file) == Election {
    names: ["Ann", "Bo", "Zoë"],
    positions: 2,
    ballots: [Ballot { voters: 5, approved: [0, 2] }, Ballot { voters: 1, approved: [] }],
    tiebreak: [1, 0],
  }
}

test "a bad declaration is refused" {
  expect mistake_in("") == "0: there's no \"positions:\" line"
  expect mistake_in("positions: 1") == "0: there's no \"candidates:\" line"
  expect mistake_in(three_candidates + "positions: 3")
    == "3: \"positions\" was already given on line 1"
  expect mistake_in(three_candidates + "withdrawn: Di") == "3: \"Di\" isn't a candidate"
  expect mistake_in(three_candidates + "tiebreak: Bo, Bo") == "3: \"Bo\" is named twice"
  expect mistake_in("positions: 0\ncandidates: A")
    == "1: a number of positions has to be at least 1"
  expect mistake_in("positions: 1\ncandidates:") == "2: there are no candidates"
  expect mistake_in("positions: 1\ncandidates: A, a") == "2: \"a\" is named twice"
  expect mistake_in("positions: 1\ncandidates: A\u{1b}[2J")
    == "2: a name has a tab or another control character in it"
}

const good_lines: List<Text> = [
  "# The spring meeting",
  "3: Zoë, Ann",
  "",
  "reserved 2 for youth: Bo",
  "candidates: Ann, Bo, Zoë",
  "2: Bo",
  "positions: 2",
  "1:",
]

const bad_lines: List<Text> = [
  "Ann, Bo",
  "Ann: 3",
  ": Ann",
  "0: Ann",
  "1 2: Ann",
  "1,000: Ann",
  "٣: Ann",
  "1: Di",
  "1: Ann Bo",
  "1: Ann,",
  "1: Bo, Ann, BO",
  "1: Ann # late",
  "1: Ann 2: Bo",
  "withdrew: Ann",
  "withdrawn: Di",
  "withdrawn: Bo, Bo",
  "tiebreak: Ann, Di",
  "reserved: Ann",
  "reserved 0 for women: Ann",
  "reserved 1, 1 for women: Ann",
  "reserved 1, 3 for women: Ann",
  "reserved 1 for women: Ann, Di",
  "quotas 1 in top 1 for women: Ann",
  "quota: Ann",
  "quota 2 in top 2 for women: Ann, Bo",
  "quota 1 in top 3 for women: Ann",
  "quota 1 in top 1, 1 in top 1 for women: Ann",
  "quota 1 in top 1 for women: Ann, Di",
  "fixed1: Ann",
  "fixed: Ann",
  "fixed 1: Ann, Bo",
  "fixed 2: Bo",
  "fixed 3: Ann",
]

test "a mistake is refused by its line's number, wherever it is" {
  ending = each("\n", "\r\n")
  expect mistake_in(good_lines.join(ending)) == "none"

  at = each(0..=good_lines.size)
  var lines = copy good_lines
  lines.insert(at, bad_lines[each(0..bad_lines.size)])
  expect mistake_in(lines.join(ending)).starts_with("{at + 1}: ")
}
