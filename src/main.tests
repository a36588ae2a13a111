// These tests run the real main on a simulated machine.
import server/scenarios { CommandResult, run_command }

// Runs `scene` on a machine that has the command and these files.
pub fn with_command(files: [(Str, [u8])] = [], scene: fn()) {
  scenarios.run(main, autostart: false, files: files, scene)
}

pub fn stderr_of(complaint: Str) -> Text {
  if complaint.is_empty() { "" } else { "phragmen: {complaint}\n" }
}

// Counts the election with --list-only, both from a file and from standard input.
pub fn expect_list(file: Str, list: Str, exit_code: u8 = 0, complaint: Str = "") {
  expected = CommandResult { exit_code, stdout: list, stderr: stderr_of(complaint) }
  with_command(files: [("in", file.bytes)], () => {
    expect run_command("--list-only in") == expected
    expect run_command("--list-only -", input: file) == expected
  })
}

test "Phragmén's own example of 1894" with scenarios {
  file = """
    positions: 3
    candidates: A, B, C, P, Q, R
    tiebreak: A, B, C, P, Q, R
    1034: A, B, C
    519: P, Q, R
    90: A, B, Q
    47: A, P, Q
    """
  expect_list(file, "1  A\n2  Q\n3  B\n")
}

// Ann wins position 1, and then Bo and Cy are tied.
pub const tied = "positions: 2\ncandidates: Ann, Bo, Cy\n3: Ann\n2: Bo, Cy\n"

test "a settled tie is announced" with scenarios {
  expect_list(tied + "tiebreak: Cy, Bo", "1  Ann\n2  Cy   tied with Bo; won by the tiebreak\n")
}

test "a tie with no tiebreak stops the count" with scenarios {
  expect_list(
    tied,
    "1  Ann\n2  (undecided)  tied: Bo, Cy\n",
    exit_code: 3,
    complaint: "the count stopped at a tie for position 2. "
      + "To go on, declare a \"tiebreak:\" that names Bo, Cy",
  )
}

test "a withdrawn candidate is passed over, and the rest of each ballot still counts"
    with scenarios {
  file = "positions: 2\ncandidates: Ann, Bo, Cy\n3: Ann, Bo\n1: Ann\n2: Cy\n"
  expect_list(file, "1  Ann\n2  Cy\n")
  expect_list(file + "withdrawn: Ann", "1  Bo\n2  Cy\n")
}

test "a withdrawn candidate is in no tie" with scenarios {
  expect_list(tied + "withdrawn: Bo", "1  Ann\n2  Cy\n")
}

// Ann, Bo, Cy and Di are listed in that order, unless a rule says otherwise.
pub const ranked = "positions: 3\ncandidates: Ann, Bo, Cy, Di\n9: Ann\n8: Bo\n7: Cy\n1: Di\n"

test "positions are vacant once the approved candidates run out" with scenarios {
  expect_list(
    "positions: 4\ncandidates: Ann, Bo\n3: Bo",
    "  1  Bo\n2-4  (vacant)  no candidate with any approvals is left\n",
    exit_code: 1,
    complaint: "filled only 1 of 4 positions",
  )
}

test "a rule that's written after the group's name prints no list" with scenarios {
  file = "positions: 4\ncandidates: Ann, Bo, Cleo, Dev, Eli\nRULE: Cleo, Eli\n"
    + "9: Ann\n7: Bo\n5: Cleo\n3: Dev\n1: Eli\n"
  complaint = `line 3: a group's name can't hold a comma, a semicolon, "in top", `
    + `or a number followed by "for". Put all the numbers before the name, in a line like`
  for rule in [
    "quota 1 in top 2 for women, 2 in top 4",
    "quota 1 in top 2 for women and 2 in top 4",
  ] {
    expect_list(
      file.replace("RULE", rule),
      "",
      exit_code: 2,
      complaint: "{complaint} \"quota 2 in top 5, 4 in top 10 for women: Ann, Bo\"",
    )
  }

  expect_list(
    file.replace("RULE", "reserved 2 for women, 4 for women"),
    "",
    exit_code: 2,
    complaint: "{complaint} \"reserved 2, 4 for youth: Ann, Bo\"",
  )
}

test "a group's name may hold a number or a for, and a reservation's for may be in any case"
    with scenarios {
  file = """
    positions: 4
    candidates: Al, Bo, Cy, Di, Eve
    Reserved 1 For under 30: Di, Eve
    quota 1 in top 2, 2 in top 4 for under 30: Di, Eve
    quota 1 in top 2 for Greens for Europe: Bo, Cy
    9: Al
    8: Bo
    7: Cy
    3: Di
    2: Eve
    """
  expect_list(
    file,
    "1  Di   reserved for under 30\n2  Bo   held for Greens for Europe\n3  Al\n4  Eve  held for under 30\n",
  )
}

test "a file with a mistake prints no list" with scenarios {
  expect_list(tied + "1: Di", "", exit_code: 2, complaint: "line 5: \"Di\" isn't a candidate")
  expect_list("", "", exit_code: 2, complaint: "there's no \"positions:\" line")
}

const board_rules = """
  positions: 4
  candidates: Ann, Bo, Cleo, Dev, Eli, Fay
  withdrawn: Fay
  reserved 2 for youth: Eli, Fay
  tiebreak: Cleo, Ann, Eli, Dev, Bo, Fay

  """

test "the number of voters includes blank ballots, and those for withdrawn candidates"
    with scenarios {
  expect_list(
    board_rules + "14: Ann, Bo, Cleo\n4: Ann, Fay\n9: Dev\n2: Dev, Eli\n1:\nVoters: 33\n3: Fay\n",
    "1  Ann\n2  Eli   reserved for youth\n3  Dev\n4  Cleo  tied with Bo; won by the tiebreak\n",
  )
}

test "a file with a ballot line pasted twice, or with its end cut off, prints no list"
    with scenarios {
  top = board_rules + "voters: 30\n14: Ann, Bo, Cleo\n4: Ann, Fay\n"
  complaint = "line 6: the number of voters is given as 30, but the ballot lines add up to"
  expect_list(
    top + "9: Dev\n2: Dev, Eli\n1:\n9: Dev\n",
    "",
    exit_code: 2,
    complaint: "{complaint} 39",
  )
  expect_list(top, "", exit_code: 2, complaint: "{complaint} 18")
}

test "a quoted name with a comma can't take two positions" with scenarios {
  file = """
    positions: 2
    candidates: "Lee, Ann", Bo
    tiebreak: "Lee, Ann", Bo
    7: "Lee, Ann"
    3: Bo
    """
  complaint =
    `line 2: "Lee has an unpaired quotation mark. A name can't hold a comma, even in quotes`
  expect_list(file, "", exit_code: 2, complaint)
}

test "two apostrophes can't put one person on the list twice" with scenarios {
  file = "positions: 2\ncandidates: O'Neil, Bo, O’Neil\n5: O'Neil\n4: O’Neil\n3: Bo\n"
  expect_list(file, "", exit_code: 2, complaint: "line 2: \"O’Neil\" is named twice")
}

test "a ballot counts whichever apostrophe it has" with scenarios {
  file = """
    positions: 2
    candidates: O'Neil, Robert "Bob" Lee
    2: O'Neil
    2: o’neil
    1: O‘Neil
    1: OʼNeil
    5: Robert "Bob" Lee
    """
  expect_list(file, "1  O'Neil\n2  Robert \"Bob\" Lee\n")
}

test "another hyphen or quotation mark can't nominate one person twice" with scenarios {
  for (name, again) in [
    ("Anne-Marie", "Anne\u{2011}Marie"),
    (`Robert "Bob" Lee`, "Robert “Bob” Lee"),
  ] {
    file = "positions: 1\ncandidates: {name}, {again}, Cy\nwithdrawn: {name}\n9: {again}\n5: Cy\n"
    expect_list(file, "", exit_code: 2, complaint: "line 2: \"{again}\" is named twice")
  }
}

test "a withdrawal and a ballot count whichever hyphen or quotation mark they have" with scenarios {
  file = """
    positions: 2
    candidates: Anne-Marie, Robert "Bob" Lee, Cy, Di
    withdrawn: Anne\u{2011}Marie
    9: Anne\u{2013}Marie
    2: Robert "Bob" Lee
    2: Robert “Bob” Lee
    2: Robert «Bob» Lee
    5: Cy
    1: Di
    """
  expect_list(file, "1  Robert \"Bob\" Lee\n2  Cy\n")
}

test "a blank braille cell can't put one person on the list twice" with scenarios {
  file = "positions: 2\ncandidates: Ann, Bo, Ann\u{2800}\n5: Ann\u{2800}\n4: Ann\n3: Bo\n"
  expect_list(file, "", exit_code: 2, complaint: "line 2: \"Ann\u{2800}\" is named twice")
}

test "a blank candidate prints no list" with scenarios {
  file = "positions: 2\ncandidates: Ann, Bo, \u{2800}\n5: \u{2800}\n4: Ann\n3: Bo\n"
  expect_list(file, "", exit_code: 2, complaint: "line 2: a name is invisible")
}

test "a blank group prints no list" with scenarios {
  file = ranked + "quota 1 in top 2 for \u{200b}: Di"
  expect_list(file, "", exit_code: 2, complaint: "line 7: a name is invisible")
}

test "a missing file or argument is reported" with scenarios {
  with_command(() => {
    expect run_command("x")
      == CommandResult { exit_code: 2, stderr: "phragmen: \"x\": no such file or folder\n" }
    expect run_command("").exit_code == 2
  })
}
