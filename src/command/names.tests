// How the command takes the names of candidates and groups.
import server/scenarios
import ../main { expect_list, ranked }

test "a quoted name with a comma can't take two positions" with scenarios {
  file = """
    positions: 2
    candidates: "Lee, Ann", Bo
    tiebreak: "Lee, Ann", Bo
    7: "Lee, Ann"
    3: Bo
    """
  complaint =
    `line 2: "Lee has an unpaired quotation mark. A name can't hold a comma, even in quotes`
  expect_list(file, "", exit_code: 2, complaint)
}

test "two apostrophes can't put one person on the list twice" with scenarios {
  file = "positions: 2\ncandidates: O'Neil, Bo, O’Neil\n5: O'Neil\n4: O’Neil\n3: Bo\n"
  expect_list(file, "", exit_code: 2, complaint: "line 2: \"O’Neil\" is named twice")
}

test "a ballot counts whichever apostrophe it has" with scenarios {
  file = """
    positions: 2
    candidates: O'Neil, Robert "Bob" Lee
    2: O'Neil
    2: o’neil
    1: O‘Neil
    1: OʼNeil
    5: Robert "Bob" Lee
    """
  expect_list(file, "1  O'Neil\n2  Robert \"Bob\" Lee\n")
}

test "another hyphen or quotation mark can't nominate one person twice" with scenarios {
  for (name, again) in [
    ("Anne-Marie", "Anne\u{2011}Marie"),
    (`Robert "Bob" Lee`, "Robert “Bob” Lee"),
  ] {
    file = "positions: 1\ncandidates: {name}, {again}, Cy\nwithdrawn: {name}\n9: {again}\n5: Cy\n"
    expect_list(file, "", exit_code: 2, complaint: "line 2: \"{again}\" is named twice")
  }
}

test "a withdrawal and a ballot count whichever hyphen or quotation mark they have" with scenarios {
  file = """
    positions: 2
    candidates: Anne-Marie, Robert "Bob" Lee, Cy, Di
    withdrawn: Anne\u{2011}Marie
    9: Anne\u{2013}Marie
    2: Robert "Bob" Lee
    2: Robert “Bob” Lee
    2: Robert «Bob» Lee
    5: Cy
    1: Di
    """
  expect_list(file, "1  Robert \"Bob\" Lee\n2  Cy\n")
}

test "a blank braille cell can't put one person on the list twice" with scenarios {
  file = "positions: 2\ncandidates: Ann, Bo, Ann\u{2800}\n5: Ann\u{2800}\n4: Ann\n3: Bo\n"
  expect_list(file, "", exit_code: 2, complaint: "line 2: \"Ann\u{2800}\" is named twice")
}

test "a blank candidate prints no list" with scenarios {
  file = "positions: 2\ncandidates: Ann, Bo, \u{2800}\n5: \u{2800}\n4: Ann\n3: Bo\n"
  expect_list(file, "", exit_code: 2, complaint: "line 2: a name is invisible")
}

test "a blank group prints no list" with scenarios {
  file = ranked + "quota 1 in top 2 for \u{200b}: Di"
  expect_list(file, "", exit_code: 2, complaint: "line 7: a name is invisible")
}

test "a rule that's written after the group's name prints no list" with scenarios {
  file = "positions: 4\ncandidates: Ann, Bo, Cleo, Dev, Eli\nRULE: Cleo, Eli\n"
    + "9: Ann\n7: Bo\n5: Cleo\n3: Dev\n1: Eli\n"
  complaint = `line 3: a group's name can't hold a comma, a semicolon, "in top", `
    + `or a number followed by "for". Put all the numbers before the name, in a line like`
  for rule in [
    "quota 1 in top 2 for women, 2 in top 4",
    "quota 1 in top 2 for women and 2 in top 4",
  ] {
    expect_list(
      file.replace("RULE", rule),
      "",
      exit_code: 2,
      complaint: "{complaint} \"quota 2 in top 5, 4 in top 10 for women: Ann, Bo\"",
    )
  }

  expect_list(
    file.replace("RULE", "reserved 2 for women, 4 for women"),
    "",
    exit_code: 2,
    complaint: "{complaint} \"reserved 2, 4 for youth: Ann, Bo\"",
  )
}

test "a group's name may hold a number or a for, and a reservation's for may be in any case"
    with scenarios {
  file = """
    positions: 4
    candidates: Al, Bo, Cy, Di, Eve
    Reserved 1 For under 30: Di, Eve
    quota 1 in top 2, 2 in top 4 for under 30: Di, Eve
    quota 1 in top 2 for Greens for Europe: Bo, Cy
    9: Al
    8: Bo
    7: Cy
    3: Di
    2: Eve
    """
  expect_list(
    file,
    "1  Di   reserved for under 30\n2  Bo   held for Greens for Europe\n3  Al\n4  Eve  held for under 30\n",
  )
}
