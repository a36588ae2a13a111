// The lists that the command prints where names are fixed, and the fixed lines that it refuses.
import server/scenarios
import ../main { expect_list, ranked, tied }

test "a fixed name's supporters carry its load" with scenarios {
  file = """
    positions: 3
    candidates: Ann, Bo, Cleo, Dev
    fixed 1: Dev
    10: Ann
    4: Bo, Dev
    3: Bo
    6: Cleo
    """
  expect_list(file, "1  Dev   fixed\n2  Ann\n3  Cleo\n")
}

test "a fixed name contends for no earlier position, and adds no load until its own"
    with scenarios {
  file = """
    positions: 4
    candidates: Ann, Bo, Cleo, Dev, Eli
    fixed 3: Dev
    12: Ann, Dev, Eli
    1: Ann
    3: Dev
    9: Bo
    5: Cleo
    """
  expect_list(file, "1  Ann\n2  Bo\n3  Dev   fixed\n4  Cleo\n")
}

test "fixed lines may be in any case and any order" with scenarios {
  file = """
    positions: 4
    candidates: Ann, Bo, Cleo, Dev
    FIXED 4: bo
    Fixed 2: Dev
    6: Ann, Bo
    4: Cleo
    1: Dev
    """
  expect_list(file, "1  Ann\n2  Dev   fixed\n3  Cleo\n4  Bo    fixed\n")
}

test "a fixed name doesn't contend for a reserved position" with scenarios {
  file = """
    positions: 4
    candidates: Ann, Bo, Eli, Fay
    reserved 2 for youth: Eli, Fay
    fixed 4: Eli
    9: Ann
    7: Eli
    5: Bo
    2: Fay
    """
  expect_list(file, "1  Ann\n2  Fay  reserved for youth\n3  Bo\n4  Eli  fixed\n")
}

test "each position with only fixed names left is vacant, and the count goes on" with scenarios {
  file = """
    positions: 6
    candidates: Ann, Bo, Cleo, Dev
    withdrawn: Bo
    fixed 4: Dev
    5: Ann
    3: Bo, Dev
    """
  list = """
      1  Ann
      2  (vacant)  nobody else is left
      3  (vacant)  nobody else is left
      4  Dev       fixed
    5-6  (vacant)  no candidate with any approvals is left

    """
  expect_list(file, list, exit_code: 1, complaint: "filled only 2 of 6 positions")
}

test "no fixed name is listed after a tie that isn't settled" with scenarios {
  file = """
    positions: 4
    candidates: Ann, Bo, Cleo, Dev
    fixed 1: Cleo
    fixed 4: Dev
    5: Ann
    5: Bo
    2: Cleo
    1: Dev
    """
  expect_list(
    file,
    "1  Cleo         fixed\n2  (undecided)  tied: Ann, Bo\n",
    exit_code: 3,
    complaint: "the count stopped at a tie for position 2. "
      + "To go on, declare a \"tiebreak:\" that names Ann, Bo",
  )
}

test "a name that's fixed twice prints no list" with scenarios {
  file = """
    positions: 4
    candidates: Ann, Bo, Cleo, Dev
    fixed 3: Dev
    fixed 1: DEV
    9: Ann
    5: Bo
    3: Cleo
    2: Dev
    """
  expect_list(file, "", exit_code: 2, complaint: "line 4: \"DEV\" was already fixed on line 3")
}

test "a fixed position can't be reserved, even by a line below" with scenarios {
  file = """
    positions: 4
    candidates: Ann, Bo, Cleo, Dev
    fixed 2: Dev
    reserved 2 for youth: Cleo, Dev
    9: Ann
    5: Bo
    3: Cleo
    2: Dev
    """
  expect_list(file, "", exit_code: 2, complaint: "line 3: position 2 is reserved for youth")
}

test "the fixed line that's refused is one that takes room from the top in the message"
    with scenarios {
  file = """
    positions: 4
    candidates: Ann, Bo, Cleo, Dev, Eli, Fay
    quota 1 in top 1, 3 in top 3 for women: Ann, Cleo, Fay
    fixed 3: Dev
    fixed 1: Bo
    1: Ann, Bo, Cleo, Dev, Eli, Fay
    """
  top = "ask too much of the top 1, which has 0 open positions"
  expect_list(
    file,
    "",
    exit_code: 2,
    complaint: "line 5: with the names that are fixed, the quotas up to line 3 {top}",
  )
}

test "a harmless fixed line isn't refused in place of another" with scenarios {
  file = """
    positions: 4
    candidates: Ann, Cleo, Dev, Eli
    quota 2 in top 4 for youth: Dev, Eli
    quota 2 in top 4 for women: Cleo, Dev
    quota 1 in top 1 for women: Cleo, Dev
    fixed 4: Ann
    fixed 1: Eli
    fixed 3: Dev
    1: Ann, Cleo, Dev, Eli
    """
  top = "ask too much of the top 1, which has 0 open positions"
  expect_list(
    file,
    "",
    exit_code: 2,
    complaint: "line 7: with the names that are fixed, the quotas up to line 5 {top}",
  )
}

test "a reserved position whose members are all fixed stays vacant" with scenarios {
  expect_list(
    ranked + "reserved 1 for youth: Di\nfixed 2: Di",
    "1  (vacant)  reserved for youth; none of them is eligible\n2  Di        fixed\n3  Ann\n",
    exit_code: 1,
    complaint: "filled only 2 of 3 positions",
  )
}

test "a fixed member is one of a quota's eligible members" with scenarios {
  expect_list(
    ranked + "quota 3 in top 3 for youth: Cy, Di\nfixed 3: Di",
    "1  Ann\n2  Cy   held for youth\n3  Di   fixed\nQuota not met: 3 in top 3 for youth (eligible members: 2)\n",
    exit_code: 5,
    complaint: "there are too few eligible members for 1 quota",
  )
}

test "a fixed name is in no tie" with scenarios {
  expect_list(tied + "fixed 1: Cy", "1  Cy   fixed\n2  Ann\n")
}
