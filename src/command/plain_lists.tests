// The lists that the command prints with no reservations, quotas or fixed names.
import server/scenarios
import ../main { expect_list, tied }

test "Phragmén's own example of 1894" with scenarios {
  file = """
    positions: 3
    candidates: A, B, C, P, Q, R
    tiebreak: A, B, C, P, Q, R
    1034: A, B, C
    519: P, Q, R
    90: A, B, Q
    47: A, P, Q
    """
  expect_list(file, "1  A\n2  Q\n3  B\n")
}

test "a settled tie is announced" with scenarios {
  expect_list(tied + "tiebreak: Cy, Bo", "1  Ann\n2  Cy   tied with Bo; won by the tiebreak\n")
}

test "a tie with no tiebreak stops the count" with scenarios {
  expect_list(
    tied,
    "1  Ann\n2  (undecided)  tied: Bo, Cy\n",
    exit_code: 3,
    complaint: "the count stopped at a tie for position 2. "
      + "To go on, declare a \"tiebreak:\" that names Bo, Cy",
  )
}

test "a withdrawn candidate is passed over, and the rest of each ballot still counts"
    with scenarios {
  file = "positions: 2\ncandidates: Ann, Bo, Cy\n3: Ann, Bo\n1: Ann\n2: Cy\n"
  expect_list(file, "1  Ann\n2  Cy\n")
  expect_list(file + "withdrawn: Ann", "1  Bo\n2  Cy\n")
}

test "a withdrawn candidate is in no tie" with scenarios {
  expect_list(tied + "withdrawn: Bo", "1  Ann\n2  Cy\n")
}

test "positions are vacant once the approved candidates run out" with scenarios {
  expect_list(
    "positions: 4\ncandidates: Ann, Bo\n3: Bo",
    "  1  Bo\n2-4  (vacant)  no candidate with any approvals is left\n",
    exit_code: 1,
    complaint: "filled only 1 of 4 positions",
  )
}
