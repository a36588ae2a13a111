// The lists that the command prints where positions are reserved.
import server/scenarios
import ../main { expect_list, ranked }

test "a reserved position goes to the group's lowest contender" with scenarios {
  expect_list(
    ranked + "reserved 2 for youth: Di, Cy",
    "1  Ann\n2  Cy   reserved for youth\n3  Bo\n",
  )
}

test "a reserved position with nobody eligible stays vacant, and the count goes on" with scenarios {
  expect_list(
    ranked + "reserved 2 for youth: Ann, Di\nwithdrawn: Di",
    "1  Ann\n2  (vacant)  reserved for youth; none of them is eligible\n3  Bo\n",
    exit_code: 1,
    complaint: "filled only 2 of 3 positions",
  )
}

test "a group that's named twice has to have the same members" with scenarios {
  top = "positions: 4\ncandidates: Ann, Bo, Eli, Fay\nreserved 2 for youth: Eli, Fay\n"
  ballots = "9: Ann\n5: Bo\n3: Eli\n2: Fay\n"
  expect_list(
    top + "reserved 4 for Youth: fay, Eli\n" + ballots,
    "1  Ann\n2  Eli  reserved for youth\n3  Bo\n4  Fay  reserved for Youth\n",
  )

  expect_list(
    top + "reserved 4 for Youth: Eli\n" + ballots,
    "",
    exit_code: 2,
    complaint: "line 4: the group \"Youth\" has different members on line 3",
  )
}

test "the approval of a heavily loaded voter doesn't count against a candidate" with scenarios {
  // If Di's one voter had to come out level with Ann's ten, Ann's 2/11 would lose to Bo's 1/9.
  file =
    "positions: 2\ncandidates: Ann, Bo, Di\nreserved 1 for youth: Di\n10: Ann\n9: Bo\n1: Di, Ann"
  expect_list(file, "1  Di   reserved for youth\n2  Ann\n")
}
