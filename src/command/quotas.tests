// The lists that the command prints under quotas.
import server/scenarios
import ../main { expect_list, ranked }

test "a member who wins an open position counts, and a quota steps in as late as it can"
    with scenarios {
  file = """
    positions: 5
    candidates: Ann, Bo, Cleo, Dev, Eli, Fay
    quota 1 in top 3, 2 in top 4 for youth: Eli, Fay
    18: Ann, Bo
    2: Ann
    12: Eli
    7: Cleo
    8: Dev
    2: Cleo, Fay
    """
  expect_list(file, "1  Ann\n2  Eli\n3  Bo\n4  Fay  held for youth\n5  Dev\n")
}

test "quotas for two groups can fill the list between them" with scenarios {
  file = """
    positions: 4
    candidates: Al, Bo, Cy, Di, Eve, Flo
    quota 1 in top 2, 2 in top 4 for men: Al, Bo, Cy
    Quota 1 In Top 2, 2 IN TOP 4 For women: Di, Eve, Flo
    10: Al
    9: Bo
    8: Cy
    3: Di
    2: Eve
    1: Flo
    """
  expect_list(file, "1  Al\n2  Di   held for women\n3  Bo\n4  Eve  held for women\n")
}

test "a listed member counts for all their groups" with scenarios {
  file = """
    positions: 4
    candidates: Al, Bo, Cy, Di, Eve, Flo
    quota 1 in top 3 for women: Di, Eve
    quota 1 in top 3 for youth: Di, Flo
    10: Al
    9: Bo
    8: Cy
    5: Di
    4: Eve
    3: Flo
    """
  expect_list(file, "1  Al\n2  Di  held for women or youth\n3  Bo\n4  Cy\n")
}

test "a reserved position is no room for a quota, and a tie is among the members" with scenarios {
  file = """
    positions: 4
    candidates: Ann, Bo, Cleo, Dev, Eli, Gus
    reserved 3 for north: Gus
    quota 1 in top 3 for youth: Cleo, Eli
    tiebreak: Eli, Cleo
    13: Ann, Bo
    1: Ann
    6: Dev
    2: Cleo
    2: Eli
    1: Gus
    """
  expect_list(
    file,
    "1  Ann\n2  Eli  held for youth; tied with Cleo; won by the tiebreak\n3  Gus  reserved for north\n4  Bo\n",
  )
}

test "a group has the same members in a quota and in a reservation" with scenarios {
  file = """
    positions: 4
    candidates: Ann, Bo, Eli, Fay
    quota 2 in top 4 for youth: Eli, Fay
    reserved 2 for Youth: Eli
    9: Ann
    5: Bo
    3: Eli
    2: Fay
    """
  expect_list(
    file,
    "",
    exit_code: 2,
    complaint: "line 4: the group \"Youth\" has different members on line 3",
  )
}

test "a position isn't called held if that shuts out nobody who's left" with scenarios {
  file = ranked + "quota 2 in top 3 for youth: Cy, Bo\n"
  expect_list(file, "1  Ann\n2  Bo   held for youth\n3  Cy   held for youth\n")
  expect_list(file + "withdrawn: Di", "1  Ann\n2  Bo\n3  Cy\n")
}

test "a position reserved for the group counts in advance, and another group's only once it's filled"
    with scenarios {
  file = ranked + "quota 1 in top 3 for youth: Cy, Di\n"
  expect_list(file + "reserved 1 for north: Di", "1  Di   reserved for north\n2  Ann\n3  Bo\n")
  expect_list(file + "reserved 3 for Youth: Di, Cy", "1  Ann\n2  Bo\n3  Cy   reserved for Youth\n")
  expect_list(
    file + "reserved 3 for north: Di, Cy",
    "1  Ann\n2  Cy   held for youth\n3  Di   reserved for north\n",
  )
}

// Returns an election with these rules from line 3, in which Al has the most votes and Eve the
// fewest.
fn al_to_eve(positions: Int, rules: Str) -> Text {
  "positions: {positions}\ncandidates: Al, Bo, Cy, Di, Eve\n{rules}\n"
    + "9: Al\n8: Bo\n7: Cy\n3: Di\n2: Eve\n"
}

test "a quota that a reservation is certain to meet costs nobody their place" with scenarios {
  file = al_to_eve(3, "reserved 3 for women: Di, Eve")
  list = "1  Al\n2  Bo\n3  Di  reserved for women\n"
  expect_list(file, list)
  expect_list(file + "quota 1 in top 3 for women: Di, Eve", list)
}

test "a quota doesn't use up the last member for its group's reserved position" with scenarios {
  expect_list(
    al_to_eve(
      3,
      "withdrawn: Di\nreserved 3 for women: Di, Eve\nquota 2 in top 3 for women: Di, Eve",
    ),
    "1  Al\n2  Bo\n3  Eve  reserved for women\nQuota not met: 2 in top 3 for women (eligible members: 1)\n",
    exit_code: 5,
    complaint: "there are too few eligible members for 1 quota",
  )
}

test "a quota that a reservation meets asks for no open position" with scenarios {
  rules = """
    quota 1 in top 2 for women: Di, Eve
    quota 1 in top 2 for men: Al, Bo, Cy
    reserved 1 for women: Di, Eve
    """
  expect_list(al_to_eve(3, rules), "1  Di  reserved for women\n2  Al  held for men\n3  Bo\n")
  expect_list(
    al_to_eve(3, rules) + "fixed 2: Cy",
    "1  Di  reserved for women\n2  Cy  fixed\n3  Al\n",
  )
}

test "groups are ordered and spelled as on their first quota lines" with scenarios {
  quotas = """
    reserved 3 for WOMEN: Cy
    quota 1 in top 3 for Youth: Di
    quota 1 in top 2 for women: Cy
    quota 1 in top 2 for YOUTH: Di
    """
  expect_list(
    ranked + quotas,
    "1  Cy        held for Youth or women\n2  Di        held for Youth\n"
      + "3  (vacant)  reserved for WOMEN; none of them is eligible\n",
    exit_code: 1,
    complaint: "filled only 2 of 3 positions",
  )
}

test "quotas that ask for more than the open positions print no list" with scenarios {
  file = """
    positions: 4
    candidates: Ann, Bo, Cleo, Dev, Eli
    reserved 2 for youth: Eli
    quota 2 in top 4 for women: Ann, Cleo
    quota 2 in top 4 for men: Bo, Dev
    5: Ann
    4: Bo
    3: Cleo
    2: Dev
    1: Eli
    """
  expect_list(
    file,
    "",
    exit_code: 2,
    complaint: "line 5: the quotas so far ask too much of the top 4, which has 3 open positions",
  )
}

test "no position is kept empty for a quota that can't be met" with scenarios {
  file = """
    positions: 4
    candidates: Ann, Bo, Cleo, Dev, Eli, Fay, Gus
    withdrawn: Fay
    quota 1 in top 3, 3 in top 4 for youth: Eli, Fay, Gus
    10: Ann
    9: Bo
    8: Cleo
    7: Dev
    5: Fay
    1: Eli
    """
  expect_list(
    file,
    "1  Ann\n2  Bo\n3  Eli   held for youth\n4  Cleo\nQuota not met: 3 in top 4 for youth (eligible members: 1)\n",
    exit_code: 5,
    complaint: "there are too few eligible members for 1 quota",
  )
}

test "a quota that can't be met is reported after a tie too" with scenarios {
  file = """
    positions: 4
    candidates: Ann, Bo, Cleo, Dev, Eli
    quota 1 in top 2 for women: Cleo, Dev
    quota 1 in top 4 for youth: Eli
    10: Ann
    9: Bo
    2: Cleo
    2: Dev
    """
  expect_list(
    file,
    "1  Ann\n2  (undecided)  held for women; tied: Cleo, Dev\nQuota not met: 1 in top 4 for youth (eligible members: 0)\n",
    exit_code: 3,
    complaint: "the count stopped at a tie for position 2. "
      + "To go on, declare a \"tiebreak:\" that names Cleo, Dev",
  )
}

test "quotas that can't be met keep the file's order and spelling, and a vacancy its exit code"
    with scenarios {
  file = """
    positions: 9223372036854775807
    candidates: Ann, Bo, Cy
    quota 4 in top 9223372036854775807, 1 in top 1, 3 in top 8 for women: Ann, Cy
    quota 1 in top 2 for youth:
    quota 2 in top 5 for WOMEN: Cy, Ann
    2: Bo
    1: Ann
    """
  list = """
                        1  Ann       held for women
                        2  Bo
    3-9223372036854775807  (vacant)  no candidate with any approvals is left
    Quota not met: 4 in top 9223372036854775807 for women (eligible members: 1)
    Quota not met: 3 in top 8 for women (eligible members: 1)
    Quota not met: 1 in top 2 for youth (eligible members: 0)
    Quota not met: 2 in top 5 for WOMEN (eligible members: 1)

    """
  expect_list(
    file,
    list,
    exit_code: 1,
    complaint: "filled only 2 of 9,223,372,036,854,775,807 positions",
  )
}

test "a misspelled group is a second group, whose needs add to the first's" with scenarios {
  expect_list(
    al_to_eve(4, "quota 1 in top 3 for women: Di, Eve\nquota 2 in top 4 for woman: Di, Eve"),
    "1  Al\n2  Di   held for women or woman\n3  Bo\n4  Eve  held for woman\n",
  )
}

test "of the mistakes on quotas' and reservations' lines, the first is reported" with scenarios {
  file = al_to_eve(3, "quota 1 in top 4 for women: Di, Eve\nreserved 2 for youth: Flo")
  expect_list(file, "", exit_code: 2, complaint: "line 3: the list has no position 4")
}

test "any other mistake is reported before a quota that asks too much" with scenarios {
  rules = """
    quota 3 in top 2 for men: Al, Bo, Cy
    reserved 2 for youth: Flo
    quota 1 in top 4 for women: Di, Eve
    """
  expect_list(al_to_eve(3, rules), "", exit_code: 2, complaint: "line 4: \"Flo\" isn't a candidate")
}

test "the first fixed line too many past a quota's N is refused" with scenarios {
  file = al_to_eve(4, "quota 2 in top 2 for men: Al, Bo, Cy\nfixed 4: Al\nfixed 3: Cy")
  complaint = "line 5: the quota on line 3 needs \"Cy\" in the top 2"
  expect_list(file, "", exit_code: 2, complaint)
}

test "the room in a long list is given with no comma in its digits" with scenarios {
  rules = "quota 600 in top 1200 for men: Al, Bo, Cy\nquota 601 in top 1200 for women: Di, Eve"
  complaint =
    "line 4: the quotas so far ask too much of the top 1200, which has 1200 open positions"
  expect_list(al_to_eve(1200, rules), "", exit_code: 2, complaint)
}
