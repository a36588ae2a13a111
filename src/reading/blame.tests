import ../election_file { mistake_in }

test "too much asked is refused at the first such line, with the smallest such N" {
  top = "positions: 9\ncandidates: Ann\nquota 2 in top 6, 1 in top 3 for x:\n"
  too_much = "the quotas so far ask too much of the top"
  expect mistake_in(top + "quota 4 in top 6, 2 in top 3 for y: Ann") == "none"
  expect mistake_in(top + "quota 5 in top 6, 3 in top 3 for y: Ann\nquota 2 in top 1 for z:")
    == "4: {too_much} 3, which has 3 open positions"

  // The N may be an earlier line's, and the reservation may come later.
  expect mistake_in(top + "quota 1 in top 2 for y:\nreserved 3, 1 for z:")
    == "4: {too_much} 3, which has 1 open position"
  expect mistake_in(top + "reserved 3, 1, 2 for z:")
    == "3: {too_much} 3, which has 0 open positions"
}

test "the largest quotas are added up exactly" {
  most = Int.max_value()
  top = "positions: {most}\ncandidates: Ann\nquota {most - 1} in top {most} for x: Ann\n"
  expect mistake_in(top + "quota 1 in top {most} for y:") == "none"
  expect mistake_in(top + "quota {each(2, most)} in top {most} for y:")
    == "4: the quotas so far ask too much of the top {most}, which has {most} open positions"
}

// Three lines, in which Eli is the only candidate with no approval.
const five_candidates = "positions: 5\ncandidates: Ann, Bo, Cy, Di, Eli\n1: Ann, Bo, Cy, Di\n"

test "a fixed line is refused if it takes the room that the quotas need" {
  top = five_candidates + "quota 1 in top 2 for x: Ann, Bo\nquota 1 in top 2 for y: Bo, Cy\n"
  too_much = "with the names that are fixed, the quotas up to line 5 ask too much of the top 2"
  expect mistake_in(top + "fixed 1: Di\nfixed 5: Ann") == "6: {too_much}, which has 1 open position"
  expect mistake_in(top + "fixed 1: Ann") == "none"

  // Bo fills both needs, which makes room for Di.
  expect mistake_in(top + "fixed 1: Di\nfixed 2: Bo") == "none"
}

test "quotas that ask too much by themselves are refused by their own line" {
  expect mistake_in(five_candidates + "fixed 1: Ann\nquota 3 in top 2 for x: Ann, Bo, Cy")
    == "5: the quotas so far ask too much of the top 2, which has 1 open position"
}

test "a member can't be fixed past a top that can't do without them" {
  top = five_candidates
    + "quota 1 in top 5 for y: Bo\nquota 3 in top 5, 2 in top 2 for x: Ann, Bo, Cy, Eli\n"
  expect mistake_in(top + "fixed 3: Ann\nfixed 2: Bo\nfixed 4: Di") == "none"
  expect mistake_in(top + "fixed 5: Ann\nfixed 3: Cy\nfixed 4: Bo")
    == "7: the quota on line 5 needs \"Cy\" in the top 2"

  // With too few members, the top still has to have all that there are.
  expect mistake_in(top + "fixed 2: Ann\nwithdrawn: Bo, Cy") == "none"
  expect mistake_in(top + "fixed 3: Ann\nwithdrawn: Bo, Cy")
    == "6: the quota on line 5 needs \"Ann\" in the top 2"
}
