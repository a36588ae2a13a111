// How the command checks the ballots against a "voters:" line.
import server/scenarios
import ../main { expect_list }

const board_rules = """
  positions: 4
  candidates: Ann, Bo, Cleo, Dev, Eli, Fay
  withdrawn: Fay
  reserved 2 for youth: Eli, Fay
  tiebreak: Cleo, Ann, Eli, Dev, Bo, Fay

  """

test "the number of voters includes blank ballots, and those for withdrawn candidates"
    with scenarios {
  expect_list(
    board_rules + "14: Ann, Bo, Cleo\n4: Ann, Fay\n9: Dev\n2: Dev, Eli\n1:\nVoters: 33\n3: Fay\n",
    "1  Ann\n2  Eli   reserved for youth\n3  Dev\n4  Cleo  tied with Bo; won by the tiebreak\n",
  )
}

test "a file with a ballot line pasted twice, or with its end cut off, prints no list"
    with scenarios {
  top = board_rules + "voters: 30\n14: Ann, Bo, Cleo\n4: Ann, Fay\n"
  complaint = "line 6: the number of voters is given as 30, but the ballot lines add up to"
  expect_list(
    top + "9: Dev\n2: Dev, Eli\n1:\n9: Dev\n",
    "",
    exit_code: 2,
    complaint: "{complaint} 39",
  )
  expect_list(top, "", exit_code: 2, complaint: "{complaint} 18")
}
