ELECTION
  Positions: 4
  Candidates: Ann, Bo, Cleo, Dev, Eli, Fay
  Withdrawn: Fay
  Reserved 2 for youth: Eli, Fay
  Tiebreak: Cleo, Ann, Eli, Dev, Bo, Fay

  Ballot  Voters  Approves
       1      14  Ann, Bo, Cleo
       2       4  Ann, Fay
       3       9  Dev
       4       2  Dev, Eli
       5       1  (nobody)
   Total      30

METHOD
  The contenders for a position are the candidates who have an approval, haven't
  withdrawn and aren't listed yet. If it's reserved, they must be in its group.

  Every voter starts with a load of 0. Each winner adds 1, shared among the
  winner's supporters so that their loads come out level. A contender's level is

      (1 + the loads that the supporters already carry) / the number of supporters

  and the lowest level wins. L1 is the winning level for position 1, and so on.
  Only the exact fractions are compared. The decimals are there to guide the eye.
  After a reserved position, a supporter may already carry more than a level.
  That voter keeps the load, and is left out of both the sum and the number.

POSITION 1
  Contender    About  Level  Working
  Ann        0.05556  1/18   1 / 18
  Bo         0.07143  1/14   1 / 14
  Cleo       0.07143  1/14   1 / 14
  Dev        0.09091  1/11   1 / 11
  Eli        0.50000  1/2    1 / 2

  Ann has the lowest level, and takes position 1.
  Ballots that now carry L1: 1, 2

  Load   Voters  Each  Together
  0          12  0     0
  L1         18  1/18  1
  Total      30        1

POSITION 2, reserved for youth
  Contender    About  Level  Working
  Eli        0.50000  1/2    1 / 2

  Eli has the lowest level, and takes position 2.
  Ballots that now carry L2: 4

  Load   Voters  Each  Together
  0          10  0     0
  L1         18  1/18  1
  L2          2  1/2   1
  Total      30        2

POSITION 3
  Contender    About  Level  Working
  Dev        0.11111  1/9    1 / 9, leaving out 2 voters at L2
  Bo         0.12698  8/63   (1 + 14×L1) / 14
  Cleo       0.12698  8/63   (1 + 14×L1) / 14

  Dev has the lowest level, and takes position 3.
  Ballots that now carry L3: 3

  Load   Voters  Each  Together
  0           1  0     0
  L1         18  1/18  1
  L2          2  1/2   1
  L3          9  1/9   1
  Total      30        3

POSITION 4
  Contender    About  Level  Working
  Bo         0.12698  8/63   (1 + 14×L1) / 14
  Cleo       0.12698  8/63   (1 + 14×L1) / 14

  TIE at the lowest level: Bo, Cleo.
  Cleo is first of these in the tiebreak, and takes position 4.
  Ballots that now carry L4: 1

  Load   Voters  Each  Together
  0           1  0     0
  L1          4  1/18  2/9
  L2          2  1/2   1
  L3          9  1/9   1
  L4         14  8/63  16/9
  Total      30        4

THE LIST
1  Ann
2  Eli   reserved for youth
3  Dev
4  Cleo  tied with Bo; won by the tiebreak
