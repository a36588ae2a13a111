ELECTION
  Positions: 4
  Candidates: Ann, Bo, Cleo, Dev, Eli
  Fixed 3: Dev
  Tiebreak: (none declared)

  Ballot  Voters  Approves
       1      12  Ann, Dev, Eli
       2       1  Ann
       3       3  Dev
       4       9  Bo
       5       5  Cleo
   Total      30

METHOD
  The contenders for a position are the candidates who have an approval, haven't
  withdrawn and aren't listed yet. If it's reserved, they must be in its group.

  Every voter starts with a load of 0. Each winner adds 1, shared among the
  winner's supporters so that their loads come out level. A contender's level is

      (1 + the loads that the supporters already carry) / the number of supporters

  and the lowest level wins. L1 is the winning level for position 1, and so on.
  Only the exact fractions are compared. The decimals are there to guide the eye.

  A fixed name takes its position, whatever the levels, and contends for no other
  position, open or reserved. When the count reaches that position, and not
  before, the name's supporters share 1, as for any winner. There or later, a
  supporter may already carry more than a level. That voter keeps the load, and
  is left out of the sum and the number. If only names fixed further down are
  left for an open position, it stays vacant and the count goes on.

POSITION 1
  Contender    About  Level  Working
  Ann        0.07692  1/13   1 / 13
  Eli        0.08333  1/12   1 / 12
  Bo         0.11111  1/9    1 / 9
  Cleo       0.20000  1/5    1 / 5

  Ann has the lowest level, and takes position 1.
  Ballots that now carry L1: 1, 2

  Load   Voters  Each  Together
  0          17  0     0
  L1         13  1/13  1
  Total      30        1

POSITION 2
  Contender    About  Level   Working
  Bo         0.11111  1/9     1 / 9
  Eli        0.16026  25/156  (1 + 12×L1) / 12
  Cleo       0.20000  1/5     1 / 5

  Bo has the lowest level, and takes position 2.
  Ballots that now carry L2: 4

  Load   Voters  Each  Together
  0           8  0     0
  L1         13  1/13  1
  L2          9  1/9   1
  Total      30        2

POSITION 3, fixed
  Contender    About  Level  Working
  Dev        0.12821  5/39   (1 + 12×L1) / 15

  Dev is fixed here, and takes position 3 whatever the level.
  Ballots that now carry L3: 1, 3

  Load   Voters  Each  Together
  0           5  0     0
  L1          1  1/13  1/13
  L2          9  1/9   1
  L3         15  5/39  25/13
  Total      30        3

POSITION 4
  Contender    About  Level  Working
  Cleo       0.20000  1/5    1 / 5
  Eli        0.21154  11/52  (1 + 12×L3) / 12

  Cleo has the lowest level, and takes position 4.
  Ballots that now carry L4: 5

  Load   Voters  Each  Together
  L1          1  1/13  1/13
  L2          9  1/9   1
  L3         15  5/39  25/13
  L4          5  1/5   1
  Total      30        4

THE LIST
1  Ann
2  Bo
3  Dev   fixed
4  Cleo
