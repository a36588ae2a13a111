ELECTION
  Positions: 3
  Candidates: Ann, Bo, Di
  Reserved 1, 3 for youth: Di
  Tiebreak: (none declared)

  Ballot  Voters  Approves
       1   10000  Ann
       2    9000  Bo
       3    1200  Ann, Di
   Total   20200

METHOD
  The contenders for a position are the candidates who have an approval, haven't
  withdrawn and aren't listed yet. If it's reserved, they must be in its group.

  Every voter starts with a load of 0. Each winner adds 1, shared among the
  winner's supporters so that their loads come out level. A contender's level is

      (1 + the loads that the supporters already carry) / the number of supporters

  and the lowest level wins. L1 is the winning level for position 1, and so on.
  Only the exact fractions are compared. The decimals are there to guide the eye.
  After a reserved position, a supporter may already carry more than a level.
  That voter keeps the load, and is left out of both the sum and the number.

POSITION 1, reserved for youth
  Contender       About  Level   Working
  Di         0.00083333  1/1200  1 / 1200

  Di has the lowest level, and takes position 1.
  Ballots that now carry L1: 3

  Load   Voters  Each    Together
  0       19000  0       0
  L1       1200  1/1200  1
  Total   20200          1

POSITION 2
  Contender       About  Level    Working
  Ann        0.00010000  1/10000  1 / 10000, leaving out 1200 voters at L1
  Bo         0.00011111  1/9000   1 / 9000

  Ann has the lowest level, and takes position 2.
  Ballots that now carry L2: 1

  Load   Voters  Each     Together
  0        9000  0        0
  L1       1200  1/1200   1
  L2      10000  1/10000  1
  Total   20200           2

POSITION 3, reserved for youth
  Each of the group is listed, has withdrawn or has no approvals.
  The position stays vacant.

THE LIST
1  Di        reserved for youth
2  Ann
3  (vacant)  reserved for youth; none of them is eligible
