ELECTION
  Positions: 5
  Candidates: Ann, Bo, Cleo, Dev, Eli, Fay
  Quota 1 in top 3, 2 in top 4 for youth: Eli, Fay
  Tiebreak: (none declared)

  Ballot  Voters  Approves
       1      18  Ann, Bo
       2       2  Ann
       3      12  Eli
       4       7  Cleo
       5       8  Dev
       6       2  Cleo, Fay
   Total      49

METHOD
  The contenders for a position are the candidates who have an approval, haven't
  withdrawn and aren't listed yet. If it's reserved, they must be in its group.

  Every voter starts with a load of 0. Each winner adds 1, shared among the
  winner's supporters so that their loads come out level. A contender's level is

      (1 + the loads that the supporters already carry) / the number of supporters

  and the lowest level wins. L1 is the winning level for position 1, and so on.
  Only the exact fractions are compared. The decimals are there to guide the eye.
  After a reserved or held position, a supporter may already carry more than a
  level. That voter keeps the load, and is left out of the sum and the number.

  A quota of K in top N asks for at least K of a group in positions 1 to N. Once
  listed, in any position, a member counts for all their groups. Before each open
  (unreserved) position, take each quota's N from there onward, smallest first.

      A group's need is the most members still lacking from any of its quotas up
      to that N, but no more than its members who are left: those who have an
      approval, haven't withdrawn and aren't listed.

      The room is the number of open positions from this one through N.

  At the first N where the needs add up to the room, the position is held for the
  groups that have a need there, and only their members contend. It isn't called
  held if that shuts out nobody who's left. A quota is not met if its group had
  fewer than K members left before position 1. No position is kept empty for it.

POSITION 1
  Contender    About  Level  Working
  Ann        0.05000  1/20   1 / 20
  Bo         0.05556  1/18   1 / 18
  Eli        0.08333  1/12   1 / 12
  Cleo       0.11111  1/9    1 / 9
  Dev        0.12500  1/8    1 / 8
  Fay        0.50000  1/2    1 / 2

  Ann has the lowest level, and takes position 1.
  Ballots that now carry L1: 1, 2

  Load   Voters  Each  Together
  0          29  0     0
  L1         20  1/20  1
  Total      49        1

POSITION 2
  Contender    About  Level   Working
  Eli        0.08333  1/12    1 / 12
  Bo         0.10556  19/180  (1 + 18×L1) / 18
  Cleo       0.11111  1/9     1 / 9
  Dev        0.12500  1/8     1 / 8
  Fay        0.50000  1/2     1 / 2

  Eli has the lowest level, and takes position 2.
  Ballots that now carry L2: 3

  Load   Voters  Each  Together
  0          17  0     0
  L1         20  1/20  1
  L2         12  1/12  1
  Total      49        2

POSITION 3
  Contender    About  Level   Working
  Bo         0.10556  19/180  (1 + 18×L1) / 18
  Cleo       0.11111  1/9     1 / 9
  Dev        0.12500  1/8     1 / 8
  Fay        0.50000  1/2     1 / 2

  Bo has the lowest level, and takes position 3.
  Ballots that now carry L3: 1

  Load   Voters  Each    Together
  0          17  0       0
  L1          2  1/20    1/10
  L2         12  1/12    1
  L3         18  19/180  19/10
  Total      49          3

POSITION 4, held for youth
  At N = 4, the needs add up to the room.
  Room (open positions from 4 through 4): 1

  Group  Need
  youth     1
  Total     1

  Contender    About  Level  Working
  Fay        0.50000  1/2    1 / 2

  Fay has the lowest level, and takes position 4.
  Ballots that now carry L4: 6

  Load   Voters  Each    Together
  0          15  0       0
  L1          2  1/20    1/10
  L2         12  1/12    1
  L3         18  19/180  19/10
  L4          2  1/2     1
  Total      49          4

POSITION 5
  Contender    About  Level  Working
  Dev        0.12500  1/8    1 / 8
  Cleo       0.14286  1/7    1 / 7, leaving out 2 voters at L4

  Dev has the lowest level, and takes position 5.
  Ballots that now carry L5: 5

  Load   Voters  Each    Together
  0           7  0       0
  L1          2  1/20    1/10
  L2         12  1/12    1
  L3         18  19/180  19/10
  L4          2  1/2     1
  L5          8  1/8     1
  Total      49          5

THE LIST
1  Ann
2  Eli
3  Bo
4  Fay  held for youth
5  Dev
