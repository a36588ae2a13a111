ELECTION
  Positions: 4
  Candidates: Al, Bo, Cy, Di, Eve
  Reserved 3 for WOMEN: Eve, Di
  Fixed 4: Cy
  Quota 2 in top 3 for women: Di, Eve
  Tiebreak: (none declared)

  Ballot  Voters  Approves
       1       9  Al
       2       8  Bo
       3       7  Cy
       4       3  Di
       5       2  Eve
   Total      29

METHOD
  The contenders for a position are the candidates who have an approval, haven't
  withdrawn and aren't listed yet. If it's reserved, they must be in its group.

  Every voter starts with a load of 0. Each winner adds 1, shared among the
  winner's supporters so that their loads come out level. A contender's level is

      (1 + the loads that the supporters already carry) / the number of supporters

  and the lowest level wins. L1 is the winning level for position 1, and so on.
  Only the exact fractions are compared. The decimals are there to guide the eye.
  After a reserved or held position, a supporter may already carry more than a
  level. That voter keeps the load, and is left out of the sum and the number.

  A quota of K in top N asks for at least K of a group in positions 1 to N. Once
  listed, in any position, a member counts for all their groups. Before each open
  (unreserved) position, take each quota's N from there onward, smallest first.

      A group's need is the most members still lacking from any of its quotas up
      to that N, but no more than its members who are left: those who have an
      approval, haven't withdrawn and aren't listed.

      The room is the number of open positions from this one through N.

  At the first N where the needs add up to the room, the position is held for the
  groups that have a need there, and only their members contend. It isn't called
  held if that shuts out nobody who's left. A quota is not met if its group had
  fewer than K members left before position 1. No position is kept empty for it.

  A position that's reserved for a group counts toward that group's quotas in
  advance, which lowers its need. For each quota, take the members still lacking,
  but no more than are left. Subtract the positions reserved for that group, from
  this one through the quota's own N. The group's need is the largest of these
  among its quotas up to the N in question, and never below 0. The room stays the
  same. A position reserved for another group fills no need in advance, even if
  they share members. These are the positions that count in advance:

      Reserved for women: 3

  A fixed name takes its position, whatever the levels, and contends for no other
  position, open or reserved. When the count reaches that position, and not
  before, the name's supporters share 1, as for any winner. There or later, a
  supporter may already carry more than a level. That voter keeps the load, and
  is left out of the sum and the number. If only names fixed further down are
  left for an open position, it stays vacant and the count goes on.

  For the quotas, a fixed position isn't open, and a fixed name isn't among those
  who are left. A member who's fixed in a quota's top N counts toward it from the
  start, both for its need and for whether it's met.

POSITION 1
  Contender    About  Level  Working
  Al         0.11111  1/9    1 / 9
  Bo         0.12500  1/8    1 / 8
  Di         0.33333  1/3    1 / 3
  Eve        0.50000  1/2    1 / 2

  Al has the lowest level, and takes position 1.
  Ballots that now carry L1: 1

  Load   Voters  Each  Together
  0          20  0     0
  L1          9  1/9   1
  Total      29        1

POSITION 2, held for women
  At N = 3, the needs add up to the room.
  Room (open positions from 2 through 3): 1

  Group  Need
  women     1
  Total     1

  Contender    About  Level  Working
  Di         0.33333  1/3    1 / 3
  Eve        0.50000  1/2    1 / 2

  Di has the lowest level, and takes position 2.
  Ballots that now carry L2: 4

  Load   Voters  Each  Together
  0          17  0     0
  L1          9  1/9   1
  L2          3  1/3   1
  Total      29        2

POSITION 3, reserved for WOMEN
  Contender    About  Level  Working
  Eve        0.50000  1/2    1 / 2

  Eve has the lowest level, and takes position 3.
  Ballots that now carry L3: 5

  Load   Voters  Each  Together
  0          15  0     0
  L1          9  1/9   1
  L2          3  1/3   1
  L3          2  1/2   1
  Total      29        3

POSITION 4, fixed
  Contender    About  Level  Working
  Cy         0.14286  1/7    1 / 7

  Cy is fixed here, and takes position 4 whatever the level.
  Ballots that now carry L4: 3

  Load   Voters  Each  Together
  0           8  0     0
  L1          9  1/9   1
  L2          3  1/3   1
  L3          2  1/2   1
  L4          7  1/7   1
  Total      29        4

THE LIST
1  Al
2  Di   held for women
3  Eve  reserved for WOMEN
4  Cy   fixed
