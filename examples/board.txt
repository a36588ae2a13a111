# The list for the board, from 30 members' ballots
positions: 4
candidates: Ann, Bo, Cleo, Dev, Eli, Fay
withdrawn: Fay
reserved 2 for youth: Eli, Fay
tiebreak: Cleo, Ann, Eli, Dev, Bo, Fay
voters: 30

14: Ann, Bo, Cleo
4: Ann, Fay
9: Dev
2: Dev, Eli
1:
