# A list with at least one youth in its top 3, and two in its top 4
positions: 5
candidates: Ann, Bo, Cleo, Dev, Eli, Fay
quota 1 in top 3, 2 in top 4 for youth: Eli, Fay

18: Ann, Bo
2: Ann
12: Eli
7: Cleo
8: Dev
2: Cleo, Fay
