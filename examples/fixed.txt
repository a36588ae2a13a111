# A list whose treasurer, Dev, is to be third
positions: 4
candidates: Ann, Bo, Cleo, Dev, Eli
fixed 3: Dev

12: Ann, Dev, Eli
1: Ann
3: Dev
9: Bo
5: Cleo
