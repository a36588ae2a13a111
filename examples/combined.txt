# A list with a reservation, a quota and a fixed name
positions: 4
candidates: Al, Bo, Cy, Di, Eve
reserved 3 for WOMEN: Eve, Di
quota 2 in top 3 for women: Di, Eve
fixed 4: Cy
9: Al
8: Bo
7: Cy
3: Di
2: Eve
