# A list with two women in its top 4, one of whom has position 4 reserved
positions: 4
candidates: Al, Bo, Cy, Di, Eve
reserved 4 for Women: Di, Eve
quota 2 in top 4 for women: Di, Eve

9: Al
8: Bo
7: Cy
3: Di
2: Eve
