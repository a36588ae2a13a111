# A list with two positions reserved for a group of one, whose voters carry a heavy load
positions: 3
candidates: Ann, Bo, Di
reserved 1, 3 for youth: Di
10000: Ann
9000: Bo
1200: Di, Ann
