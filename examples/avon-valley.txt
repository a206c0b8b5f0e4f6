league: Avon Valley Football League
rounds: 3
finals: 2
win: 4
draw: 2

club: Avoca, navy, white
club: Boort, #c8102e
club: Colac
club: Sea Lake

round 1: 11 Apr
Avoca 12.8 (80) v Sea Lake 9.11 (65)
Boort 14.10 (94) v Colac 8.6 (54)

round 2: 18 Apr
Boort 7.7 (49) v Avoca 13.12 (90)
Colac 10.5 (65) v Sea Lake 9.11 (65)

round 3: 25 Apr
Avoca v Colac
Sea Lake v Boort
