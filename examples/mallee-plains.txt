# An invented season, with a little of everything in it.
league: Mallee Plains Football League
season: 2026
rounds: 18
finals: 4

win: 4
draw: 2
bye: 0
forfeit score: 60-0

club: Wattle Creek, gold, darkgreen
club: Mount Arkle, navy, white
club: Burrabri, firebrick, black
club: Yallock Flat, black, gold
club: Lake Tyrone, sky blue, navy
club: Gumvale, seagreen, white
club: Dunmore United, maroon, gold
club: Corella, white, black
club: Pine Siding, darkorange, navy

round 1: 11 Apr
Yallock Flat 14.6 (90) v Gumvale 8.12 (60)
Dunmore United 9.9 (63) v Burrabri 19.10 (124)
Mount Arkle 10.12 (72) v Corella 7.6 (48)
Pine Siding 9.7 (61) v Wattle Creek 14.9 (93)
bye: Lake Tyrone

round 2: 18 Apr
Lake Tyrone 9.5 (59) v Dunmore United 6.9 (45)
Corella 9.9 (63) v Yallock Flat 13.6 (84)
Burrabri 14.11 (95) v Pine Siding 11.7 (73)
Wattle Creek 10.4 (64) v Mount Arkle 10.3 (63)
bye: Gumvale

round 3: 25 Apr
Gumvale 8.13 (61) v Corella 5.12 (42)
Pine Siding 10.9 (69) v Lake Tyrone 15.12 (102)
Yallock Flat 15.9 (99) v Wattle Creek 10.8 (68)
Mount Arkle 9.10 (64) v Burrabri 9.13 (67)
bye: Dunmore United

round 4: 2 May
Dunmore United 8.7 (55) v Pine Siding 8.4 (52)
Wattle Creek 18.3 (111) v Gumvale 10.8 (68)
Lake Tyrone 15.4 (94) v Mount Arkle 16.8 (104)
Burrabri 11.8 (74) v Yallock Flat 14.7 (91)
bye: Corella

round 5: 9 May
Corella 10.11 (71) v Wattle Creek 18.3 (111)
Mount Arkle 18.13 (121) v Dunmore United 8.11 (59), postponed to round 9
Gumvale 9.15 (69) v Burrabri 13.9 (87)
Yallock Flat 12.9 (81) v Lake Tyrone 10.7 (67)
bye: Pine Siding

round 6: 16 May
Pine Siding 14.4 (88) v Mount Arkle 5.10 (40)
Burrabri 13.11 (89) v Corella 9.10 (64)
Dunmore United 11.13 (79) v Yallock Flat 12.9 (81)
Lake Tyrone 17.12 (114) v Gumvale 8.17 (65)
bye: Wattle Creek

round 7: 23 May
Wattle Creek 13.8 (86) v Burrabri 9.11 (65)
Yallock Flat 12.7 (79) v Pine Siding 5.8 (38)
Corella 11.8 (74) v Lake Tyrone 10.14 (74)
Gumvale 12.13 (85) v Dunmore United 15.9 (99)
bye: Mount Arkle

round 8: 30 May
Mount Arkle 12.10 (82) v Yallock Flat 8.12 (60)
Lake Tyrone 16.11 (107) v Wattle Creek 11.9 (75)
Pine Siding 7.8 (50) v Gumvale 12.7 (79)
Dunmore United 11.5 (71) v Corella 12.10 (82)
bye: Burrabri

round 9: 13 Jun
Burrabri 9.3 (57) v Lake Tyrone 11.13 (79)
Gumvale 7.9 (51) v Mount Arkle 12.12 (84)
Wattle Creek 10.13 (73) v Dunmore United 10.13 (73)
Corella 13.9 (87) v Pine Siding 6.8 (44)
bye: Yallock Flat

round 10: 20 Jun
Gumvale 9.12 (66) v Yallock Flat 14.8 (92)
Burrabri 15.13 (103) v Dunmore United 9.9 (63)
Corella 8.12 (60) v Mount Arkle 16.7 (103)
Wattle Creek v Pine Siding, cancelled
bye: Lake Tyrone

round 11: 27 Jun
Dunmore United 13.8 (86) v Lake Tyrone 13.12 (90)
Yallock Flat 12.10 (82) v Corella 11.5 (71)
Pine Siding 8.12 (60) v Burrabri 17.6 (108)
Mount Arkle 14.7 (91) v Wattle Creek 11.12 (78)
bye: Gumvale

round 12: 4 Jul
Corella 11.8 (74) v Gumvale 11.13 (79)
Lake Tyrone 12.11 (83) v Pine Siding 10.9 (69)
Wattle Creek 17.10 (112) v Yallock Flat 19.4 (118)
Burrabri 5.13 (43) v Mount Arkle 13.9 (87)
bye: Dunmore United

round 13: 11 Jul
Pine Siding 9.4 (58) v Dunmore United 12.7 (79), postponed to round 16
Gumvale 11.13 (79) v Wattle Creek 12.11 (83)
Mount Arkle 10.9 (69) v Lake Tyrone 11.9 (75)
Yallock Flat 14.7 (91) v Burrabri 18.7 (115)
bye: Corella

round 14: 25 Jul
Wattle Creek 15.8 (98) v Corella 15.10 (100)
Dunmore United 11.12 (78) v Mount Arkle 11.7 (73)
Burrabri 9.14 (68) v Gumvale 7.8 (50)
Lake Tyrone 12.16 (88) v Yallock Flat 6.11 (47)
bye: Pine Siding

round 15: 1 Aug
Mount Arkle v Pine Siding, Pine Siding forfeited
Corella 10.15 (75) v Burrabri 20.7 (127)
Yallock Flat 12.10 (82) v Dunmore United 7.6 (48)
Gumvale 11.11 (77) v Lake Tyrone 13.14 (92)
bye: Wattle Creek

round 16: 8 Aug
Burrabri 12.12 (84) v Wattle Creek 8.10 (58)
Pine Siding 10.11 (71) v Yallock Flat 15.11 (101)
Lake Tyrone 20.9 (129) v Corella 11.12 (78)
Dunmore United 12.12 (84) v Gumvale 8.13 (61)
bye: Mount Arkle

round 17: 15 Aug
Yallock Flat 8.9 (57) v Mount Arkle 14.12 (96)
Wattle Creek 11.13 (79) v Lake Tyrone 14.7 (91)
Gumvale 14.11 (95) v Pine Siding 8.13 (61)
Corella 10.7 (67) v Dunmore United 15.6 (96)
bye: Burrabri

round 18: 22 Aug
Lake Tyrone 8.11 (59) v Burrabri 8.10 (58)
Mount Arkle 11.12 (78) v Gumvale 7.11 (53)
Dunmore United 9.9 (63) v Wattle Creek 12.11 (83)
Pine Siding 6.13 (49) v Corella 14.9 (93)
bye: Yallock Flat
