Letter 4 of 11 is at (55, 78). Seed 1.
Inspected 156 of 24,649 tiles (0.6%).
At degree 4, a line can correct 75 of its 156 tiles.
Each tile is listed as (x, y) value, and -> gives its correction.
Line 1, slope 111: corrected 74 tiles, and votes for U+0009
  (56, 32) 67
  (57, 143) 147
  (58, 97) 152 -> 137
  (59, 51) 108
  (60, 5) 0
  (61, 116) 152 -> 93
  (62, 70) 155 -> 65
  (63, 24) 91
  (64, 135) 58
  (65, 89) 153 -> 36
  (66, 43) 121
  (67, 154) 121
  (68, 108) 152 -> 27
  (69, 62) 155 -> 13
  (70, 16) 122
  (71, 127) 109
  (72, 81) 153 -> 69
  (73, 35) 123
  (74, 146) 104
  (75, 100) 153 -> 28
  (76, 54) 155 -> 94
  (77, 8) 56
  (78, 119) 153 -> 8
  (79, 73) 153 -> 70
  (80, 27) 74
  (81, 138) 35
  (82, 92) 153 -> 151
  (83, 46) 18
  (84, 0) 43
  (85, 111) 153 -> 31
  (86, 65) 153 -> 127
  (87, 19) 31
  (88, 130) 97
  (89, 84) 153 -> 77
  (90, 38) 63
  (91, 149) 16
  (92, 103) 153 -> 80
  (93, 57) 111
  (94, 11) 148
  (95, 122) 99
  (96, 76) 155 -> 55
  (97, 30) 133
  (98, 141) 5
  (99, 95) 153 -> 154
  (100, 49) 147
  (101, 3) 48
  (102, 114) 153 -> 104
  (103, 68) 155 -> 117
  (104, 22) 72
  (105, 133) 137
  (106, 87) 155 -> 35
  (107, 41) 143
  (108, 152) 79
  (109, 106) 153 -> 115
  (110, 60) 155 -> 78
  (111, 14) 135
  (112, 125) 8
  (113, 79) 73
  (114, 33) 104
  (115, 144) 58
  (116, 98) 75
  (117, 52) 7
  (118, 6) 46
  (119, 117) 96
  (120, 71) 87
  (121, 25) 155 -> 132
  (122, 136) 56
  (123, 90) 153 -> 24
  (124, 44) 70
  (125, 155) 97
  (126, 109) 153 -> 34
  (127, 63) 150
  (128, 17) 112
  (129, 128) 84
  (130, 82) 153 -> 99
  (131, 36) 155 -> 59
  (132, 147) 49
  (133, 101) 153 -> 23
  (134, 55) 155 -> 118
  (135, 9) 26
  (136, 120) 153 -> 93
  (137, 74) 155 -> 63
  (138, 28) 20
  (139, 139) 74
  (140, 93) 153 -> 47
  (141, 47) 155 -> 101
  (142, 1) 110
  (143, 112) 153 -> 131
  (144, 66) 155 -> 90
  (145, 20) 96
  (146, 131) 127
  (147, 85) 153 -> 30
  (148, 39) 155 -> 149
  (149, 150) 69
  (150, 104) 153 -> 29
  (151, 58) 155 -> 137
  (152, 12) 56
  (153, 123) 153 -> 103
  (154, 77) 150
  (155, 31) 155 -> 95
  (156, 142) 19
  (0, 96) 153 -> 29
  (1, 50) 154 -> 101
  (2, 4) 80
  (3, 115) 151
  (4, 69) 153 -> 54
  (5, 23) 26
  (6, 134) 16
  (7, 88) 153 -> 156
  (8, 42) 154 -> 133
  (9, 153) 131
  (10, 107) 153 -> 46
  (11, 61) 154 -> 114
  (12, 15) 126
  (13, 126) 56
  (14, 80) 153 -> 61
  (15, 34) 154 -> 10
  (16, 145) 112
  (17, 99) 153 -> 131
  (18, 53) 154 -> 14
  (19, 7) 48
  (20, 118) 153 -> 75
  (21, 72) 153 -> 120
  (22, 26) 77
  (23, 137) 23
  (24, 91) 153 -> 61
  (25, 45) 154 -> 6
  (26, 156) 13
  (27, 110) 152 -> 106
  (28, 64) 153 -> 21
  (29, 18) 148
  (30, 129) 152 -> 118
  (31, 83) 153 -> 59
  (32, 37) 154 -> 125
  (33, 148) 25
  (34, 102) 152 -> 122
  (35, 56) 154 -> 20
  (36, 10) 134
  (37, 121) 152 -> 120
  (38, 75) 153 -> 131
  (39, 29) 154 -> 32
  (40, 140) 28
  (41, 94) 152 -> 36
  (42, 48) 154 -> 156
  (43, 2) 43
  (44, 113) 152 -> 6
  (45, 67) 66
  (46, 21) 113
  (47, 132) 152 -> 63
  (48, 86) 152 -> 15
  (49, 40) 94
  (50, 151) 137
  (51, 105) 152 -> 7
  (52, 59) 64
  (53, 13) 66
  (54, 124) 152 -> 111

Answer: U+0009, by 1 of 1 line.
Caution: an answer is right if most lines are within their correction limit,
which the restorer can't check. Heavy or cunning damage can fool it.
