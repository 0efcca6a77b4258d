9 47 18 27 13 599 1269 1 679 57 16 994 2 38 307 45 0 66 0 57
240 15 4 110 11 14 260 22 3 1125 30 22 367 6 1 318 326 27 125 32
0 524 7 29 531 67 10 752 4 83 336 1 13 613 16 1 1125 11 4 1022
3 51 180 8 13 2630 608 35 157 92 3 131 17 21 421 50 3 745 1 29
245 11 9 367 8 9 1487 21 1 226 7 144 648 46 2 246 30 32 309 3
0 3430 15 31 864 103 14 1695 15 7 173 2 0 3222 5 64 133 99 22 395
4 11 144 7 6 1154 2301 49 243 5 1 344 7 50 1577 24 12 100 10 100
811 8 21 58 3 76 102 21 0 308 7 95 97 5 3 746 1333 41 735 9
13 692 0 29 224 35 2 1316 1 17 162 1 0 2623 6 14 77 93 2 115
16 27 531 16 0 411 9890 29 704 55 4 620 21 36 281 183 17 375 17 14
384 8 5 217 8 26 830 0 9 968 1 47 299 14 0 207 2187 6 65 71
3 3736 3 10 134 17 1 566 3 55 203 31 0 1189 12 3 972 8 9 931
1 115 325 27 14 3237 1125 2 58 4 14 568 14 17 1362 16 0 1229 3 26
154 70 0 844 16 10 250 45 9 11 5 48 196 97 10 4639 511 7 977 14
9 1019 1 8 420 2 11 839 9 1 188 20 1 114 10 47 35 19 0 471
3 39 449 20 0 143 7320 116 4 1 0 1712 26 26 123 19 1 1421 9 29
512 36 5 197 11 34 70 5 9 752 10 29 608 118 0 2406 907 66 360 40
18 128 19 23 375 1 7 76 1 7 246 127 22 885 0 11 299 37 22 298
4 42 46 75 30 43 277 26 77 10 0 258 12 49 11 34 14 1037 7 14
157 45 5 467 31 18 434 14 2 33 0 3 835 33 12 573 2710 68 122 66
0 532 2 9 45 40 15 315 5 72 57 25 10 1819 15 28 58 31 1 411
6 15 133 54 10 171 1481 20 161 50 1 140 5 59 390 23 2 487 0 62
300 20 18 155 2 3 33 47 4 590 25 40 90 5 2 108 3831 142 246 24
0 509 0 2 1 8 5 434 6 2 493 47 8 656 1 2 471 29 1 557
2 1 104 55 11 584 3374 7 128 75 6 1886 8 4 13 46 17 842 8 133
203 72 2 627 3 14 342 17 19 1064 32 36 14 32 11 1176 509 1 464 18
14 1165 0 110 592 59 3 1611 8 23 219 15 9 3529 29 175 147 22 8 403
5 43 1005 0 1 1777 3076 53 289 67 12 1483 14 63 656 0 2 923 5 52
237 35 8 758 9 18 459 24 4 235 3 8 55 8 2 759 594 17 1884 15
8 712 11 75 12 9 0 406 0 12 42 8 9 146 1 37 137 4 0 224
12 25 81 0 10 177 6354 31 472 49 3 852 0 158 1203 9 3 66 17 13
113 43 3 1114 3 25 420 27 7 382 7 3 634 78 2 1444 86 110 264 19
14 749 2 59 897 16 44 305 4 16 63 30 6 199 2 68 50 8 1 693
0 48 1452 1 10 1501 584 17 514 16 5 896 15 78 113 47 9 122 7 3
36 5 6 26 3 54 405 62 3 959 15 18 330 4 2 3308 474 127 77 23
0 1040 10 36 89 5 20 71 14 11 63 87 10 349 26 11 433 22 0 462
7 7 114 59 18 200 1667 10 114 3 0 885 4 67 94 58 1 1002 15 19
23 47 7 337 4 35 219 98 0 108 0 10 253 9 11 8 1045 31 45 34
0 679 31 42 178 5 9 67 2 22 4 11 3 553 0 27 130 6 21 323
5 54 97 78 5 974 415 46 880 4 12 205 12 6 989 6 3 575 14 67
505 18 10 530 35 128 52 72 8 859 13 11 213 34 8 134 4332 32 192 18
33 201 50 35 414 10 5 320 1 31 249 3 11 3089 5 50 88 36 1 239
1 84 329 23 19 572 6465 2 136 42 3 370 16 29 329 26 4 643 3 147
275 8 0 3351 1 13 99 96 6 299 12 85 372 1 0 849 361 2 108 68
17 103 1 54 6 7 11 2961 20 41 164 53 3 2703 16 50 406 31 0 492
3 62 147 129 13 613 2025 5 118 16 0 285 3 1 37 32 7 15 0 14
448 35 2 1073 11 31 701 25 5 998 3 20 542 83 5 748 4479 34 211 175
3 78 27 17 251 13 2 151 3 18 172 15 9 1002 3 78 633 13 11 598
6 69 109 2 23 2545 235 123 1 22 50 58 4 56 47 30 2 1729 6 19
18 16 10 235 6 50 545 17 17 350 1 23 211 36 0 349 1040 36 177

23 47 37 43 7 111 4 19 4 5 2 147 8 8 4 16 1 38 0 7
0 3 8 178 4 28 5 55 2 36 4 5 22 16 5 81 45 18 18 16
18 129 16 28 14 14 16 299 2 23 20 0 9 264 4 26 40 2 0 82
5 13 27 44 3 84 11 15 7 62 5 352 12 10 1 6 6 86 22 33
41 5 2 28 0 22 2 8 21 20 7 7 143 56 1 31 14 13 11 11
9 47 7 37 38 29 22 7 3 38 9 0 4 33 1 7 35 55 7 177
8 11 0 2 6 204 9 5 12 3 4 90 9 19 14 115 10 237 0 36
10 50 5 22 0 13 27 26 1 75 0 43 2 7 9 37 9 0 21 10
7 31 4 4 58 15 3 6 0 45 10 11 5 128 1 114 42 22 25 23
13 22 21 73 9 19 5 51 45 2 1 29 0 26 0 14 2 578 16 12
6 71 32 120 0 21 29 3 1 115 0 26 22 19 6 39 1 21 4 25
13 41 0 9 32 29 3 72 3 10 42 4 7 102 0 37 10 29 4 52
5 17 18 9 7 9 47 7 27 19 8 259 1 4 5 20 5 12 7 54
4 9 3 167 0 9 8 2 0 119 9 23 10 2 17 48 20 36 1 40
2 179 0 0 18 0 2 55 5 1 7 3 29 180 16 4 18 4 1 46
4 49 17 1 2 11 5 14 22 24 0 73 5 32 15 27 3 21 4 1
41 6 19 266 1 7 66 58 4 1 9 68 9 5 15 166 0 37 27 24
5 28 2 69 37 58 9 91 0 11 43 13 5 89 9 118 14 34 15 18
26 41 70 18 23 267 9 32 0 39 2 24 9 20 62 2 2 302 2 0
2 10 0 2 9 26 53 19 9 171 2 43 30 25 6 11 10 12 27 6
1 16 21 22 38 13 2 19 4 7 11 6 1 9 19 14 21 40 5 62
3 30 19 2 3 236 0 30 21 27 10 236 7 88 31 17 5 38 7 28
79 6 2 125 7 3 38 121 9 18 1 19 9 3 0 102 0 107 6 9
21 63 5 64 0 54 0 325 6 8 2 2 9 6 7 21 13 77 3 270
0 5 17 0 2 3 7 12 32 64 6 44 43 15 29 28 3 8 7 11
36 29 3 235 2 33 24 20 8 102 3 46 63 0 8 141 30 3 43 7
0 136 41 23 21 93 1 17 0 25 19 29 10 73 7 4 4 18 0 247
10 22 5 21 0 66 2 39 18 42 9 63 6 30 15 25 6 182 12 31
56 14 9 5 6 36 31 48 1 116 0 17 26 10 5 60 3 6 15 24
1 243 3 10 29 68 9 163 11 99 9 11 0 87 4 31 48 9 4 81
24 56 44 5 11 47 9 21 10 12 0 344 11 36 10 14 11 56 30 0
77 11 0 40 12 12 37 13 1 36 3 13 17 5 8 89 6 11 35 7
26 48 3 19 24 11 0 30 0 13 3 4 0 158 0 30 6 8 2 53
2 21 30 29 0 20 2 10 25 90 7 116 17 5 53 6 0 125 20 25
75 11 4 24 6 2 5 21 0 25 5 19 27 35 2 3 6 40 6 10
4 100 3 12 16 2 4 29 18 14 0 22 5 28 7 21 24 35 3 147
8 2 0 3 8 137 3 26 14 30 34 110 3 28 3 40 10 24 0 10
12 9 3 126 0 51 7 33 9 25 2 19 24 6 4 29 0 30 21 45
17 6 0 30 1 9 9 195 3 1 204 1 0 74 15 25 13 8 0 37
9 38 4 23 48 29 6 42 16 28 6 153 0 48 43 29 4 30 2 38
38 0 34 7 0 19 10 25 1 142 13 17 37 22 0 111 1 31 28 46
1 190 8 29 22 10 1 259 6 50 108 9 5 88 18 18 7 12 7 6
3 28 15 3 4 201 13 11 7 14 12 70 7 57 4 4 8 79 3 15
24 26 0 9 2 30 53 41 9 40 0 9 34 5 3 14 1 1 7 20
1 78 11 101 10 3 0 51 1 5 0 10 1 20 1 21 28 12 3 15
6 26 8 22 7 205 0 34 1 136 1 235 1 24 11 18 4 102 8 16
109 35 1 171 48 41 43 11 12 55 3 3 1 52 3 22 9 3 22 4
16 51 0 12 37 9 14 136 6 16 60 17 15 0 21 12 10 109 6 162
28 21 21 0 8 406 16 14 70 1 3 1 0 4 29 52 18 2 2 7
31 103 15 1 1 7 8 15 5 21 0 4 4 64 5 13 4 18 18

3 1001 202 443 3 869 12 492 32 205 8 642 6 1 8 210 2 833 2 282
83 81 24 2174 0 84 304 386 9 432 0 154 28 120 68 215 24 293 1 218
32 189 14 481 7 51 30 190 9 714 29 6 11 187 10 46 85 361 0 144
12 949 70 470 26 23 9 371 20 1030 8 424 24 800 110 58 1 1946 17 379
34 135 8 216 12 75 141 26 34 3505 32 802 6 663 11 944 8 160 69 37
8 308 1 416 59 64 17 1685 3 125 89 174 1 924 3 159 46 412 10 1714
37 119 105 129 4 493 17 152 44 24 3 1322 2 581 5 124 17 49 18 78
221 393 12 136 10 92 69 391 7 171 2 170 15 253 12 288 31 110 35 1153
48 966 15 105 19 22 63 967 12 656 18 299 10 730 13 247 48 73 4 112
8 74 107 229 19 1395 42 87 23 81 7 2422 25 310 4 781 1 1616 45 310
123 24 11 3148 14 175 10 37 46 163 6 352 16 2 11 1038 30 843 30 90
3 306 1 106 76 50 147 1011 32 112 14 92 4 1069 0 536 25 377 25 2157
13 15 3 959 2 199 7 19 54 52 47 2324 1 18 33 123 12 678 3 451
23 695 24 125 11 391 28 600 7 98 59 30 7 48 18 1245 10 77 5 289
26 864 24 9 10 149 8 12 41 23 43 707 10 625 36 322 11 726 4 1893
10 44 26 621 5 77 1 121 51 326 3 3566 1 184 48 33 1 114 0 40
104 473 75 1703 7 14 36 85 99 1022 0 19 22 159 9 327 7 200 1 183
8 237 9 440 98 256 17 3026 17 61 83 273 17 26 15 68 30 115 6 1242
19 67 191 227 27 114 27 94 63 719 1 1260 43 222 3 366 4 90 21 329
34 441 3 1535 36 145 4 38 28 1225 14 138 226 583 51 259 1 275 202 631
8 518 52 74 43 932 10 199 5 258 25 20 18 535 4 332 108 75 9 362
33 227 33 644 13 986 1 537 1 187 20 98 9 516 38 57 139 1305 14 205
42 419 20 2260 0 395 208 110 1 18 49 321 75 178 13 705 10 105 37 127
22 4422 40 122 129 67 2 427 17 85 34 360 13 325 4 14 170 19 7 349
0 299 17 137 5 797 26 190 114 237 9 966 61 258 10 507 30 2464 6 190
83 105 4 10 9 473 20 20 32 1023 6 17 60 177 23 1665 8 483 1 1079
59 277 24 121 66 2006 6 1171 21 94 60 315 6 291 30 5 20 664 14 1916
45 41 16 383 1 1466 9 215 63 96 4 1085 29 228 270 291 1 491 33 215
29 118 7 2108 34 145 0 723 8 210 9 296 177 118 6 1269 10 218 79 62
114 14 11 1138 50 482 14 480 7 222 44 514 3 1378 18 167 44 381 7 1162
3 68 88 353 4 422 40 35 133 87 9 729 17 159 33 49 0 183 23 28
84 5 34 2156 10 66 11 556 54 708 20 635 88 62 10 574 8 78 19 1262
3 64 17 63 17 28 14 733 27 223 139 133 41 484 19 208 123 147 2 120
6 282 3 92 1 767 10 89 122 1693 24 84 3 93 20 573 23 884 40 250
61 253 2 818 3 1891 3 461 41 278 27 14 173 509 5 750 26 85 110 621
27 764 21 303 157 41 80 330 22 446 24 110 16 129 5 56 83 113 4 239
56 71 16 530 1 2070 4 266 57 160 3 212 32 98 28 271 11 1091 4 509
59 367 27 1226 78 206 91 625 17 1810 10 32 74 293 56 4370 4 839 49 301
3 519 6 45 100 31 4 678 4 90 114 23 47 170 3 677 317 139 35 745
4 81 50 83 31 1270 0 373 1 481 60 1204 26 381 14 41 41 1042 1 20
53 194 30 196 13 83 26 306 8 873 16 114 17 24 1 514 11 516 103 56
27 2844 38 372 204 302 1 4 0 120 11 62 6 242 3 211 65 9 8 136
1 508 15 248 24 509 4 115 38 38 28 59 53 208 49 349 5 483 24 534
71 179 23 2540 10 443 1 274 25 608 12 350 95 518 24 625 34 47 0 347
0 902 1 128 80 65 0 27 1 449 38 14 4 2041 0 188 17 442 34 131
7 218 39 423 24 1128 75 75 34 115 2 1943 126 382 73 591 4 887 89 15
18 127 22 441 1 1169 103 39 0 506 12 559 10 146 48 347 24 53 13 36
10 144 8 243 198 208 37 1488 5 115 25 108 1 761 1 66 63 12 12 1081
21 11 63 84 1 118 33 83 7 110 35 267 7 1 48 400 13 2330 50 181
29 183 26 1937 14 206 36 715 0 1541 12 98 75 99 46 771 4 765 229
