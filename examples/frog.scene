# A frog that becomes a prince. Rows and columns count from 1, at each figure's top left.

color . #fbf6e9
color G #58ad45 head
color D #3f8f3a body
color L #2c6e35 leg
color A #86c954 arm
color C #e9e4a6 belly
color W white eye
color K #22202b pupil
color M #b8323f mouth
color P #f08aa0 tongue
color F #5b5f73 fly

color S #f2c29b skin
color H #7a4423 hair
color Y #f2b824 crown
color T #2f5fb8 tunic
color V #5a8be0 sleeve
color N #40356b hose

figure frog
...............................FF.
..............................FFFF
........GGGG..........GGGG.....FF.
.......GWWWWG........GWWWWG....P..
.......GWKKWG........GWKKWG....P..
.......GWKKWGGGGGGGGGGWKKWG....P..
......GGGWWGGGGGGGGGGGGWWGGG...P..
.....GGGGGGGGGGGGGGGGGGGGGGGG.P...
.....GGMGGGGGGGGGGGGGGGGGGMPPP....
.....GGGMMGGGGGGGGGGGGGGMMGGG.....
......GGGGMMMMMMMMMMMMMMGGGG......
........GGGGGGGGGGGGGGGGGG........
..LLL...AADDDCCCCCCCCDDDAA...LLL..
.LLLLL.AAADDCCCCCCCCCCDDAAA.LLLLL.
.LLLLLLAAADDCCCCCCCCCCDDAAALLLLLL.
.LLLLLLAAADDCCCCCCCCCCDDAAALLLLLL.
..LLLLLLAADDDCCCCCCCCDDDAALLLLLL..
...LLLLLAAADDDCCCCCCDDDAAALLLLL...
....LLLL.AADDDDDDDDDDDDAA.LLLL....
..LLLLL..AAA..DDDDDD..AAA..LLLLL..
LLLLLLL.AAAAA........AAAAA.LLLLLLL

figure prince
........Y..YY..Y..........
........YY.YY.YY..........
........YYYYYYYY..........
.......HHHHHHHHHH.........
......HHHHHHHHHHHH........
......HHSSSSSSSSHH....SS..
......HSWWSSSSWWSH...SSSS.
......HSWKSSSSKWSH...SSS..
......HSSSSSSSSSSH...VVV..
.......SSMSSSSMSS....VVV..
.......SSSMMMMSSS...VVV...
........SSSSSSSS....VVV...
..........SSSS.....VVV....
.....VVTTTTTTTTTTVVVVV....
....VVVTTTTCCTTTTVVVV.....
...VVVVTTTCCCCTTTVV.......
...VVV.TTTCCCCTTT.........
..VVV..TTTCCCCTTT.........
..VVV..TTTTCCTTTT.........
..VVV...TTTTTTTT..........
..VVV...TTTTTTTT..........
..SSS..TTTTTTTTTT.........
..SSS..TTTTTTTTTT.........
...S..TTTTTTTTTTTT........
........NNN..NNN..........
........NNN..NNN..........
........NNN..NNN..........
........NNN..NNN..........
........NNN..NNN..........
........NNN..NNN..........
........NNN..NNN..........
........NNN..NNN..........
......NNNNN..NNNNN........
.....NNNNNN..NNNNNN.......

pair 1,21 6,34 toe to foot
pair 34,21 19,34 toe to foot
pair 10,13 7,14 shoulder
pair 25,13 18,14 shoulder
pair 11,21 4,23 finger to hand
pair 24,21 23,7 finger to hand
pair 17,9 12,9 snout to nose
pair 17,6 12,4 brow to hair
pair 17,20 12,24 rump to hem
