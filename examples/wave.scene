# One color, so one region. The landmarks say which limb becomes which.

color K #2b2d42 dancer

figure standing
.........................
.........................
...........KKK...........
..........KKKKK..........
..........KKKKK..........
...........KKK...........
............K............
.........KKKKKKK.........
........KKKKKKKKK........
.......KK.KKKKK.KK.......
......KK..KKKKK..KK......
.....KK...KKKKK...KK.....
....KK....KKKKK....KK....
...KK.....KKKKK.....KK...
..........KKKKK..........
..........KK.KK..........
..........KK.KK..........
..........KK.KK..........
..........KK.KK..........
..........KK.KK..........
..........KK.KK..........
.........KKK.KKK.........

figure leaping
...KK...............KK...
....KK.....KKK.....KK....
.....KK...KKKKK...KK.....
......KK..KKKKK..KK......
.......KK..KKK..KK.......
........KK..K..KK........
.........KKKKKKK.........
..........KKKKK..........
..........KKKKK..........
..........KKKKK..........
..........KKKKK..........
..........KKKKK..........
..........KKKKK..........
.........KKK.KKK.........
........KKK...KKK........
.......KKK.....KKK.......
......KKK.......KKK......
...K.KKK.........KKK.K...
...KKKK...........KKKK...
.........................
.........................
.........................

pair 4,14 4,1 left hand
pair 22,14 22,1 right hand
pair 10,22 4,18 left foot
pair 16,22 22,18 right foot
