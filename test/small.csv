tick,cue,phase,latitude,daily,precession,Sol.pan,Sol.tilt,Ash.pan,Ash.tilt,Sol.open,Ash.open
1,noon,jump,8,-16,0,-16,0,20,1,1,1
2,noon,jump,16,-32,0,-32,0,40,2,1,0
3,noon,jump,24,-48,0,-48,0,60,3,1,0
4,noon,jump,32,-64,0,-64,0,80,4,0,0
5,noon,jump,40,-80,0,-80,0,100,6,0,0
6,noon,hold,40,-80,0,-80,0,100,6,1,0
7,noon,hold,40,-80,0,-80,0,100,6,1,0
8,night,jump,40,-55,0,-80,0,99,6,0,0
9,night,jump,40,-30,0,-80,0,99,6,0,0
10,night,jump,40,-5,0,-80,0,99,6,0,0
11,night,jump,40,20,0,-80,0,99,6,0,0
12,night,jump,40,45,0,-80,0,99,6,0,1
13,night,jump,40,71,0,-79,0,99,6,0,1
14,night,hold,40,71,0,-79,0,99,6,0,1
15,noon,jump,40,45,0,-80,0,99,6,0,1
16,noon,jump,40,20,0,-80,0,99,6,0,0
17,noon,jump,40,-5,0,-80,0,99,6,0,0
18,noon,jump,40,-30,0,-80,0,99,6,0,0
19,noon,jump,40,-55,0,-80,0,99,6,0,0
20,noon,jump,40,-80,0,-80,0,100,6,0,0
21,noon,hold,40,-80,0,-80,0,100,6,1,0
22,(park),jump,32,-64,0,-64,0,80,4,0,0
23,(park),jump,24,-48,0,-48,0,60,3,0,0
24,(park),jump,16,-32,0,-32,0,40,2,0,0
25,(park),jump,8,-16,0,-16,0,20,1,0,0
26,(park),jump,0,0,0,0,0,0,0,0,0
27,(park),hold,0,0,0,0,0,0,0,0,0
