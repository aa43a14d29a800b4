sign,width,height
Aa1,0.4,0.4
A40,0.6,1
D4,1,0.35
D21,1,0.3
D46,1,0.3
F35,0.35,1
G17,0.9,1
M17,0.3,1
M23,0.55,1
N1,1,0.3
N35,1,0.18
O29,1,0.25
Q1,0.5,0.8
Q3,0.35,0.42
R4,1,0.4
R8,0.45,1
S34,0.5,1
V30,1,0.4
X1,0.42,0.26
X8,0.5,1
Y5,1,0.38
