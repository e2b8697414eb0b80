from,to,wire,from_height,to_height,offset,sag
P1,P2,left,10,10,-1,1.2
P1,P2,right,10,10,1,1.3
P2,P3,left,10,11,-1,1.4
P2,P3,right,10,11,1,1.4
P3,P4,left,11,10,-1,1.5
P3,P4,right,11,10,1,1.5
P4,P5,left,10,10,-1,1.5
P4,P5,right,10,10,1,1.6
