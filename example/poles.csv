pole,x,y,z
P1,512000,4180000,100
P2,512040,4180000,101
P3,512070,4180030,102
P4,512115,4180030,103
P5,512160,4180030,104
