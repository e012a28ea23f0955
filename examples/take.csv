time,px,py,pz,qw,qx,qy,qz,note
0001.500,0.10,1.60,-2.00,0.9238795,0,0.3826834,0,"start, take 1"
0001.511,NaN,NaN,NaN,0.5,0.5,-0.5,0.50,
