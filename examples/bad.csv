time,px,py,pz
0001.500,0.10,1.60,-2.00
0001.511,0.11,oops,-2.00
