policy,fund,force,years
P1,1000,0.02,30
P2,1000,25,40
P3,,0.02,30
