policy,age,years,premium,interest,exit_fee
P001,35,20,1200,0.03,150
P002,42,10,800,0.025,200
P003,350,15,950,0.03,100
P004,58,5,2400,0.02,0
P005,29,30,600,0,250
P006,61,12,1500,0.035,50000
P007,47,120,1100,0.03,175
P008,33,25,,0.03,120
P009,50,15,3000,0.04,300
