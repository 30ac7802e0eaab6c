policy,age,maturity_age,benefit,interest
E001,35,65,100000,0.03
E002,90,115,20000,0.03
E003,42.5,60,50000,0.025
E004,58,60,80000,
E005,101,111,15000,0.02
E006,60,60,30000,0.03
E007,29,55,120000,0.035
