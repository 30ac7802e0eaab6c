Checked 7 policies: 4 broken, 0 more with hidden trouble.

1.  division by zero in per_survivor  2 policies
2.  bad input in interest             1 policy
3.  bad term in years                 1 policy

== 1. division by zero in per_survivor
On line 22 of the model, reserve[t] / alive[t] is infinite, because an operand is exactly zero.

  E002 (line 3): per_survivor[21] = Infinity
    broken at: t = 21-25
    inputs: age = 90, maturity_age = 115, benefit = 20000, interest = 0.03
    BLAMED  per_survivor[21]  reserve[t] / alive[t]  15308.4 / 0 = Infinity  divide-by-zero flag

  E005 (line 6): per_survivor[10] = Infinity
    broken at: t = 10
    inputs: age = 101, maturity_age = 111, benefit = 15000
    BLAMED  per_survivor[10]  reserve[t] / alive[t]  15000 / 0 = Infinity  divide-by-zero flag

== 2. bad input in interest
On line 2 of the model, interest is blank, infinite or not a number in the table.

  E004 (line 5): assurance[0] = NaN
    broken at: t = 0-1
    inputs: interest = NaN
    BLAMED   interest      interest                                     NaN
    carrier  v             1 / (1 + interest)                           1 / NaN = NaN
    carrier  assurance[1]  v * (q[t] * benefit ... * assurance[t + 1])  NaN * 80000 = NaN
    carrier  assurance[0]  v * (q[t] * benefit ... * assurance[t + 1])  NaN * NaN = NaN

  E004 (line 5): annuity[0] = NaN
    broken at: t = 0-1
    inputs: interest = NaN
    BLAMED   interest    interest                             NaN
    carrier  v           1 / (1 + interest)                   1 / NaN = NaN
    carrier  annuity[1]  1 + v * (1 - q[t]) * annuity[t + 1]  1 + NaN = NaN
    carrier  annuity[0]  1 + v * (1 - q[t]) * annuity[t + 1]  1 + NaN = NaN

  E004 (line 5): per_survivor[0] = NaN
    broken at: t = 0-1
    inputs: interest = NaN
    BLAMED   interest         interest                                     NaN
    carrier  v                1 / (1 + interest)                           1 / NaN = NaN
    carrier  assurance[1]     v * (q[t] * benefit ... * assurance[t + 1])  NaN * 80000 = NaN
    carrier  assurance[0]     v * (q[t] * benefit ... * assurance[t + 1])  NaN * NaN = NaN
    carrier  annuity[1]       1 + v * (1 - q[t]) * annuity[t + 1]          1 + NaN = NaN
    carrier  annuity[0]       1 + v * (1 - q[t]) * annuity[t + 1]          1 + NaN = NaN
    carrier  premium          assurance[0] / annuity[0]                    NaN / NaN = NaN
    carrier  reserve[1]       v * (q[t] * benefit ...ve[t + 1]) - premium  NaN - NaN = NaN
    carrier  reserve[0]       v * (q[t] * benefit ...ve[t + 1]) - premium  NaN - NaN = NaN
    carrier  per_survivor[0]  reserve[t] / alive[t]                        NaN / 1 = NaN

== 3. bad term in years
On line 3 of the model, maturity_age - age isn't a whole number from 0 to 1,200.

  E003 (line 4): years = 17.5
    inputs: age = 42.5, maturity_age = 60
    BLAMED  years  maturity_age - age  60 - 42.5 = 17.5
