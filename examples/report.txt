Checked 9 policies: 4 broken, 1 more with hidden trouble.

1.  underflow in survival         2 policies
2.  bad input in premium          1 policy
3.  invalid operation in annuity  1 policy
4.  overflow in lapse_rate        1 policy

== 1. underflow in survival
On line 13 of the model, exp(-hazard) is too small for a 64-bit float.

  P003 (line 4): reserve = Infinity
    inputs: age = 350, years = 15
    BLAMED   survival           exp(-hazard)                          exp(-307237000000) = 0          underflow flag
    carrier  endowment          discount * survival                   0.641862 * 0 = 0
    carrier  fund_per_survivor  premium * annuity / endowment         11510.3 / 0 = Infinity          divide-by-zero flag
    carrier  reserve            fund_per_survivor * (1 - lapse_rate)  Infinity * 0.823841 = Infinity

  P007 (line 8): reserve = Infinity
    inputs: age = 47, years = 120
    BLAMED   survival           exp(-hazard)                          exp(-2573.69) = 0               underflow flag
    carrier  endowment          discount * survival                   0.0288093 * 0 = 0
    carrier  fund_per_survivor  premium * annuity / endowment         36141.8 / 0 = Infinity          divide-by-zero flag
    carrier  reserve            fund_per_survivor * (1 - lapse_rate)  Infinity * 0.875508 = Infinity

== 2. bad input in premium
On line 2 of the model, premium is blank, infinite or not a number in the table.

  P008 (line 9): reserve = NaN
    inputs: premium = NaN
    BLAMED   premium            premium                               NaN
    carrier  fund_per_survivor  premium * annuity / endowment         NaN / 0.444473 = NaN
    carrier  reserve            fund_per_survivor * (1 - lapse_rate)  NaN * 0.833596 = NaN

== 3. invalid operation in annuity
On line 10 of the model, (1 - discount) / ln(accumulation) has no answer for these operands.

  P005 (line 6): reserve = NaN
    inputs: years = 30, interest = 0
    BLAMED   annuity            (1 - discount) / ln(accumulation)     0 / 0 = NaN           invalid flag
    carrier  fund_per_survivor  premium * annuity / endowment         NaN / 0.921149 = NaN
    carrier  reserve            fund_per_survivor * (1 - lapse_rate)  NaN * 0.946212 = NaN

== 4. overflow in lapse_rate
On line 19 of the model, exp(exit_fee / 50 - 4) is too large for a 64-bit float.

  P006 (line 7): reserve = 27919.1, which looks innocent
    inputs: exit_fee = 50000
    BLAMED   lapse_rate  exp(exit_fee / 50 - 4)                exp(996) = Infinity    overflow flag
    then     lapse_rate  0.2 / (1 + exp(exit_fee / 50 - 4))    0.2 / Infinity = 0     hides it
    carrier  reserve     fund_per_survivor * (1 - lapse_rate)  27919.1 * 1 = 27919.1
