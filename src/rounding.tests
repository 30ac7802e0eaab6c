// Whole reports on models that use floor, ceil and round.
import ./helpers { report_on }

test "a term that's rounded up is projected" {
  formulas = """
    input age, maturity_age, fund
    years = ceil(maturity_age - age)
    project t to years
    draw[t] = fund / (years - t)
    """

  rows = "id,age,maturity_age,fund\nP1,42.75,60,900\nP2,42,60,500\nP3,59.9,60,70"
  expect report_on(formulas, rows) == """
    Checked 3 policies: 3 broken, 0 more with hidden trouble.

    1.  division by zero in draw  3 policies

    == 1. division by zero in draw
    On line 4 of the model, fund / (years - t) is infinite, because an operand is exactly zero.

      P1 (line 2): draw[18] = Infinity
        broken at: t = 18
        inputs: age = 42.75, maturity_age = 60, fund = 900
        BLAMED  draw[18]  fund / (years - t)  900 / 0 = Infinity  divide-by-zero flag

      P2 (line 3): draw[18] = Infinity
        broken at: t = 18
        inputs: age = 42, maturity_age = 60, fund = 500
        BLAMED  draw[18]  fund / (years - t)  500 / 0 = Infinity  divide-by-zero flag

      P3 (line 4): draw[1] = Infinity
        broken at: t = 1
        inputs: age = 59.9, maturity_age = 60, fund = 70
        BLAMED  draw[1]  fund / (years - t)  70 / 0 = Infinity  divide-by-zero flag
    """
}

test "halves, near halves and large numbers are rounded as a spreadsheet would" {
  formulas = """
    input x, down, near, up
    miss = abs(floor(x) - down) + abs(round(x) - near) + abs(ceil(x) - up)
    check = sqrt(0 - miss)
    """

  rows = """
    id,x,down,near,up
    A,2.5,2,3,3
    B,-2.5,-3,-3,-2
    C,0.5,0,1,1
    D,0.49999999999999994,0,0,1
    E,-7.25,-8,-7,-7
    F,41,41,41,41
    G,4503599627370497,4503599627370497,4503599627370497,4503599627370497
    H,-1e300,-1e300,-1e300,-1e300
    """

  expect report_on(formulas, rows) == "Checked 8 policies, and found no trouble."
}

test "a series can round in each period" {
  formulas = """
    input age, years
    months = round(years * 12)
    project t to months
    load[t] = 100 / (65 - floor(age + t / 12))
    """

  rows = "id,age,years\nP1,64.1,1.0833\nP2,30.4,1.0833"
  expect report_on(formulas, rows) == """
    Checked 2 policies: 1 broken, 0 more with hidden trouble.

    1.  division by zero in load  1 policy

    == 1. division by zero in load
    On line 4 of the model, 100 / (65 - floor(age + t / 12)) is infinite, because an operand is exactly zero.

      P1 (line 2): load[11] = Infinity
        broken at: t = 11-13
        inputs: age = 64.1, years = 1.0833
        BLAMED  load[11]  100 / (65 - floor(age + t / 12))  100 / 0 = Infinity  divide-by-zero flag
    """
}

test "a zero that rounding gives is a true one, and keeps its sign" {
  formulas = """
    input cost, years
    yearly = cost / round(years)
    """

  rows = "id,cost,years\nP1,120,0.25\nP2,120,-0.25\nP3,120,0.5"
  expect report_on(formulas, rows) == """
    Checked 3 policies: 2 broken, 0 more with hidden trouble.

    1.  division by zero in yearly  2 policies

    == 1. division by zero in yearly
    On line 2 of the model, cost / round(years) is infinite, because an operand is exactly zero.

      P1 (line 2): yearly = Infinity
        inputs: cost = 120, years = 0.25
        BLAMED  yearly  cost / round(years)  120 / 0 = Infinity  divide-by-zero flag

      P2 (line 3): yearly = -Infinity
        inputs: cost = 120, years = -0.25
        BLAMED  yearly  cost / round(years)  120 / (-0) = -Infinity  divide-by-zero flag
    """
}

test "rounding only carries a blank or an infinity" {
  formulas = """
    input age
    whole = floor(age)
    """

  rows = "id,age\nP1,\nP2,-inf\nP3,47.9"
  expect report_on(formulas, rows) == """
    Checked 3 policies: 2 broken, 0 more with hidden trouble.

    1.  bad input in age  2 policies

    == 1. bad input in age
    On line 1 of the model, age is blank, infinite or not a number in the table.

      P1 (line 2): whole = NaN
        inputs: age = NaN
        BLAMED   age    age         NaN
        carrier  whole  floor(age)  floor(NaN) = NaN

      P2 (line 3): whole = -Infinity
        inputs: age = -Infinity
        BLAMED   age    age         -Infinity
        carrier  whole  floor(age)  floor(-Infinity) = -Infinity
    """
}

test "a term that's rounded to -1 is still a bad term" {
  formulas = """
    input age, maturity_age
    years = floor(maturity_age - age)
    project t to years
    attained[t] = age + t
    """

  rows = "id,age,maturity_age\nP1,60.5,60\nP2,42.5,60"
  expect report_on(formulas, rows) == """
    Checked 2 policies: 1 broken, 0 more with hidden trouble.

    1.  bad term in years  1 policy

    == 1. bad term in years
    On line 2 of the model, floor(maturity_age - age) isn't a whole number from 0 to 1,200.

      P1 (line 2): years = -1
        inputs: age = 60.5, maturity_age = 60
        BLAMED  years  floor(maturity_age - age)  floor(-0.5) = -1
    """
}

test "inputs and formulas may have the functions' names" {
  formulas = """
    input floor, fund
    round = floor(fund) - floor
    ceil = fund / round
    """

  rows = "id,floor,fund\nP1,100,100.75\nP2,100,250"
  expect report_on(formulas, rows) == """
    Checked 2 policies: 1 broken, 0 more with hidden trouble.

    1.  division by zero in ceil  1 policy

    == 1. division by zero in ceil
    On line 3 of the model, fund / round is infinite, because an operand is exactly zero.

      P1 (line 2): ceil = Infinity
        inputs: floor = 100, fund = 100.75
        BLAMED  ceil  fund / round  100.75 / 0 = Infinity  divide-by-zero flag
    """
}

test "a bad term's row shows the digits that it was rounded for" {
  formulas = """
    input d
    years = ceil(d)
    project t to years
    x[t] = t
    """

  rows = "id,d\nP1,1200.0000001\nP2,1300.123456\nP3,-1.9999999"
  expect report_on(formulas, rows) == """
    Checked 3 policies: 3 broken, 0 more with hidden trouble.

    1.  bad term in years  3 policies

    == 1. bad term in years
    On line 2 of the model, ceil(d) isn't a whole number from 0 to 1,200.

      P1 (line 2): years = 1201
        inputs: d = 1200.0000001
        BLAMED  years  ceil(d)  ceil(1200.0000001) = 1201

      P2 (line 3): years = 1301
        inputs: d = 1300.123456
        BLAMED  years  ceil(d)  ceil(1300.12) = 1301

      P3 (line 4): years = -1
        inputs: d = -1.9999999
        BLAMED  years  ceil(d)  ceil(-1.9999999) = -1
    """
}

test "a row is shown in full just when six digits would make its rounding wrong" {
  formulas = """
    input age, cap
    entry = min(age, cap)
    last = floor(entry)
    near = round(entry)
    """

  rows = "id,age,cap\nP1,,64.9999999\nP2,,64.4999999\nP3,,1234564.9"
  expect report_on(formulas, rows) == """
    Checked 3 policies: 0 broken, 3 more with hidden trouble.

    1.  bad input in age  3 policies

    == 1. bad input in age
    On line 1 of the model, age is blank, infinite or not a number in the table.

      P1 (line 2): last = 64, which looks innocent
        inputs: age = NaN
        BLAMED   age    age            NaN
        carrier  entry  min(age, cap)  min(NaN, 65) = 65  hides it
        carrier  last   floor(entry)   floor(64.9999999) = 64

      P1 (line 2): near = 65, which looks innocent
        inputs: age = NaN
        BLAMED   age    age            NaN
        carrier  entry  min(age, cap)  min(NaN, 65) = 65  hides it
        carrier  near   round(entry)   round(65) = 65

      P2 (line 3): last = 64, which looks innocent
        inputs: age = NaN
        BLAMED   age    age            NaN
        carrier  entry  min(age, cap)  min(NaN, 64.5) = 64.5  hides it
        carrier  last   floor(entry)   floor(64.5) = 64

      P2 (line 3): near = 64, which looks innocent
        inputs: age = NaN
        BLAMED   age    age            NaN
        carrier  entry  min(age, cap)  min(NaN, 64.5) = 64.5  hides it
        carrier  near   round(entry)   round(64.4999999) = 64

      P3 (line 4): last = 1234560, which looks innocent
        inputs: age = NaN
        BLAMED   age    age            NaN
        carrier  entry  min(age, cap)  min(NaN, 1234560) = 1234560  hides it
        carrier  last   floor(entry)   floor(1234560) = 1234560

      P3 (line 4): near = 1234570, which looks innocent
        inputs: age = NaN
        BLAMED   age    age            NaN
        carrier  entry  min(age, cap)  min(NaN, 1234560) = 1234560  hides it
        carrier  near   round(entry)   round(1234564.9) = 1234565
    """
}

test "the way to round a term that README.md suggests adds no year" {
  formulas = """
    input age, maturity_age
    years = ceil(round((maturity_age - age) * 100) / 100)
    check = sqrt(0 - abs(years - 20))
    """

  rows = "id,age,maturity_age\nP1,44.01,64.01\nP2,44.02,64.01\nP3,45,64.01"
  expect report_on(formulas, rows) == "Checked 3 policies, and found no trouble."
}
