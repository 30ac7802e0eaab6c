import ./arithmetic { Arithmetic }
import ./helpers { FaultyRoots, model_of, report_on }
import ./samples

test "policies share a cause whatever their terms, and whichever period it comes in" {
  expect report_on(samples.shares, samples.shares_rows) == """
    Checked 4 policies: 2 broken, 0 more with hidden trouble.

    1.  division by zero in share  2 policies

    == 1. division by zero in share
    On line 6 of the model, fund / alive[t] is infinite, because an operand is exactly zero.

      P1 (line 2): share[3] = Infinity
        broken at: t = 3-5
        inputs: age = 98, term = 5, fund = 10
        BLAMED  share[3]  fund / alive[t]  10 / 0 = Infinity  divide-by-zero flag

      P3 (line 4): share[2] = Infinity
        broken at: t = 2
        inputs: age = 99, term = 2, fund = 20
        BLAMED  share[2]  fund / alive[t]  20 / 0 = Infinity  divide-by-zero flag
    """
}

test "a cause that recurs is blamed in its earliest period" {
  formulas = """
    input force, term, fund
    last = fund / alive[term]
    alive[t] = alive[t - 1] * exp(-force)
    alive[0] = 1
    project t to term
    """

  rows = "id,force,term,fund\nP1,400,4,10\nP2,800,2,10\nP3,300,3,10\nP4,300,2,10"
  expect report_on(formulas, rows) == """
    Checked 4 policies: 3 broken, 0 more with hidden trouble.

    1.  underflow in alive  2 policies
    2.  underflow in alive  1 policy

    == 1. underflow in alive
    On line 3 of the model, alive[t - 1] * exp(-force) is too small for a 64-bit float.

      P1 (line 2): last = Infinity
        inputs: force = 400, term = 4
        BLAMED   alive[2]  alive[t - 1] * exp(-force)  1.91517e-174 * 1.91517e-174 = 0  underflow flag
        carrier  alive[3]  alive[t - 1] * exp(-force)  0 * 1.91517e-174 = 0
        carrier  alive[4]  alive[t - 1] * exp(-force)  0 * 1.91517e-174 = 0
        carrier  last      fund / alive[term]          10 / 0 = Infinity                divide-by-zero flag

      P3 (line 4): last = Infinity
        inputs: force = 300, term = 3
        BLAMED   alive[3]  alive[t - 1] * exp(-force)  2.6504e-261 * 5.1482e-131 = 0  underflow flag
        carrier  last      fund / alive[term]          10 / 0 = Infinity              divide-by-zero flag

    == 2. underflow in alive
    On line 3 of the model, exp(-force) is too small for a 64-bit float.

      P2 (line 3): last = Infinity
        inputs: force = 800, term = 2
        BLAMED   alive[1]  exp(-force)                 exp(-800) = 0      underflow flag
        then     alive[1]  alive[t - 1] * exp(-force)  1 * 0 = 0
        carrier  alive[2]  alive[t - 1] * exp(-force)  0 * 0 = 0
        carrier  last      fund / alive[term]          10 / 0 = Infinity  divide-by-zero flag
    """
}

test "a reserve that runs backward is shown in the period where it broke" {
  formulas = """
    input age, benefit
    years = 101 - age
    project k to years
    q[k] = min(1, (age + k) / 99)
    reserve[years] = benefit
    reserve[k] = reserve[k + 1] / (1 - q[k])
    """

  rows = "id,age,benefit\nP1,96,500\nP2,101,500\nP3,100,700"
  expect report_on(formulas, rows) == """
    Checked 3 policies: 2 broken, 0 more with hidden trouble.

    1.  division by zero in reserve  2 policies

    == 1. division by zero in reserve
    On line 6 of the model, reserve[k + 1] / (1 - q[k]) is infinite, because an operand is exactly zero.

      P1 (line 2): reserve[4] = Infinity
        broken at: k = 0-4
        inputs: age = 96, benefit = 500
        BLAMED  reserve[4]  reserve[k + 1] / (1 - q[k])  500 / 0 = Infinity  divide-by-zero flag

      P3 (line 4): reserve[0] = Infinity
        broken at: k = 0
        inputs: age = 100, benefit = 700
        BLAMED  reserve[0]  reserve[k + 1] / (1 - q[k])  700 / 0 = Infinity  divide-by-zero flag
    """
}

test "hidden trouble in one period is followed through a sum" {
  formulas = """
    input fee, term
    project t to term
    lapse[t] = 0.2 / (1 + exp(fee * t))
    total = sum(lapse)
    """

  rows = "id,fee,term\nP1,400,3\nP2,400,1"
  expect report_on(formulas, rows) == """
    Checked 2 policies: 0 broken, 1 more with hidden trouble.

    1.  overflow in lapse  1 policy

    == 1. overflow in lapse
    On line 3 of the model, exp(fee * t) is too large for a 64-bit float.

      P1 (line 2): total = 0.1, which looks innocent
        inputs: fee = 400, term = 3
        BLAMED   lapse[2]  exp(fee * t)              exp(800) = Infinity  overflow flag
        then     lapse[2]  0.2 / (1 + exp(fee * t))  0.2 / Infinity = 0   hides it
        carrier  total     sum(lapse)                0.1 + 0 = 0.1
    """
}

// The periods of each trail's cause and result, for a term of 6.
fn chosen(formulas: Str) -> Text {
  written = model_of("n = 6; project t to n; {formulas}").written_out(6)
  choose(written, tape.record(written, []))
    .map(found => "{written.label(found.start)} > {written.label(found.target())}")
    .join(", ")
}

test "a trail that isn't hidden is best, then the nearest, the earliest cause and the earliest result" {
  expect chosen("c[t] = 1 / ((t - 1) * (t - 4)); r[t] = c[t]") == "c[1] > r[1]"
  expect chosen("c[t] = exp(800); r[t] = if(t < 4, 1 / c[t], c[0])") == "c[0] > r[4]"
  expect chosen("c[t] = exp(800); r[t] = if(t < 4, 1, c[0] + c[n])") == "c[0] > c[0], c[6] > r[6]"
  expect chosen("c[t] = exp(800); r[t] = if(t == 2, c[0], if(t == 1, c[n], if(t == 4, c[n], 1)))")
    == "c[0] > c[0], c[0] > r[2]"
  expect chosen("c[t] = 1 / (t - 3); r[t] = if(abs(t - 3) == 2, sum(c), 1)") == "c[3] > r[1]"
}

test "no periods lie between a cause and a result unless both are in series" {
  expect chosen("c[t] = exp(t * 300); r = c[n] + sum(c)") == "c[3] > r"
  expect chosen("c[n] = 1; c[t] = c[t + 1] + exp(800); r = c[0]") == "c[0] > c[0], c[0] > r"
  expect chosen("c = exp(800); r[n] = 1; r[t] = r[t + 1] * c") == "c > r[0]"
}

test "a step that goes wrong in two ways is two causes" {
  expect chosen("r[t] = (t - 2) / ((t - 2) * (t - 5))") == "r[2] > r[2], r[5] > r[5]"
}

test "the additions of one sum are one cause" {
  formulas = "input big, n\nproject t to n\nx[t] = if(t < n - 1, 1, big)\nr = sum(x)"
  expect report_on(formulas, "id,big,n\nP1,1e308,1\nP2,1e308,9")
    .contains("\n\n1.  overflow in r  2 policies\n\n")
}

test "a contradiction withholds the blame for just the periods that used it"
    with Arithmetic = FaultyRoots {} {
  expect chosen("c[t] = sqrt(46 + t); e = 1 / 0; r[t] = if(t < 2, c[t], c[t] + e)")
    == "e > r[2], c[3] > r[3]"
  expect chosen("c = sqrt(49); e = 1 / 0; r[t] = if(t < 2, c + e, e)")
    == "c > r[0], c > r[1], e > r[2]"
}
