import ./helpers { report_on }

const weights = """
  input size, n
  project t to n
  x[t] = if(t == 0, 1, size)
  weight[t] = if(t < 2, 1, x[t] / sum(x))
  """

test "a sum in a series isn't added up again for each period, though it loses a tiny addend" {
  var tracer = Tracer(model.read(weights))
  expect tracer.trace([each(2.0, 1e-30, F64.nan()), 100.0]).run.entries.size < 20 * 100
}

test "an addition that overflows in a shared sum is blamed in a period that used it" {
  expect report_on(weights, "id,size,n\nP1,1e308,4").ends_with("""
      P1 (line 2): weight[2] = 0, which looks innocent
        inputs: size = 1e+308, n = 4
        BLAMED  weight[2]  sum(x)                       1e+308 + 1e+308 = Infinity  overflow flag
        then    weight[2]  x[t] / sum(x)                1e+308 / Infinity = 0       hides it
        then    weight[2]  if(t < 2, 1, x[t] / sum(x))  0
    """)
}

test "a sum that overflows for one policy leaves the next policies sound" {
  formulas = """
    input size, term
    project t to term
    paid[t] = size
    weight[t] = paid[t] / sum(paid)
    """

  rows = "id,size,term\nP1,1e308,3\nP2,5,3\nP3,1e308,0"
  expect report_on(formulas, rows) == """
    Checked 3 policies: 0 broken, 1 more with hidden trouble.

    1.  overflow in weight  1 policy

    == 1. overflow in weight
    On line 4 of the model, sum(paid) is too large for a 64-bit float.

      P1 (line 2): weight[0] = 0, which looks innocent
        inputs: size = 1e+308, term = 3
        BLAMED  weight[0]  sum(paid)            1e+308 + 1e+308 = Infinity  overflow flag
        then    weight[0]  paid[t] / sum(paid)  1e+308 / Infinity = 0       hides it
    """
}

test "a shared sum that loses a tiny addend is blamed in a period that it breaks" {
  formulas = "input n\nproject t to n\nx[t] = 1e-30 ^ t\nr[t] = if(t < 2, 1, 1 / ln(sum(x)))"
  expect report_on(formulas, "id,n\nP1,4").contains("BLAMED  r[2]  sum(x)")
}

test "an addition that a guess excuses in a shared sum is shown with its period" {
  formulas = "input a, n\nproject t to n\nx[t] = min(a, 1e308)\nr[t] = if(t < 2, 1, 1 + sum(x))"
  rows =
    report_on(formulas, "id,a,n\nP1,,4").lines().filter(line => line.ends_with("overflow flag"))
  expect rows.size == 1 and rows[0].starts_with("    carrier  r[2]  sum(x)")
}

test "a guarded division is no trouble, even beside a result that's broken" {
  formulas = """
    input premium, months
    due1 = if(months > 1, premium / (months - 1), 0)
    due2 = if(months > 2, premium / (months - 2), 0)
    fee1 = due1 * 0.02
    fee2 = due2 * 0.02
    load = 100 / premium
    """

  rows = "id,premium,months\nP1,1000,1\nP2,0,2\nP3,1000,3"
  expect report_on(formulas, rows) == """
    Checked 3 policies: 1 broken, 0 more with hidden trouble.

    1.  division by zero in load  1 policy

    == 1. division by zero in load
    On line 6 of the model, 100 / premium is infinite, because an operand is exactly zero.

      P2 (line 3): load = Infinity
        inputs: premium = 0
        BLAMED  load  100 / premium  100 / 0 = Infinity  divide-by-zero flag
    """
}
