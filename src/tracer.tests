import ./helpers { report_on }

const weights = """
  input size, n
  project t to n
  x[t] = if(t == 0, 1, size)
  weight[t] = if(t < 2, 1, x[t] / sum(x))
  """

test "a sum in a series isn't added up again for each period, though it loses a tiny term" {
  var tracer = Tracer(model.read(weights))
  expect tracer.trace([each(2.0, 1e-30, F64.nan()), 100.0]).run.entries.size < 20 * 100
}

test "an addition that goes wrong there is blamed in a period that used it" {
  expect report_on(weights, "id,size,n\nP1,1e308,4").ends_with("""
      P1 (line 2): weight[2] = 0, which looks innocent
        inputs: size = 1e+308, n = 4
        BLAMED  weight[2]  sum(x)                       1e+308 + 1e+308 = Infinity  overflow flag
        then    weight[2]  x[t] / sum(x)                1e+308 / Infinity = 0       hides it
        then    weight[2]  if(t < 2, 1, x[t] / sum(x))  0
    """)
}

test "so is one that loses a tiny term, if that breaks something" {
  formulas = "input n\nproject t to n\nx[t] = 1e-30 ^ t\nr[t] = if(t < 2, 1, 1 / ln(sum(x)))"
  expect report_on(formulas, "id,n\nP1,4").contains("BLAMED  r[2]  sum(x)")
}

test "one that a guess excuses has its period too" {
  formulas = "input a, n\nproject t to n\nx[t] = min(a, 1e308)\nr[t] = if(t < 2, 1, 1 + sum(x))"
  rows =
    report_on(formulas, "id,a,n\nP1,,4").lines().filter(line => line.ends_with("overflow flag"))
  expect rows.size == 1 and rows[0].starts_with("    carrier  r[2]  sum(x)")
}
