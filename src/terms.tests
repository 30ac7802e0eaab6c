import random
import ./arithmetic { Arithmetic }
import ./helpers { FaultyRoots, report_on }
import ./policies { Policy }
import ./report
import ./samples

test as_term {
  0.0                => 0
  -0.0               => 0
  1200.0             => 1200
  1201.0             => none
  -1.0               => none
  -0.5               => none
  5e-324             => none
  1199.9999999999998 => none
  1e300              => none
  F64.infinity()     => none
  F64.nan()          => none
}

test "each good term is itself" {
  for term in 0..=1200 { expect as_term(F64(term)) == term }
}

test "a bad term breaks its policy, whose other results are still traced" {
  formulas = """
    input years, premium
    months = 12 * years
    project t to months
    paid[t] = premium * t
    fee = 100 / premium
    """

  rows = "id,years,premium\nP1,0,5\nP2,100,5\nP3,2.3333333,5\nP4,101,0\nP5,-1,5\nP6,,5\nP7,inf,5"
  expect report_on(formulas, rows) == """
    Checked 7 policies: 5 broken, 0 more with hidden trouble.

    1.  bad term in months       3 policies
    2.  bad input in years       2 policies
    3.  division by zero in fee  1 policy

    == 1. bad term in months
    On line 2 of the model, 12 * years isn't a whole number from 0 to 1,200.

      P3 (line 4): months = 27.999999600000002
        inputs: years = 2.3333333
        BLAMED  months  12 * years  12 * 2.33333 = 27.999999600000002

      P4 (line 5): months = 1212
        inputs: years = 101
        BLAMED  months  12 * years  12 * 101 = 1212

      P5 (line 6): months = -12
        inputs: years = -1
        BLAMED  months  12 * years  12 * (-1) = -12

    == 2. bad input in years
    On line 1 of the model, years is blank, infinite or not a number in the table.

      P6 (line 7): months = NaN
        inputs: years = NaN
        BLAMED   years   years       NaN
        carrier  months  12 * years  12 * NaN = NaN

      P7 (line 8): months = Infinity
        inputs: years = Infinity
        BLAMED   years   years       Infinity
        carrier  months  12 * years  12 * Infinity = Infinity

    == 3. division by zero in fee
    On line 5 of the model, 100 / premium is infinite, because an operand is exactly zero.

      P4 (line 5): fee = Infinity
        inputs: premium = 0
        BLAMED  fee  100 / premium  100 / 0 = Infinity  divide-by-zero flag
    """
}

// The report on one policy, where the term is n.
fn report_on_term(formulas: Str, a: Str) -> Text {
  report_on("input a; project t to n; x[t] = t; {formulas}", "id,a\nP1,{a}")
}

// The first line of each of its trails.
fn endings(formulas: Str, a: Str) -> Text {
  report_on_term(formulas, a)
    .lines()
    .filter_map(line => line.strip_prefix("  P1 (line 2): "))
    .join("; ")
}

test "a term that's an input is blamed itself" {
  expect report_on("input n\nproject t to n\nx[t] = t", "id,n\nP1,2.0000001").ends_with("""
    On line 1 of the model, n isn't a whole number from 0 to 1,200.

      P1 (line 2): n = 2.0000001
        inputs: n = 2.0000001
        BLAMED  n  n  2.0000001
    """)
}

test "a bad term that's a guess is put down to the NaN's source" {
  expect report_on_term("n = min(a, 2.0000001)", "") == """
    Checked 1 policy: 1 broken, 0 more with hidden trouble.

    1.  bad input in a  1 policy

    == 1. bad input in a
    On line 1 of the model, a is blank, infinite or not a number in the table.

      P1 (line 2): n = 2.0000001
        inputs: a = NaN
        BLAMED   a  a                  NaN
        carrier  n  min(a, 2.0000001)  min(NaN, 2) = 2.0000001  hides it
    """
}

test "a bad term is shown in full on each trail that leads to it, and isn't called innocent" {
  formulas = """
    input years, cap
    term = min(years, cap)
    project t to term
    x[t] = t
    """

  rows = "id,years,cap\nP1,inf,20.0000001\nP2,inf,20"
  expect report_on(formulas, rows) == """
    Checked 2 policies: 1 broken, 1 more with hidden trouble.

    1.  bad input in years  2 policies
    2.  bad term in term    1 policy

    == 1. bad input in years
    On line 1 of the model, years is blank, infinite or not a number in the table.

      P1 (line 2): term = 20.0000001, though this trouble was hidden on the way
        inputs: years = Infinity
        BLAMED   years  years            Infinity
        carrier  term   min(years, cap)  min(Infinity, 20) = 20.0000001  hides it

      P2 (line 3): term = 20, which looks innocent
        inputs: years = Infinity
        BLAMED   years  years            Infinity
        carrier  term   min(years, cap)  min(Infinity, 20) = 20  hides it

    == 2. bad term in term
    On line 2 of the model, min(years, cap) isn't a whole number from 0 to 1,200.

      P1 (line 2): term = 20.0000001
        inputs: years = Infinity, cap = 20.0000001
        BLAMED  term  min(years, cap)  min(Infinity, 20) = 20.0000001  hides it
    """
}

test "a term that's a guess isn't projected, even if it's whole" {
  formulas = """
    input k, fee
    n = min(k, 5)
    project t to n
    x[t] = 1 / (3 - t)
    load = 1 / fee
    """

  rows = "id,k,fee\nP1,,0\nP2,2,1\nP3,4,1\nP4,inf,1\nP5,3,1"
  expect report_on(formulas, rows) == """
    Checked 5 policies: 4 broken, 0 more with hidden trouble.

    1.  division by zero in x     3 policies
    2.  bad input in k            2 policies
    3.  division by zero in load  1 policy

    == 1. division by zero in x
    On line 4 of the model, 1 / (3 - t) is infinite, because an operand is exactly zero.

      P3 (line 4): x[3] = Infinity
        broken at: t = 3
        inputs: k = 4
        BLAMED  x[3]  1 / (3 - t)  1 / 0 = Infinity  divide-by-zero flag

      P4 (line 5): x[3] = Infinity
        broken at: t = 3
        inputs: k = Infinity
        BLAMED  x[3]  1 / (3 - t)  1 / 0 = Infinity  divide-by-zero flag

      P5 (line 6): x[3] = Infinity
        broken at: t = 3
        inputs: k = 3
        BLAMED  x[3]  1 / (3 - t)  1 / 0 = Infinity  divide-by-zero flag

    == 2. bad input in k
    On line 1 of the model, k is blank, infinite or not a number in the table.

      P1 (line 2): n = 5
        inputs: k = NaN
        BLAMED   k  k          NaN
        carrier  n  min(k, 5)  min(NaN, 5) = 5  hides it

      P4 (line 5): n = 5, which looks innocent
        inputs: k = Infinity
        BLAMED   k  k          Infinity
        carrier  n  min(k, 5)  min(Infinity, 5) = 5  hides it

    == 3. division by zero in load
    On line 5 of the model, 1 / fee is infinite, because an operand is exactly zero.

      P1 (line 2): load = Infinity
        inputs: fee = 0
        BLAMED  load  1 / fee  1 / 0 = Infinity  divide-by-zero flag
    """
}

test endings {
  "n = min(a, 10)", ""                   => "n = 10"
  "n = min(a, 10)", "inf"                => "n = 10, which looks innocent"
  "n = if(a < 1, 10, 10)", ""            => "n = 10, which looks innocent"
  "n = min(a, 2.5)", "inf"               => "n = 2.5, though this trouble was hidden on the way; n = 2.5"
  "n = min(a, 2) + min(1 / 0, 0.5)", ""  => "n = 2.5; n = 2.5, though this trouble was hidden on the way"
  "n = min(a, 2.5); r = n", ""           => "n = 2.5; r = 2.5, which looks innocent"
  "n = ceil(a)", "-0.5"                  => ""
  "n = round(a)", "1200.4"               => ""
  "n = round(a)", "1200.5"               => "n = 1201"
  "n = ceil(min(a, 2.5))", ""            => "n = 3"
  "n = a; k = 1 / 0; r = k + x[0]", "-1" => "n = -1"
}

test "a bad term takes no blame from another cause, and gives none" {
  expect report_on_term("n = exp(a); r = 1 / n", "-720")
    .contains("1.  underflow in n  1 policy\n2.  bad term in n   1 policy\n\n")
  expect report_on_term("n = a; r = 1 / (1 + n)", "-1").contains("2.  division by zero in r")
}

test "a contradiction behind a bad term withholds the blame" with Arithmetic = FaultyRoots {} {
  text = report_on_term("n = sqrt(a) / 2", "49")
  expect text.contains("1 broken") and text.contains("DISPUTED") and not text.contains("BLAMED")
}

// The tally, the causes and their numbers of trails, where the blank leaves the term at `cap`.
fn verdicts(rules: [samples.Rule], term: Str, cap: Int) -> Text {
  written = model.read(samples.projection_text(rules).replace(", n\n", ", cap\nn = {term}\n"))
  policy = Policy { id: "P", line: 2, inputs: samples.input_values() + [F64(cap)] }
  found = report.investigate(written, [policy])
  "{found.tally} {found.groups.map(group => (group.origin, group.cases.size))}"
}

test "what's blamed doesn't depend on which number was guessed for the term" (seed: u64) {
  var rng = random.new(seed)
  rules = samples.random_rules(edit rng)
  for term in ["min(blank, cap)", "if(blank < 1, -1, cap)", "ceil(max(ln(-1), cap - 0.5))"] {
    too_long = verdicts(rules, term, 1300) catch _ { return }
    expect verdicts(rules, term, rng.below(7)) == too_long
  }
}
