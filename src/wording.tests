import random
import ./arithmetic { Arithmetic }
import ./helpers { FaultyRoots, report_on }
import ./model
import ./samples
import ./tape

// Describes the first trail of a model whose inputs are a and b.
fn described(formulas: Str, a: F64, b: F64 = 2.0) -> Text {
  written = model.read("input a, b\n{formulas}")
  policy = Policy { id: "P1", line: 2, inputs: [a, b] }
  run = tape.record(written, policy.inputs)
  describe(written, policy, run, trail.trace_all(run, written.results)[0]).trim_end()
}

test "a trail shows the inputs behind the blamed step, and then each carrier" {
  expect described("p = exp(-a)\nq = p * b\nr = 1 / q + b", 800.0) == """
      P1 (line 2): r = Infinity
        inputs: a = 800
        BLAMED   p  exp(-a)    exp(-800) = 0            underflow flag
        carrier  q  p * b      0 * 2 = 0
        carrier  r  1 / q      1 / 0 = Infinity         divide-by-zero flag
        carrier  r  1 / q + b  Infinity + 2 = Infinity
    """
}

test "a trail shows where trouble is hidden, even inside the blamed formula" {
  expect described("r = 5 + 1 / b ^ a", 2000.0) == """
      P1 (line 2): r = 5, which looks innocent
        inputs: a = 2000, b = 2
        BLAMED  r  b ^ a          2 ^ 2000 = Infinity  overflow flag
        then    r  1 / b ^ a      1 / Infinity = 0     hides it
        then    r  5 + 1 / b ^ a  5 + 0 = 5
    """
}

test "a trail shows a test that a false zero decided" {
  expect described("s = exp(-a)\nw = if(s > 0, s, 0)\nr = 5 / w", 800.0) == """
      P1 (line 2): r = Infinity
        inputs: a = 800
        BLAMED   s  exp(-a)          exp(-800) = 0     underflow flag
        carrier  w  s > 0            (0 > 0) = 0
        carrier  w  if(s > 0, s, 0)  0
        carrier  r  5 / w            5 / 0 = Infinity  divide-by-zero flag
    """
}

test "a step that a guess excused has a row with its flag, unless it broke nothing" {
  expect described("r = 1 / exp(-min(a, 900)) + exp(-max(a, 800))", F64.nan()) == """
      P1 (line 2): r = Infinity
        inputs: a = NaN
        BLAMED   a  a                                          NaN
        carrier  r  min(a, 900)                                min(NaN, 900) = 900      hides it
        carrier  r  exp(-min(a, 900))                          exp(-900) = 0            underflow flag
        carrier  r  1 / exp(-min(a, 900))                      1 / 0 = Infinity         divide-by-zero flag
        carrier  r  max(a, 800)                                max(NaN, 800) = 800      hides it
        carrier  r  1 / exp(-min(a, 900)) + exp(-max(a, 800))  Infinity + 0 = Infinity
    """
}

// Formulas that hand the value of {name}0 along, unchanged, to {name}{count}.
fn chain(name: Str, count: Size) -> Text {
  List.filled_by(count, at => "{name}{at + 1} = {name}{at}\n").join("")
}

test "a trail through hundreds of months is short, and shows where it breaks and is hidden" {
  formulas = "p0 = exp(-a)\nq0 = 1 / p200\nr0 = min(q200, b)\n"
    + chain("p", 200)
    + chain("q", 200)
    + chain("r", 80)
  expect described(formulas, 800.0) == """
      P1 (line 2): r80 = 2, which looks innocent
        inputs: a = 800
        BLAMED   p0   exp(-a)         exp(-800) = 0         underflow flag
        carrier  p1   p0              0
        carrier  p2   p1              0
        carrier  p3   p2              0
        ...           197 more steps
        carrier  q0   1 / p200        1 / 0 = Infinity      divide-by-zero flag
        ...           200 more steps
        carrier  r0   min(q200, b)    min(Infinity, 2) = 2  hides it
        ...           77 more steps
        carrier  r78  r77             2
        carrier  r79  r78             2
        carrier  r80  r79             2
    """
}

test "a trail through 40 periods is cut down to its ends" {
  formulas = """
    input force, term
    project t to term
    alive[0] = exp(-force)
    alive[t] = alive[t - 1] * 0.5
    last = 10 / alive[term]
    """

  rows = "id,force,term\nP1,800,40\nP2,1,40"
  expect report_on(formulas, rows) == """
    Checked 2 policies: 1 broken, 0 more with hidden trouble.

    1.  underflow in alive  1 policy

    == 1. underflow in alive
    On line 3 of the model, exp(-force) is too small for a 64-bit float.

      P1 (line 2): last = Infinity
        inputs: force = 800, term = 40
        BLAMED   alive[0]   exp(-force)         exp(-800) = 0      underflow flag
        carrier  alive[1]   alive[t - 1] * 0.5  0 * 0.5 = 0
        carrier  alive[2]   alive[t - 1] * 0.5  0 * 0.5 = 0
        carrier  alive[3]   alive[t - 1] * 0.5  0 * 0.5 = 0
        ...                 35 more steps
        carrier  alive[39]  alive[t - 1] * 0.5  0 * 0.5 = 0
        carrier  alive[40]  alive[t - 1] * 0.5  0 * 0.5 = 0
        carrier  last       10 / alive[term]    10 / 0 = Infinity  divide-by-zero flag
    """
}

test "a trail can begin in the table" {
  expect described("r = if(a > -1, 1, b)", F64.nan()) == """
      P1 (line 2): r = 2, which looks innocent
        inputs: a = NaN
        BLAMED   a  a                 NaN
        carrier  r  a > -1            (NaN > -1) = 0  hides it
        carrier  r  if(a > -1, 1, b)  2
    """
}

test "a withheld trail has no blame and no carriers" with Arithmetic = FaultyRoots {} {
  expect described("p = sqrt(a)\nr = p + 1", 49.0) == """
      P1 (line 2): r = 8
        inputs: a = 49
        DISPUTED  p  sqrt(a)  sqrt(49) = 7  overflow flag
        used by   r  p + 1    7 + 1 = 8
    """
}

test "hidden trouble isn't called innocent if the result is broken anyway" {
  expect described("r = min(exp(a), 1) / 0", 800.0)
    .contains("r = Infinity, though this trouble was hidden on the way")
}

test "hidden trouble isn't cleared of a break that it may have caused" {
  formulas = "r = 100 / (65 - min(a, 65))"
  expect not described(formulas, each(F64.nan(), F64.infinity())).contains("for another reason")
}

test "a policy's id can't send the terminal commands" {
  expect policy_label(Policy { id: "\u{1b}[2J", line: 2, inputs: [] }) == "\u{fffd}[2J (line 2)"
}

expect shortened("a".repeat(30) + "b".repeat(30)) == "a".repeat(20) + "..." + "b".repeat(20)

test "a row shows in full the exponent of a negative base, and a base that would look like -1" {
  formulas = """
    input base, years
    growth = base ^ years
    """

  rows = "id,base,years\nP1,-1.23456789,3.0000001\nP2,-0.9999999999,0.5\nP3,-2,3"
  expect report_on(formulas, rows) == """
    Checked 3 policies: 2 broken, 0 more with hidden trouble.

    1.  invalid operation in growth  2 policies

    == 1. invalid operation in growth
    On line 2 of the model, base ^ years has no answer for these operands.

      P1 (line 2): growth = NaN
        inputs: base = -1.23456789, years = 3.0000001
        BLAMED  growth  base ^ years  (-1.23457) ^ 3.0000001 = NaN  invalid flag

      P2 (line 3): growth = NaN
        inputs: base = -0.9999999999, years = 0.5
        BLAMED  growth  base ^ years  (-0.9999999999) ^ 0.5 = NaN  invalid flag
    """
}

test "a contradiction that no result uses is still shown" with Arithmetic = FaultyRoots {} {
  expect described("r = if(a > 0, b, sqrt(49))", 1.0) == """
      P1 (line 2): no result depends on this step
        inputs: none
        DISPUTED  r  sqrt(49)  sqrt(49) = 7  overflow flag
    """
}

test "a trail blames one formula, and names every other that it went through as a carrier" (
  seed: u64,
) {
  var rng = random.new(seed)
  written = model.read(samples.model_text(samples.random_lines(edit rng, 12)))
  policy = Policy { id: "P1", line: 2, inputs: samples.input_values() }
  run = tape.record(written, policy.inputs)
  for found in trail.trace_all(run, written.results) {
    blamed = written.site(found.start).name
    carriers = trail.carriers_of(run, found)
      .map(step => written.site(step).name)
      .filter(name => name != blamed)
    var expected = ["BLAMED {blamed}"] + carriers.map(name => "carrier {name}")
    var shown = describe(written, policy, run, found)
      .lines()[2..]
      .map(line => line.words().list()[..2].join(" "))
      .filter(row => row != "then {blamed}")
    expected.dedup()
    shown.dedup()
    expect shown == expected
  }
}

test "any trail is short, counts what it leaves out, and shows its first break and its end" (
  seed: u64,
) {
  var rng = random.new(seed), formulas = "f0 = exp(-a)\n"
  (first_break, last) = (1 + rng.below(40), 41 + rng.below(40))
  for at in 1..=last {
    // After the first break, the trouble keeps going in and out of hiding.
    symbol = if at == first_break or (at > first_break and rng.below(2) == 0) { "/" } else { "*" }
    formulas.add("f{at} = b {symbol} f{at - 1}\n")
  }

  rows =
    described(formulas, 800.0).lines()[2..].map(line => line.words().list().map(word => "{word}"))
  expect rows.size <= 30

  // The rows and the counts between them account for each formula, in order.
  var next = 0
  for words in rows {
    if words[0] == "..." {
      skipped = words[1].to_int() else panic("a gap begins with its count")
      expect not (next <= first_break < next + skipped) and 0 < next and next + skipped <= last
      next += skipped
    } else {
      expect words[1] == "f{next}"
      next += 1
    }
  }

  expect next == last + 1
}

test "a trail's heading says no more of the result than its rows show" (seed: u64) {
  var rng = random.new(seed)
  written = model.read(samples.model_text(samples.random_lines(edit rng, 12)))
  policy = Policy { id: "P1", line: 2, inputs: samples.input_values() }
  run = tape.record(written, policy.inputs)
  for found in trail.trace_all(run, written.results) {
    text = describe(written, policy, run, found)
    (ending, remark) = text.lines()[0].cut(',')
    is_broken = ending.ends_with("Infinity") or ending.ends_with("NaN")
    if remark is some(words) {
      expect text.contains("hides it")
        and words.contains(if is_broken { "hidden" } else { "innocent" })
    } else {
      expect is_broken
    }
  }
}

// The trail from a projection's first cause to its result's last period. The term is n.
fn described_in_projection(formulas: Str, a: F64, term: Size) -> Text {
  written = model.read("input a, b\nn = b\nproject k to n\n{formulas}").written_out(term)
  policy = Policy { id: "P1", line: 2, inputs: [a, F64(term)] }
  run = tape.record(written, policy.inputs)
  describe(written, policy, run, trail.trace_all(run, written.results.last_items(1))[0]).trim_end()
}

test "a trail names values by period, and only the blamed period's steps say then" {
  expect described_in_projection("x[0] = 1\nx[k] = x[k - 1] + exp(a * k)", 400.0, 3) == """
      P1 (line 2): x[3] = Infinity
        broken at: k = 2-3
        inputs: a = 400, b = 3
        BLAMED   x[2]  exp(a * k)             exp(800) = Infinity                 overflow flag
        then     x[2]  x[k - 1] + exp(a * k)  5.22147e+173 + Infinity = Infinity
        carrier  x[3]  x[k - 1] + exp(a * k)  Infinity + Infinity = Infinity
    """
}

test "every broken period is listed, whatever broke it" {
  formula = "x[k] = ln(k) + 1 / (k - 3) / (k - 4) + sqrt(6 - k)"
  expect described_in_projection(formula, 0.0, 9).contains("\n    broken at: k = 0, 3-4, 7-9\n")
  expect not described_in_projection("x[k] = 1 / exp(a)", 800.0, 2).contains("broken at")
  expect not described_in_projection("x[k] = exp(a)\nr = x[n]", 800.0, 2).contains("broken at")
}

test "a trail that begins outside a series doesn't list the term's inputs" {
  expect described_in_projection("e = exp(a)\nx[k] = e", 800.0, 2).contains("inputs: a = 800\n")
  expect described_in_projection("x[k] = a\nr = sum(x)", 1e308, 2).contains("inputs: a = 1e+308\n")
}
