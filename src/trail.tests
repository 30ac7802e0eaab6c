import ./arithmetic { Arithmetic }
import ./helpers { FaultyRoots }
import ./model { Model }
import ./tape

fn describe(written: Model, trail: Trail) -> Text {
  name = written.steps[trail.start].name
  carriers = trail.carriers
    .filter(step => written.steps[step].is_last)
    .map(step => written.steps[step].name)
    .filter(carrier => carrier != name)
  hidden = if trail.is_hidden { "hidden " } else { "" }
  verdict = match trail.verdict {
    :blamed(cause) => cause.name
    :withheld(_) if trail.result is none => "unused contradiction"
    :withheld(_) => "contradiction"
  }

  "{hidden}{verdict} in {name}" + carriers.map(carrier => " > {carrier}").join("")
}

// Traces a model that has no inputs, and whose formulas are separated by semicolons.
fn traced(formulas: Str) -> Text {
  written = model.read(formulas.replace(";", "\n"))
  trails = trace_all(tape.record(written, []), written.results)
  trails.map(trail => describe(written, trail)).join(", ")
}

test "blame goes to the step where the trouble began" {
  expect traced("r = 1 + 2") == ""
  expect traced("r = 1 / 0") == "division_by_zero in r"
  expect traced("a = exp(800); b = a - a; r = b + 1") == "overflow in a > b > r"
  expect traced("a = exp(-800); b = a * 0.5; r = 1 / b") == "underflow in a > b > r"
  expect traced("a = exp(-720); r = 1 / a") == "underflow in a > r"
  expect traced("a = exp(800); b = 1 / a; r = 1 / b") == "overflow in a > b > r"
}

test "a zero is followed back through a value that was rounded to 1" {
  expect traced("p = exp(-50); q = 1 - p; r = 1 / (1 - q)") == "rounded_to_one in q > r"
  expect traced("p = exp(-800); q = 1 - p; r = 1 / (1 - q)") == "underflow in p > q > r"
  expect traced("a = 1 + 1e-20; v = a ^ -9; r = (1 - v) / ln(a)") == "rounded_to_one in a > v > r"
  expect traced("a = 1 + 0; v = a ^ -9; r = (1 - v) / ln(a)") == "invalid in r"
  expect traced("a = 1 + 1e-20; r = 5 / a") == ""
}

test "a division is to blame if its zero is a true one" {
  expect traced("a = 3 - 3; b = 1 / a; r = b") == "division_by_zero in b > r"
  expect traced("a = exp(-800); b = 0 * a; r = 1 / b") == "division_by_zero in r"
}

test "an underflow that breaks nothing isn't reported, and nor are its harmless uses" {
  expect traced("a = exp(-800); r = 5 + a") == ""
  expect traced("a = exp(-800); b = a * 2; c = 5 + b; r = c / a") == "underflow in a > r"
  expect traced("a = exp(-800); b = sqrt(-1); r = a + b") == "invalid in b > r"
}

test "trouble that's covered up is still reported" {
  expect traced("a = exp(800); r = 1 / a") == "hidden overflow in a > r"
  expect traced("a = exp(800); b = 1 / a; r = b + 5") == "hidden overflow in a > b > r"
  expect traced("a = 0 / 0; r = max(a, 0)") == "hidden invalid in a > r"
  expect traced("a = 0 / 0; r = if(a > 0, 1, 2)") == "hidden invalid in a > r"
  expect traced("a = exp(-800); b = 1 / a; r = min(b, 9)") == "hidden underflow in a > b > r"
}

test "a branch that isn't taken does no harm" {
  expect traced("a = 0; b = 1 / a; r = if(a > 0, b, 0)") == ""
}

test "each origin gets one trail, with all of its carriers" {
  expect traced("a = exp(800); b = a + 1; c = a + 2; r = b / c") == "overflow in a > b > c > r"
  expect traced("a = exp(800); b = exp(-800); r = a * b") == "overflow in a > r, underflow in b > r"
  expect traced("a = exp(800); b = min(a, 1); r = b / 0")
    == "hidden overflow in a > b > r, division_by_zero in r"
}

test "a contradiction withholds all blame for its result" with Arithmetic = FaultyRoots {} {
  expect traced("a = sqrt(-49); r = a + 1") == "contradiction in a > r"
  expect traced("a = sqrt(49); b = exp(a * 200); r = b") == "contradiction in a > b > r"
  expect traced("a = sqrt(49); b = 1 / 0; r = a + b") == "contradiction in a > r"
}

test "a contradiction is reported even if nothing is broken" with Arithmetic = FaultyRoots {} {
  expect traced("a = sqrt(49); r = a + 1") == "contradiction in a > r"
  expect traced("a = sqrt(49); r = if(1 < 2, 0, a)") == "unused contradiction in a"
}

test "a result that no contradiction reaches keeps its verdict" with Arithmetic = FaultyRoots {} {
  expect traced("a = 1 / 0; r = a + sqrt(49); s = a + 1")
    == "contradiction in r, division_by_zero in a > s"
}
