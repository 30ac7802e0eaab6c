import random
import ./arithmetic { Arithmetic }
import ./helpers { FaultyRoots, model_of }
import ./model { Model }
import ./samples { Choices }
import ./tape

fn describe(written: Model, run: Tape, trail: Trail) -> Text {
  name = written.site(trail.start).name
  carriers = carriers_of(run, trail)
    .filter(step => written.steps[step].is_last)
    .map(step => written.site(step).name)
    .filter(carrier => carrier != name)
  hidden = if trail.is_hidden { "hidden " } else { "" }
  verdict = match trail.verdict {
    :blamed(cause) => cause.name
    :withheld(_) if trail.result is none => "unused contradiction"
    :withheld(_) => "contradiction"
  }

  "{hidden}{verdict} in {name}" + carriers.map(carrier => " > {carrier}").join("")
}

// Traces a model that has no inputs.
fn traced(formulas: Str) -> Text {
  written = model_of(formulas)
  run = tape.record(written, [])
  trace_all(run, written.results).map(trail => describe(written, run, trail)).join(", ")
}

test "blame goes to the step where the trouble began" {
  expect traced("r = 1 + 2") == ""
  expect traced("r = 1 / 0") == "division_by_zero in r"
  expect traced("a = exp(800); b = a - a; r = b + 1") == "overflow in a > b > r"
  expect traced("a = exp(-800); b = a * 0.5; r = 1 / b") == "underflow in a > b > r"
  expect traced("a = exp(-720); r = 1 / a") == "underflow in a > r"
  expect traced("a = exp(800); b = 1 / a; r = 1 / b") == "overflow in a > b > r"
}

test "a negative number that underflowed is blamed for the overflow that it leads to" {
  inverse = each("1 / a", "a ^ -1", "a ^ -2")
  expect traced("a = -exp(-720); r = {inverse}") == "underflow in a > r"
}

test "a zero is followed back through a value that was rounded to 1" {
  expect traced("p = exp(-50); q = 1 - p; r = 1 / (1 - q)") == "rounded_to_one in q > r"
  expect traced("p = exp(-800); q = 1 - p; r = 1 / (1 - q)") == "underflow in p > q > r"
  expect traced("a = 1 + 1e-20; v = a ^ -9; r = (1 - v) / ln(a)") == "rounded_to_one in a > v > r"
  expect traced("a = 1 + 0; v = a ^ -9; r = (1 - v) / ln(a)") == "invalid in r"
  expect traced("a = 1 + 1e-20; r = 5 / a") == ""
  expect traced("a = 1 + 1e-20; v = 2 - a; r = 5 / ln(v)") == "rounded_to_one in a > v > r"
  expect traced("a = 0 / 0; q = min(a, 1); r = 5 / (1 - q)") == "invalid in a > q > r"
}

test "a zero is followed back through a ratio of two numbers that underflowed to the same float" {
  expect traced("a = exp(-744); b = a * 0.9; q = 1 - b / a; r = 1 / q")
    == "underflow in a > b > q > r"
}

test "a zero that an `if` chose is followed back through a test that damage decided" {
  choice = each("max(s, 0)", "if(s > 0, s, 0)", "if(s <= 0, 0, s)", "if(0 == s, 0, 7)")
  expect traced("s = exp(-800); w = {choice}; r = 5 / w") == "underflow in s > w > r"
  expect traced("s = 0 / 0; w = if(s > 0, s, 0); r = 5 / w") == "invalid in s > w > r"
}

test "a 1 or an infinity that an `if` chose is followed back through a test that damage decided" {
  expect traced("s = exp(-800); q = if(s > 0, 0.5, 1); r = 5 / ln(q)") == "underflow in s > q > r"
  expect traced("q = 1 - 1e-20; w = if(q < 1, 7, 0); r = 5 / w") == "rounded_to_one in q > w > r"
  expect traced("s = exp(-800); b = 1 / 0; r = if(s > 0, 7, b)")
    == "underflow in s > r, division_by_zero in b > r"
}

test "the test in an `if` isn't followed if its damage made no difference" {
  choice = each("if(s > 1e-12, s, 0)", "if(s > 0, s * 0, 0)", "0 * if(s > 0, s, 0)")
  expect traced("s = exp(-800); w = {choice}; r = 5 / w") == "division_by_zero in r"
  expect traced("s = exp(-800); r = if(s > 0, 5 / s, 0)") == ""
}

test "a division is to blame if its zero is a true one" {
  expect traced("a = 3 - 3; b = 1 / a; r = b") == "division_by_zero in b > r"
  expect traced("a = exp(-800); b = 0 * a; r = 1 / b") == "division_by_zero in r"
  expect traced("a = 1 / 0; b = 0 * (1 / a); r = 1 / b")
    == "hidden division_by_zero in a > b > r, division_by_zero in r"
}

// In the second, the exponent should have been 0. README.md has that among its limits.
test "a power of a true zero counts as a true one, even if its exponent is a false 1" {
  exponent = each("1 + s", "0 ^ s")
  expect traced("s = exp(-800); w = 0 ^ ({exponent}); r = 1 / w") == "division_by_zero in r"
}

test "a power of -1 is in doubt if its exponent is" {
  expect traced("s = exp(-800); w = (-1) ^ if(s > 0, 1, 0); r = 1 / (1 - w)")
    == "underflow in s > w > r"
  expect traced("s = exp(-800); w = (-1) ^ if(s > 0, 0, 1); r = 1 / (1 + w)")
    == "underflow in s > w > r"
}

test "a false zero or a false 1 is followed through floor and ceil" {
  whole = each("floor", "ceil")
  expect traced("s = exp(-800); w = {whole}(s); r = 1 / w") == "underflow in s > w > r"
  expect traced("b = exp(800); w = {whole}(1 / b); r = 1 / w") == "overflow in b > w > r"
  expect traced("q = 1 - 1e-20; w = {whole}(q); r = 1 / (1 - w)") == "rounded_to_one in q > w > r"
}

test "a zero that rounding would have given anyway is a true one" {
  zero = each("round(exp(-800))", "1 - round(1 - 1e-20)", "floor(exp(-720))", "ceil(exp(-720)) - 1")
  expect traced("w = {zero}; r = 1 / w") == "division_by_zero in r"
}

test "an overflow is reported even if rounding gives a true zero after it" {
  expect traced("b = exp(800); r = round(1 / b)") == "hidden overflow in b > r"
}

// The zero should have been 7. README.md has that among its limits.
test "round takes a false value to be close to the truth" {
  expect traced("s = exp(-800); w = round(if(s > 0, 7, 0)); r = 1 / w") == "division_by_zero in r"
}

test "a guess that's rounded is still a guess" {
  (whole, stand_in) = (each("floor", "ceil", "round"), each("0", "1", "65"))
  expect traced("n = 0 / 0; g = {whole}(min(n, {stand_in})); r = 1 / ({stand_in} - g)")
    == "invalid in n > g > r"
}

test "a step that goes wrong on a guess leaves the blame to the NaN's source" {
  step = each(
    "1 / (65 - g)",
    "ln(65 - g)",
    "sqrt(-g)",
    "exp(g * 20)",
    "1 / exp(-g * 20)",
    "1 / ln(1 + 2 ^ -g)",
    "0 ^ -g",
    "0 / (65 - g)",
    "1 / 0 ^ g",
  )
  expect traced("n = 0 / 0; g = min(n, 65); r = {step}") == "invalid in n > g > r"
}

test "the source of the NaN behind a guess may be an earlier cause, and there may be several" {
  expect traced("a = exp(800); n = a - a; g = max(n, 2); r = sqrt(-g)")
    == "overflow in a > n > g > r"
  expect traced("m = 0 / 0; n = ln(-1); r = sqrt(-min(m, 2) - min(n, 2))")
    == "invalid in m > r, invalid in n > r"
}

test "a NaN's trail is hidden if that of the step which its guess excused would have been" {
  step = each("min(exp(g * 20), 5)", "min(exp(g * 20), 5) / 0", "g * exp(800)", "g / exp(-800)")
  expect traced("n = 0 / 0; g = min(n, 65); r = {step}").starts_with("hidden invalid in n > g > r")
}

test "other trouble that a guess passed through doesn't take an excused step's blame" {
  expect traced("n = 0 / 0; g = min(n, 65); b = g / 0; r = sqrt(-min(b, 5))")
    == "invalid in n > g > b > r, hidden division_by_zero in b > r"
}

test "a value isn't a guess if it's the same whatever the NaN should have been" {
  zero =
    each("g * 0", "0 / g", "g ^ 0 - 1", "1 ^ g - 1", "if(g < 60, 7, 7) - 7", "if(n < 60, 7, 7) - 7")
  expect traced("n = 0 / 0; g = min(n, 65); r = 1 / ({zero})")
    .ends_with("> r, division_by_zero in r")
}

test "a guess doesn't settle anything, even in a branch that isn't taken" {
  zero = "n = 0 / 0; z = 65 - min(n, 65)"
  expect traced("{zero}; r = 1 / (z * z)") == "invalid in n > z > r"
  expect traced("{zero}; r = z / z") == "invalid in n > z > r"
  expect traced("{zero}; m = ln(-1); r = 1 / if(m > 0, z, 0)") == "invalid in m > r"
  expect traced("{zero}; s = exp(-800); r = 1 / if(s > 0, z, 0)") == "underflow in s > r"
}

test "trouble that had no guess as an operand is still blamed, though a guess let it through" {
  zero = "n = 0 / 0; z = 65 - min(n, 65)"
  expect traced("{zero}; b = exp(800); r = if(z > 0, 1, b)")
    == "hidden invalid in n > z > r, overflow in b > r"
  expect traced("{zero}; s = exp(-800); r = 1 / (z + s)")
    == "hidden invalid in n > z > r, underflow in s > r"
}

test "an underflow that breaks nothing isn't reported, and nor are its harmless uses" {
  expect traced("a = exp(-800); r = 5 + a") == ""
  expect traced("a = exp(-800); b = a * 2; c = 5 + b; r = c / a") == "underflow in a > r"
  expect traced("a = exp(-800); b = sqrt(-1); r = a + b") == "invalid in b > r"
}

test "trouble that's covered up is still reported" {
  expect traced("a = exp(800); r = 1 / a") == "hidden overflow in a > r"
  expect traced("a = exp(800); b = 1 / a; r = b + 5") == "hidden overflow in a > b > r"
  expect traced("a = 0 / 0; r = max(a, 0)") == "hidden invalid in a > r"
  expect traced("a = 0 / 0; r = if(a > 0, 1, 2)") == "hidden invalid in a > r"
  expect traced("a = exp(-800); b = 1 / a; r = min(b, 9)") == "hidden underflow in a > b > r"
}

test "a branch that isn't taken does no harm" {
  expect traced("a = 0; b = 1 / a; r = if(a > 0, b, 0)") == ""
}

test "each origin gets one trail, with all of its carriers" {
  expect traced("a = exp(800); b = a + 1; c = a + 2; r = b / c") == "overflow in a > b > c > r"
  expect traced("a = exp(800); b = exp(-800); r = a * b") == "overflow in a > r, underflow in b > r"
  expect traced("a = exp(800); b = min(a, 1); r = b / 0")
    == "hidden overflow in a > b > r, division_by_zero in r"
}

test "a contradiction withholds all blame for its result" with Arithmetic = FaultyRoots {} {
  expect traced("a = sqrt(-49); r = a + 1") == "contradiction in a > r"
  expect traced("a = sqrt(49); b = exp(a * 200); r = b") == "contradiction in a > b > r"
  expect traced("a = sqrt(49); b = 1 / 0; r = a + b") == "contradiction in a > r"
}

test "a contradiction is reported even if nothing is broken" with Arithmetic = FaultyRoots {} {
  expect traced("a = sqrt(49); r = a + 1") == "contradiction in a > r"
  expect traced("a = sqrt(49); r = if(1 < 2, 0, a)") == "unused contradiction in a"
}

test "a result that no contradiction reaches keeps its verdict" with Arithmetic = FaultyRoots {} {
  expect traced("a = 1 / 0; r = a + sqrt(49); s = a + 1")
    == "contradiction in r, division_by_zero in a > s"
}

test "results that are traced together have the trails that they have one by one" (seed: u64) {
  var rng = random.new(seed)
  written = model.read(samples.tangled_model(edit rng))
  run = tape.record(written, samples.input_values())
  trails = trace_all(run, written.results)
  for target in written.results {
    together = trace_together(run, written.results, found => found.result != target)
    expect together.filter(found => found.result == target)
      == trails.filter(found => found.result == target)
    expect together.all(found => trails.has(found))
  }
}

// Products and quotients of powers of two have exact answers that are easy to work out with no
// floats at all, so they give an independent view of where trouble really begins.
type Exact = zero | two_to(Int) | undefined
data Move { is_division: Bool, left: u8, right: u8 }
type Moves = List<Move> where 1 <= it.size <= 12

fn exact_answer(move: Move, left: Exact, right: Exact) -> Exact {
  match (left, right) {
    (_, :zero) => if move.is_division { :undefined } else { :zero }
    // This stays zero however an undefined operand is mended.
    (:zero, _) => :zero
    (:undefined, _) | (_, :undefined) => :undefined
    (:two_to(a), :two_to(b)) => :two_to(if move.is_division { a - b } else { a + b })
  }
}

test "blame agrees with exact arithmetic" (moves: Moves) {
  var text = "f0 = 2 ^ 600\nf1 = 2 ^ -600\nf2 = 0\nf3 = 8\n"
  var exact: List<Exact> = [:two_to(600), :two_to(-600), :zero, :two_to(3)]
  var operands: List<List<Int>> = [[], [], [], []]
  for move in moves {
    (left, right) = (Int(move.left) % exact.size, Int(move.right) % exact.size)
    symbol = if move.is_division { "/" } else { "*" }
    text.add("f{exact.size} = f{left} {symbol} f{right}\n")
    exact.push(exact_answer(move, exact[left], exact[right]))
    operands.push([left, right])
  }

  written = model.read(text)
  for found in trace_all(tape.record(written, []), written.results) {
    formula = written.site(found.start).name[1..].to_int() else panic("a name is f and a number")
    (answer, divisor) = (exact[formula], exact[operands[formula][1]])
    match found.verdict {
      :blamed(:overflow) => expect answer is :two_to(n) and n > 1023
      :blamed(:underflow) => expect answer is :two_to(n) and n < -1074
      :blamed(:division_by_zero | :invalid) => expect divisor == :zero
      else => panic("nothing else can go wrong here")
    }
  }
}

fn slowly_used(entries: [Entry], step: Size) -> Set<Size> {
  var used = Set.of([step])
  for operand in entries[step].operands { used.add_all(slowly_used(entries, operand)) }
  used
}

test "in any model, every broken step behind a result is on one of its trails" (choices: Choices) {
  written = model.read(samples.chosen_model(choices))
  run = tape.record(written, [F64.nan()])
  for target in written.results {
    trails = trace_all(run, [target])
    expect trails.any(found => not found.is_hidden) == not run.entries[target].value.is_finite()

    used = slowly_used(run.entries, target)
    for step in used {
      expect run.entries[step].value.is_finite()
        or trails.any(found => found.start == step or carriers_of(run, found).has(step))
    }

    for found in trails {
      carriers = carriers_of(run, found)
      path = [found.start] + carriers
      expect found.verdict is :blamed(_) and path.last() == target
      expect path.all(step => used.has(step))
      expect run.entries[found.start].operands.all(step => run.entries[step].value.is_finite())
      expect carriers.all(step => run.entries[step].operands.any(from => path.has(from)))
    }
  }
}

test "a trail has no gap, whether the trouble is a false zero, in plain sight or hidden" (
  seed: u64,
) {
  var rng = random.new(seed)
  written = model.read(samples.model_text(samples.random_lines(edit rng, 14)))
  run = tape.record(written, samples.input_values())
  for found in trace_all(run, written.results) {
    target = found.result else panic("only a contradiction can lack a result")
    carriers = carriers_of(run, found)
    path = [found.start] + carriers
    is_used = used_by(run, target)

    // Each step hands the trouble to a later one, until it reaches the result.
    for step in path {
      expect step == target or carriers.any(user => run.entries[user].operands.has(step))
    }

    var is_after_break = List<Bool>()
    for step, entry in run.entries {
      is_handed_on = entry.operands.any(operand => is_after_break[operand])
      if is_handed_on and is_used[step] { expect carriers.has(step) }

      // Until something has broken, only a damaged value is a carrier.
      if carriers.has(step) and not is_handed_on { expect entry.health is :carried(_) }
      is_after_break.push(is_handed_on or (path.has(step) and not entry.value.is_finite()))
    }
  }
}
