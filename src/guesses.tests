import random
import ./helpers { report_on }
import ./model
import ./samples { Input }
import ./tape { Entry, Tape }
import ./trail

test "a blank age that was capped isn't put among those who really are 65" {
  formulas = """
    input age, fund
    entry = min(age, 65)
    years = 65 - entry
    premium = fund / years
    """

  expect report_on(formulas, "id,age,fund\nP1,40,1000\nP2,,1000\nP3,70,1000\nP4,65,500") == """
    Checked 4 policies: 3 broken, 0 more with hidden trouble.

    1.  division by zero in premium  2 policies
    2.  bad input in age             1 policy

    == 1. division by zero in premium
    On line 4 of the model, fund / years is infinite, because an operand is exactly zero.

      P3 (line 4): premium = Infinity
        inputs: age = 70, fund = 1000
        BLAMED  premium  fund / years  1000 / 0 = Infinity  divide-by-zero flag

      P4 (line 5): premium = Infinity
        inputs: age = 65, fund = 500
        BLAMED  premium  fund / years  500 / 0 = Infinity  divide-by-zero flag

    == 2. bad input in age
    On line 1 of the model, age is blank, infinite or not a number in the table.

      P2 (line 3): premium = Infinity
        inputs: age = NaN
        BLAMED   age      age           NaN
        carrier  entry    min(age, 65)  min(NaN, 65) = 65    hides it
        carrier  years    65 - entry    65 - 65 = 0
        carrier  premium  fund / years  1000 / 0 = Infinity  divide-by-zero flag
    """
}

test "a blank age that an `if` turned into a number is blamed, and not the division" {
  formulas = """
    input age, fund
    retire = if(age < 55, 60, 65)
    premium = fund / (65 - retire)
    """

  expect report_on(formulas, "id,age,fund\nP1,40,1000\nP2,,1000") == """
    Checked 2 policies: 1 broken, 0 more with hidden trouble.

    1.  bad input in age  1 policy

    == 1. bad input in age
    On line 1 of the model, age is blank, infinite or not a number in the table.

      P2 (line 3): premium = Infinity
        inputs: age = NaN
        BLAMED   age      age                   NaN
        carrier  retire   age < 55              (NaN < 55) = 0       hides it
        carrier  retire   if(age < 55, 60, 65)  65
        carrier  premium  fund / (65 - retire)  1000 / 0 = Infinity  divide-by-zero flag
    """
}

test "a formula that made a NaN is blamed, and not the step that its guess breaks" {
  formulas = """
    input claims, exposure
    rate = min(claims / exposure, 2)
    spread = sqrt(rate * (1 - rate))
    """

  expect report_on(formulas, "id,claims,exposure\nP1,1,10\nP2,0,0") == """
    Checked 2 policies: 1 broken, 0 more with hidden trouble.

    1.  invalid operation in rate  1 policy

    == 1. invalid operation in rate
    On line 2 of the model, claims / exposure has no answer for these operands.

      P2 (line 3): spread = NaN
        inputs: claims = 0, exposure = 0
        BLAMED   rate    claims / exposure          0 / 0 = NaN      invalid flag
        then     rate    min(claims / exposure, 2)  min(NaN, 2) = 2  hides it
        carrier  spread  sqrt(rate * (1 - rate))    sqrt(-2) = NaN   invalid flag
    """
}

test "a test that has a guess gets a row, and what it chooses is a guess" {
  formulas = """
    input age, fund
    entry = min(age, 65)
    years = if(entry < 60, 20, 5)
    premium = fund / (years - 5)
    """

  expect report_on(formulas, "id,age,fund\nP1,40,1000\nP2,,1000") == """
    Checked 2 policies: 1 broken, 0 more with hidden trouble.

    1.  bad input in age  1 policy

    == 1. bad input in age
    On line 1 of the model, age is blank, infinite or not a number in the table.

      P2 (line 3): premium = Infinity
        inputs: age = NaN
        BLAMED   age      age                    NaN
        carrier  entry    min(age, 65)           min(NaN, 65) = 65    hides it
        carrier  years    entry < 60             (65 < 60) = 0
        carrier  years    if(entry < 60, 20, 5)  5
        carrier  premium  fund / (years - 5)     1000 / 0 = Infinity  divide-by-zero flag
    """
}

test "a division by a true zero is still blamed, whatever was guessed" {
  formulas = """
    input age, share, term
    entry = min(age, 65)
    cost = entry / term + 100 / (share * entry)
    """

  expect report_on(formulas, "id,age,share,term\nP1,,1,0\nP2,,0,10\nP3,,1,10\nP4,40,1,0") == """
    Checked 4 policies: 3 broken, 1 more with hidden trouble.

    1.  bad input in age          3 policies
    2.  division by zero in cost  2 policies
    3.  division by zero in cost  1 policy

    == 1. bad input in age
    On line 1 of the model, age is blank, infinite or not a number in the table.

      P1 (line 2): cost = Infinity, though this trouble was hidden on the way
        inputs: age = NaN
        BLAMED   age    age                                   NaN
        carrier  entry  min(age, 65)                          min(NaN, 65) = 65              hides it
        carrier  cost   entry / term                          65 / 0 = Infinity              divide-by-zero flag
        carrier  cost   entry / term + 100 / (share * entry)  Infinity + 1.53846 = Infinity

      P2 (line 3): cost = Infinity, though this trouble was hidden on the way
        inputs: age = NaN
        BLAMED   age    age                                   NaN
        carrier  entry  min(age, 65)                          min(NaN, 65) = 65          hides it
        carrier  cost   100 / (share * entry)                 100 / 0 = Infinity         divide-by-zero flag
        carrier  cost   entry / term + 100 / (share * entry)  6.5 + Infinity = Infinity

      P3 (line 4): cost = 8.03846, which looks innocent
        inputs: age = NaN
        BLAMED   age    age                                   NaN
        carrier  entry  min(age, 65)                          min(NaN, 65) = 65        hides it
        carrier  cost   entry / term + 100 / (share * entry)  6.5 + 1.53846 = 8.03846

    == 2. division by zero in cost
    On line 3 of the model, entry / term is infinite, because an operand is exactly zero.

      P1 (line 2): cost = Infinity
        inputs: age = NaN, term = 0
        BLAMED  cost  entry / term                          65 / 0 = Infinity              divide-by-zero flag
        then    cost  entry / term + 100 / (share * entry)  Infinity + 1.53846 = Infinity

      P4 (line 5): cost = Infinity
        inputs: age = 40, term = 0
        BLAMED  cost  entry / term                          40 / 0 = Infinity          divide-by-zero flag
        then    cost  entry / term + 100 / (share * entry)  Infinity + 2.5 = Infinity

    == 3. division by zero in cost
    On line 3 of the model, 100 / (share * entry) is infinite, because an operand is exactly zero.

      P2 (line 3): cost = Infinity
        inputs: age = NaN, share = 0
        BLAMED  cost  100 / (share * entry)                 100 / 0 = Infinity         divide-by-zero flag
        then    cost  entry / term + 100 / (share * entry)  6.5 + Infinity = Infinity
    """
}

// The tracer takes 0 * x and 0 / x to be zero whatever x is. It can't foresee that some x would
// turn the zero's sign, or make a NaN of it.
fn spoils_a_zero(written: model.Model, run: Tape, filled: Tape, step: Size) -> Bool {
  (before, after) = (run.entries[step].value, filled.entries[step].value)
  has_same_zero = run.entries[step].operands.any(operand => {
    run.entries[operand].value == 0.0 and filled.entries[operand].value == 0.0
  })

  written.steps[step].action is :apply(:multiply | :divide, _) | :choose(_, _, _)
    and has_same_zero
    and before == 0.0
    and (after.is_nan() or after.bits() == (-before).bits())
}

fn divides_by_zero(written: model.Model, run: Tape, step: Size) -> Bool {
  written.steps[step].action is :apply(:divide, operands) and run.entries[operands[1]].value == 0.0
}

test "whatever is blamed beside a blank goes wrong however the blank is filled in" (seed: u64) {
  var rng = random.new(seed)
  written = model.read(samples.model_text(samples.random_lines(edit rng, 40)))
  run = tape.record(written, samples.input_values())
  trails = trail.trace_all(run, written.results)
  for meant in [-3.0, 0.0, 0.25, 1.0, 3.0, 1e250] {
    inputs = Input.all.map(input => if input == :blank { meant } else { input.value })
    filled = tape.record(written, inputs)
    spoiled = List
      .filled_by(run.entries.size, step => step)
      .filter(step => spoils_a_zero(written, run, filled, step))
    for step in trails.map(found => found.start).filter(step => step >= inputs.size) {
      is_used = trail.used_by(run, step)
      if spoiled.any(zero => is_used[zero]) { continue }

      (before, after) = (run.entries[step], filled.entries[step])
      if divides_by_zero(written, run, step) {
        expect divides_by_zero(written, filled, step)
      } else {
        expect after.flags == before.flags and "{after.value}" == "{before.value}"
      }
    }
  }
}
