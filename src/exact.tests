// Works models out again in fractions, to judge which values are false and which steps are at
// fault.
import random
import ./arithmetic { Arithmetic, Operation }
import ./blame { Cause }
import ./fractions { Fraction }
import ./model
import ./samples { Input, Line }
import ./tape { Entry, Health }

// What the tracer recorded for a name, its true value if that's known, and whether the rule in
// NOTES.md makes it a guess.
data Value { entry: Entry, truth: Fraction?, is_guess: Bool = false }

fn Value.is_unknown(self) -> Bool { @is_guess or @entry.value.is_nan() }

fn Value.is_truly(self, value: F64) -> Bool {
  @entry.value == value and not @is_damaged() and not @is_guess
}

fn Value.is_damaged(self) -> Bool { @entry.health is not :sound }

fn Value.has_vanished(self) -> Bool {
  @is_damaged() and @entry.value.abs() <= F64.smallest_normal()
}

// Whether the float is still the nearest one to the truth. A false zero that's scaled up far enough
// isn't, and the tracer can't know that. It does know that a NaN might have been anything.
fn Value.is_faithful(self) -> Bool { @entry.value.is_nan() or @truth?.rounded() == @entry.value }

// Returns each formula that the tracer misjudged. `meant` is what the blank input should have held.
fn misjudged(lines: [Line], meant: F64) -> List<Text> {
  written = model.read(samples.model_text(lines))
  var entries = Map<Text, Entry>(), values = Map<Text, Value>(), mistakes = List<Text>()
  for step, entry in tape.record(written, samples.input_values()).entries {
    entries[written.site(step).name] = entry
  }

  for input in Input.all {
    truth = fractions.of(if input == :blank { meant } else { input.value })
    values[input.name] = Value { entry: entries[input.name], truth }
  }

  for line in lines {
    entry = entries[line.name]
    truth = judged(line, values, entry) catch e {
      mistakes.push("{line.written()}: {e.complaint}")
      none
    }

    is_guess = gives_guess(line, values, entry.value)
    if not entry.value.is_nan() and entry.is_nan_or_guess() != is_guess {
      mistakes.push("{line.written()}: it's wrongly taken for a guess, or wrongly not")
    }

    // Other rounding isn't followed, so from here on a sound value stands for itself.
    values[line.name] = Value {
      entry,
      truth: if entry.health is :sound { fractions.of(entry.value) } else { truth },
      is_guess,
    }
  }

  mistakes
}

fn call_of(line: Line, values: Map<Text, Value>) -> Call {
  Call {
    operation: line.operation,
    left: values[line.left],
    right: values[if line.operation.operand_count == 1 { line.left } else { line.right }],
  }
}

fn gives_guess(line: Line, values: Map<Text, Value>, value: F64) -> Bool {
  call = call_of(line, values)
  (left, right) = (call.left, call.right)
  has_unknown = left.is_unknown() or right.is_unknown()
  if line.operation.form == :comparison {
    holds = Arithmetic.perform(line.operation, left.entry.value, right.entry.value).value == 1.0
    chosen = values[if holds { line.if_true } else { line.if_false }]
    other = values[if holds { line.if_false } else { line.if_true }]
    return chosen.is_guess or (has_unknown and not other.is_truly(value))
  }

  match line.operation {
    :min | :max => has_unknown
    :multiply if value == 0.0 and (left.is_truly(0.0) or right.is_truly(0.0)) => false
    :divide if value == 0.0 and left.is_truly(0.0) => false
    :power if left.is_truly(1.0) or right.is_truly(0.0) => false
    :power if value == 1.0 =>
      [left, right].any(operand => operand.is_guess and not operand.entry.value.is_nan())
    else => left.is_guess or right.is_guess
  }
}

data Mistake { complaint: Text }

// Returns the formula's true value, or none if there's no use in following it.
fn judged(line: Line, values: Map<Text, Value>, entry: Entry) -> Fraction? {
  call = call_of(line, values)
  if entry.health is :began(_) | :excused(_)
      and (entry.health is :excused(_)) != call.has_excuse() {
    fail Mistake { complaint: "it's blamed though it had a guess, or excused though it had none" }
  }

  // An excused step is held to all that a blamed one is.
  health = if entry.health is :excused(_) { Health.began(call.own_cause()) } else { entry.health }
  if health is :began(:overflow) and (call.left.has_vanished() or call.right.has_vanished()) {
    fail Mistake { complaint: "it's blamed for an overflow that a vanished operand led to" }
  }

  var truth = fractions.answer(line.operation, try call.left.truth, try call.right.truth) catch e {
    if e == :undefined and call.is_plainly_undefined() and health is not :began(_) {
      fail Mistake { complaint: "it has no true value, but isn't blamed" }
    }

    return none
  }

  if line.operation.form == :comparison {
    truth = try values[if truth.is_exactly(1.0) { line.if_true } else { line.if_false }].truth
  }

  is_true = truth.is_exactly(entry.value)
  match health {
    :sound => if not is_true and call.has_to_be_followed(entry.value) {
      fail Mistake { complaint: "{entry.value} is false, but it passed for true" }
    }
    :carried(_) => if is_true {
      if call.may_be_true_by_chance() { return none }
      fail Mistake { complaint: "{entry.value} is true, but it passed for false" }
    }
    :excused(_) => panic("it's judged as if it were blamed")
    :began(cause) => if call.is_faithful() and (is_true or not is_fitting(cause, truth.rounded())) {
      fail Mistake { complaint: "it's blamed for {cause.name}, but is truly {truth.rounded()}" }
    }
  }

  truth
}

fn is_fitting(cause: Cause, nearest: F64) -> Bool {
  match cause {
    :overflow => not nearest.is_finite()
    :underflow => nearest.abs() <= F64.smallest_normal()
    :rounded_to_one => nearest.abs() == 1.0
    // These are for a formula that has no true value.
    :division_by_zero | :invalid | :bad_input | :bad_term => false
  }
}

// Its methods say what can be asked of a tracer that only sees floats. README.md has those limits.
data Call { operation: Operation, left: Value, right: Value }

fn Call.has_operand(self, test: fn(F64) -> Bool) -> Bool {
  test(@left.entry.value) or test(@right.entry.value)
}

fn Call.has_excuse(self) -> Bool {
  (@left.is_guess or @right.is_guess) and not (@operation == :divide and @right.is_truly(0.0))
}

fn Call.own_cause(self) -> Cause {
  (left, right) = (@left.entry.value, @right.entry.value)
  blame.own_cause(@operation, left, right, Arithmetic.perform(@operation, left, right))
    else panic("only a step that went wrong is excused")
}

fn Call.is_choice(self) -> Bool { @operation.form == :comparison or @operation is :min | :max }
fn Call.is_tie(self) -> Bool { @left.entry.value == @right.entry.value }
fn Call.is_faithful(self) -> Bool { @left.is_faithful() and @right.is_faithful() }

fn Call.is_rounding(self) -> Bool { @operation is :floor | :ceil | :round }

// `floor` and `ceil` choose between two whole numbers, and an operand that's whole is their tie.
fn Call.is_at_jump(self) -> Bool {
  @operation is :floor | :ceil and @left.entry.value % 1.0 == 0.0
}

fn Call.has_to_be_followed(self, false_value: F64) -> Bool {
  if false_value != 0.0 and false_value.abs() != 1.0 { return false }
  if @is_choice() { return @is_faithful() or @is_tie() }
  if @is_rounding() { return @is_faithful() or @is_at_jump() }

  // A true zero to the power of a false 1 is a true zero, unless that 1 is nowhere near the truth.
  is_power_of_zero = @operation == :power and @left.entry.value == 0.0 and not @left.is_damaged()
  if is_power_of_zero and @right.entry.value == 1.0 { return @right.is_faithful() }

  // A 1 that ordinary numbers make by chance, as exp(2) * exp(-2) may, is other rounding.
  false_value == 0.0
    or @operation is :exp | :power
    or @has_operand(value => value.abs() == 1.0 or value.abs() < F64.smallest_normal())
}

// Nobody can tell how a tie should have gone, whether what was lost cancels out, or whether a
// number that overflowed was even.
fn Call.may_be_true_by_chance(self) -> Bool {
  if not @is_faithful() { return true }
  if @is_choice() { return @is_tie() or @has_operand(value => value.is_nan()) }
  if @is_rounding() { return @is_at_jump() }
  @operation is :add | :subtract
    or (@operation == :power and @left.entry.value == -1.0 and not @right.entry.value.is_finite())
    or (@operation.operand_count == 2 and @left.is_damaged() and @right.is_damaged())
}

// A false zero or a false 1 doesn't show whether it's negative, or a whole number.
fn Call.is_plainly_undefined(self) -> Bool {
  if not @is_faithful() or @has_operand(value => not value.is_finite()) { return false }
  if @operation == :divide { return not @right.is_damaged() }
  [@left, @right].all(
    operand => not operand.is_damaged() or operand.entry.value != operand.entry.value.round()
  )
}

test "each operation is judged as exact arithmetic would, on every pair of awkward values" {
  operation = each(Operation.all)
  meant = each(-3.0, 0.25, 3.0)
  branches: List<(Text, Text)> = if operation.form == :comparison {
    [("zero", "two"), ("two", "zero"), ("zero", "one"), ("zero", "zero"), ("above_zero", "zero")]
  } else {
    [("", "")]
  }

  var lines = samples.false_values()
  for left in samples.first_names() {
    for right in samples.first_names() {
      for (if_true, if_false) in branches {
        lines.push(Line { name: "f{lines.size}", operation, left, right, if_true, if_false })
      }
    }
  }

  expect misjudged(lines, meant) == []
}

test "each formula of a generated model is judged as exact arithmetic would" (seed: u64) {
  var rng = random.new(seed)
  lines = samples.random_lines(edit rng, 60)
  mistakes = misjudged(lines, rng.float() * 6.0 - 3.0)
  if not mistakes.is_empty() { panic("{mistakes} in\n{samples.model_text(lines)}") }
}
