// Decides, for one operation, whether trouble began there or came in with an operand.
//
// A value is damaged if it's infinite or a NaN, or if it's tiny only because of an underflow or
// other damage. Such a false zero does no harm until something divides by it. A probability or a
// discount factor that was rounded to exactly 1 is damaged too, since 1 minus it is a false zero.
// So is a comparison that damage decided, since an `if` may then choose a zero that it shouldn't.
part blame_rules

import ./arithmetic { Flags, Operation, Outcome }
import ./audit { is_tiny }

pub table Cause    | label: Str          | explanation: Str {
  bad_input        | "bad input"         | "is blank, infinite or not a number in the table"
  overflow         | "overflow"          | "is too large for a 64-bit float"
  underflow        | "underflow"         | "is too small for a 64-bit float"
  rounded_to_one   | "rounding to 1"     | "is too close to 1 for a 64-bit float to tell them apart"
  division_by_zero | "division by zero"  | "is infinite, because an operand is exactly zero"
  invalid          | "invalid operation" | "has no answer for these operands"
  bad_term         | "bad term"          | "isn't a whole number from 0 to 1,200"
}

// guesses.stet says what a guess is.
pub data Operand { value: F64, is_damaged: Bool, is_nan_or_guess: Bool = false }

pub fn Operand.is_truly(self, value: F64) -> Bool {
  @value == value and not @is_damaged and not @is_nan_or_guess
}

// The cause that's to blame if no operand passed its damage on.
pub fn own_cause(operation: Operation, left: F64, right: F64, outcome: Outcome) -> Cause? {
  // A flag always gives a cause, and a cause that's named for a flag is never given without it.
  claim (result is none | some(:rounded_to_one)) == (outcome.flags == Flags {})
  claim (result != :invalid or outcome.flags.invalid)
    and (result != :division_by_zero or outcome.flags.divide_by_zero)
    and (result != :overflow or outcome.flags.overflow)
    and (result != :underflow or outcome.flags.underflow)
    and (result != :rounded_to_one or outcome.value.abs() == 1.0)
    and result != :bad_input
    and result != :bad_term

  // A 1 that has swallowed a small quantity isn't taken for a true one.
  claim if outcome.value == 1.0 and match operation {
    :add | :subtract => left == 1.0 and 0.0 < right.abs() < 1.0
    :exp => left != 0.0
    :power => left.abs() != 1.0 and right != 0.0
    else => false
  } {
    result is not none
  }

  // Dropping a fraction is no cause, even if it leaves a 1.
  claim if operation is :floor | :ceil | :round and outcome.flags == Flags {} { result is none }

  flags = outcome.flags
  if flags.invalid { return :invalid }
  if flags.divide_by_zero { return :division_by_zero }
  if flags.overflow { return :overflow }
  if flags.underflow { return :underflow }
  if is_one(outcome.value) and is_near_miss(operation, left, right) { return :rounded_to_one }
  none
}

fn is_one(value: F64) -> Bool { value.abs() == 1.0 }

// Whether an operation that gave 1 or -1 did so by losing a small quantity altogether.
fn is_near_miss(operation: Operation, left: F64, right: F64) -> Bool {
  match operation {
    :add | :subtract =>
      (is_one(left) and 0.0 < right.abs() < 1.0) or (is_one(right) and 0.0 < left.abs() < 1.0)
    :exp => left != 0.0
    :power => not is_one(left) and right != 0.0
    else => false
  }
}

// Whether the damage in `operands[side]` explains the operation's value.
pub fn passes_damage(operation: Operation, operands: [Operand], side: Size, value: F64) -> Bool {
  require side < operands.size

  // A sound operand is never at fault, and a broken one always is if the value is broken too.
  claim if result { operands[side].is_damaged }
  claim if operands[side].is_damaged and not operands[side].value.is_finite() {
    result or value.is_finite()
  }

  // A false value is followed through the steps that keep it false, up to the one that it breaks.
  spec other = operands[operands.size - 1 - side]
  spec step = Step { operation, operand: operands[side].value, is_left: side == 0, other, value }
  claim if operands[side].is_damaged and step.has_to_pass_damage() { result }

  // A true zero is never made out to be false, and never excused for the division that it breaks.
  claim if step.is_beyond_doubt() { not result }

  // Nor is a whole number that rounding would have given anyway.
  claim if step.rounds_the_same() { not result }

  if not operands[side].is_damaged { return false }
  suspect = Suspect {
    operation,
    value: operands[side].value,
    is_left: side == 0,
    other: operands[operands.size - 1 - side],
  }

  if not value.is_finite() { return suspect.explains_break(value) }
  if is_one(value) { return suspect.explains_one(value) }
  is_tiny(value) and suspect.explains_tiny(value)
}

// Whether the damage in an `if`'s test explains its value. `other` is the branch that wasn't taken.
pub fn test_passes_damage(test: Operand, chosen: Operand, other: Operand) -> Bool {
  // A zero, a 1 or a broken value that a doubtful test chose is followed back through that test.
  spec may_differ = other.is_damaged or other.is_nan_or_guess or other.value != chosen.value
  claim if test.is_damaged and may_differ {
    result or (chosen.value.is_finite() and chosen.value != 0.0 and chosen.value.abs() != 1.0)
  }

  // A test isn't at fault if it's sound, or if the other branch truly has the same value.
  claim if result { test.is_damaged and may_differ }

  test.is_damaged
    and not other.is_truly(chosen.value)
    and (is_tiny(chosen.value) or is_one(chosen.value) or not chosen.value.is_finite())
}

// A damaged operand. If the operation has only one, `other` is the same.
data Suspect { operation: Operation, value: F64, is_left: Bool, other: Operand }

// That's a true zero or a guess of zero. A guess masks the suspect's damage until the NaN behind it
// is mended, and takes the blame meanwhile.
fn Operand.is_undamaged_zero(self) -> Bool { @value == 0.0 and not @is_damaged }

fn Suspect.explains_break(self, result: F64) -> Bool {
  if not @value.is_finite() { return true }
  if not is_tiny(@value) { return false }

  is_zero = @value == 0.0
  match @operation {
    // In 0 / 0, a true zero below would have broken the division whatever was above it.
    :divide if @is_left => is_zero and @other.value == 0.0 and @other.is_damaged
    :divide => is_zero or @other.value.is_finite()
    :multiply => is_zero and @other.value.abs() == F64.infinity()
    // A negative base that has no such power wouldn't have one at any size.
    :power => @is_left and @other.value < 0.0 and (@value >= 0.0 or not result.is_nan())
    :ln => is_zero
    else => false
  }
}

// A true zero that's multiplied, divided or raised to a power gives a true zero.
fn Suspect.explains_tiny(self, result: F64) -> Bool {
  match @operation {
    :add | :subtract => is_tiny(@value) or is_one(@value)
    :ln => is_one(@value)
    :negate | :abs | :sqrt => is_tiny(@value)
    :multiply => is_tiny(@value) and not @other.is_undamaged_zero()
    :divide | :power if @is_left => is_tiny(@value) or not @value.is_finite()
    :divide | :power => not @value.is_finite() and not @other.is_undamaged_zero()
    :exp => not @value.is_finite()
    // These ignore a NaN, so nobody knows whether the zero would have been chosen.
    :min | :max => @value == result or @value.is_nan()
    :floor | :ceil | :round => @decides_rounding(result)
    :at_most | :at_least | :less | :greater | :equal | :unequal => @decides_comparison()
  }
}

fn Suspect.explains_one(self, result: F64) -> Bool {
  match @operation {
    :add | :subtract => is_tiny(@value) or is_one(@value)
    // Two numbers that underflow can lose the digits that told them apart, so their ratio is 1.
    :multiply | :divide => is_tiny(@value) or is_one(@value)
    :negate | :abs | :sqrt => is_one(@value)
    :exp => is_tiny(@value)
    // A power is truly 1 if its base is a true 1, or its exponent a true zero.
    :power if @is_left => is_one(@value) and not @other.is_undamaged_zero()
    // A power of -1 turns on whether the exponent is even, which a false value doesn't show.
    :power if @other.value == -1.0 => true
    :power => is_tiny(@value) and (@other.is_damaged or @other.value != 1.0)
    :min | :max => @value == result or @value.is_nan()
    :floor | :ceil | :round => @decides_rounding(result)
    :ln => false
    :at_most | :at_least | :less | :greater | :equal | :unequal => @decides_comparison()
  }
}

// Rounding keeps numbers in order, but it can make them tie. A NaN might have been anything.
fn Suspect.decides_comparison(self) -> Bool { @value == @other.value or @value.is_nan() }

// `floor` and `ceil` jump at each whole number, so a false 0 or 1 may belong on the other side.
// `round` only jumps at the halves, which a false value is taken to be nowhere near.
fn Suspect.decides_rounding(self, result: F64) -> Bool { @operation != :round and @value == result }
