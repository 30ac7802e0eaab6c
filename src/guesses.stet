// Decides which values are guesses, and which steps a guess excuses.
//
// A guess is a number that stands in for a NaN, as when `min(age, 65)` turns a blank age into 65.
// It can have any size, and needn't be damaged. Nobody knows what it should have been, so a step
// that goes wrong on it isn't blamed. These rules treat a NaN as they do a guess, since any
// operation that drops it makes a guess of it.
import ./arithmetic { Operation }
import ./blame { Operand }

// Whether `operands[side]` is a guess that makes one of the operation's value.
pub fn passes_guess(operation: Operation, operands: [Operand], side: Size, value: F64) -> Bool {
  require side < operands.size

  // Only a guess makes a guess. It always does, but for a product, a quotient or a power.
  claim if result { operands[side].is_nan_or_guess }
  claim if operands[side].is_nan_or_guess and operation is not :multiply | :divide | :power {
    result
  }

  // Those need a true 0 or 1 beside the guess to settle them, unless a power has dropped a NaN.
  spec rival = operands[operands.size - 1 - side]
  spec is_true = not rival.is_damaged and not rival.is_nan_or_guess
  claim if operands[side].is_nan_or_guess
      and not (operation == :power and operands[side].value.is_nan()) {
    not result
      == (is_true and match (operation, side) {
        (:multiply, _) | (:divide, 1..) => rival.value == 0.0 and value == 0.0
        (:power, 0) => rival.value == 0.0
        (:power, _) => rival.value == 1.0
        else => false
      })
  }

  if not operands[side].is_nan_or_guess { return false }
  (other, is_left) = (operands[operands.size - 1 - side], side == 0)
  is_settled = match operation {
    :multiply => other.is_truly(0.0) and value == 0.0
    :divide => not is_left and other.is_truly(0.0) and value == 0.0
    // A power only drops a NaN if the other operand makes it 1, so that 1 doesn't stand in for it.
    :power if operands[side].value.is_nan() => not value.is_nan()
    // A base of zero settles nothing, since its power may be 0, 1 or infinite.
    :power => other.is_truly(if is_left { 0.0 } else { 1.0 })
    else => false
  }

  not is_settled
}

// Whether an `if`'s test makes a guess of its value. `other` is the branch that wasn't taken.
pub fn test_passes_guess(test: Operand, chosen: Operand, other: Operand) -> Bool {
  claim result
    == (test.is_nan_or_guess
      and (other.is_damaged or other.is_nan_or_guess or other.value != chosen.value))

  test.is_nan_or_guess and not other.is_truly(chosen.value)
}

// Whether an operation that went wrong is let off, since it may be fine once the NaN is mended.
pub fn is_excused(operation: Operation, left: Operand, right: Operand) -> Bool {
  // Any guess is an excuse, unless it was divided by a true zero.
  spec is_by_true_zero = operation == :divide
    and right.value == 0.0
    and not right.is_damaged
    and not right.is_nan_or_guess
  claim result == ((left.is_nan_or_guess or right.is_nan_or_guess) and not is_by_true_zero)

  right.is_nan_or_guess
    or (left.is_nan_or_guess and not (operation == :divide and right.is_truly(0.0)))
}
