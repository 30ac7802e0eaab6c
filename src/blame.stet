// Decides, for one operation, whether trouble began there or came in with an operand.
//
// A value is damaged if it's infinite or a NaN, or if it's tiny only because of an underflow or
// other damage. Such a false zero does no harm until something divides by it.
import ./arithmetic { Flags, Operation }
import ./audit { is_tiny }

pub table Cause    | label: Str          | explanation: Str {
  bad_input        | "bad input"         | "is blank, infinite or not a number in the table"
  overflow         | "overflow"          | "is too large for a 64-bit float"
  underflow        | "underflow"         | "is too small for a 64-bit float"
  division_by_zero | "division by zero"  | "is infinite, because an operand is exactly zero"
  invalid          | "invalid operation" | "has no answer for these operands"
}

pub data Operand { value: F64, is_damaged: Bool }

// The cause that's to blame if no operand passed its damage on.
pub fn own_cause(flags: Flags) -> Cause? {
  if flags.invalid { return :invalid }
  if flags.divide_by_zero { return :division_by_zero }
  if flags.overflow { return :overflow }
  if flags.underflow { return :underflow }
  none
}

// Whether the damage in `operands[side]` explains the operation's value.
pub fn passes_damage(operation: Operation, operands: [Operand], side: Size, value: F64) -> Bool {
  require side < operands.size

  if not operands[side].is_damaged { return false }
  suspect = Suspect {
    operation,
    value: operands[side].value,
    is_left: side == 0,
    other: operands[operands.size - 1 - side],
  }

  if not value.is_finite() { return suspect.explains_break() }
  is_tiny(value) and suspect.explains_tiny(value)
}

// A damaged operand. If the operation has only one, `other` is the same.
data Suspect { operation: Operation, value: F64, is_left: Bool, other: Operand }

fn Operand.is_true_zero(self) -> Bool { @value == 0.0 and not @is_damaged }

fn Suspect.explains_break(self) -> Bool {
  if not @value.is_finite() { return true }
  if not is_tiny(@value) { return false }

  is_zero = @value == 0.0
  match @operation {
    // In 0 / 0, a true zero below would have broken the division whatever was above it.
    :divide if @is_left => is_zero and @other.value == 0.0 and @other.is_damaged
    :divide => is_zero or @other.value.is_finite()
    :multiply => is_zero and @other.value.abs() == F64.infinity()
    // A negative base is wrong whatever its size.
    :power => @is_left and @value >= 0.0 and @other.value < 0.0
    :ln => is_zero
    else => false
  }
}

// A true zero that's multiplied, divided or raised to a power gives a true zero.
fn Suspect.explains_tiny(self, result: F64) -> Bool {
  match @operation {
    :add | :subtract | :negate | :abs | :sqrt => is_tiny(@value)
    :multiply => is_tiny(@value) and not @other.is_true_zero()
    :divide | :power if @is_left => is_tiny(@value) or not @value.is_finite()
    :divide | :power => not @value.is_finite() and not @other.is_true_zero()
    :exp => not @value.is_finite()
    // These ignore a NaN, so nobody knows whether the zero would have been chosen.
    :min | :max => @value == result or @value.is_nan()
    :ln | :at_most | :at_least | :less | :greater | :equal | :unequal => false
  }
}
