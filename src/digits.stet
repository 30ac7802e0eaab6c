// Decides how each number in a trail is shown.
//
// The inputs that a trail lists are shown in full. Any other number gets six digits, unless those
// would mislead. They would for:
// - a number that they'd pass off as 1 or -1, where the last digits matter most;
// - a bad term, which they could pass off as whole;
// - the exponent of a negative base, which has a power only if that exponent is whole;
// - both numbers of a `floor`, a `ceil` or a `round`, if they'd make its answer look wrong.
import ./arithmetic { Operation }
import ./columns { Cell }

// The value of a step. `is_bad_term` is set if it's the bad term that the trail leads to.
pub data Answer { value: F64, is_bad_term: Bool = false }

pub fn Answer.text(self) -> Text { in_full(@as_shown()) }

// An operation with its numbers, as in "1 / 0 = Infinity". If they're shown in full so that the
// answer looks right, the cell asks for no more room, and the trail's other rows stay as they are.
pub fn working(operation: Operation, operands: [F64], answer: Answer) -> Cell {
  (shown_operands, shown_answer) = (operands_as_shown(operation, operands), answer.as_shown())
  short = equation(operation, shown_operands, shown_answer)
  if not looks_wrong(operation, shown_operands, shown_answer) { return Cell(short) }
  Cell { text: equation(operation, operands, answer.value), width: short.size }
}

// The sign of a zero decides the sign of the infinity that it leads to.
pub fn in_full(value: F64) -> Text {
  if value.bits() == 1 << 63 { "-0" } else { "{value}" }
}

fn Answer.as_shown(self) -> F64 {
  if @is_bad_term { @value } else { abridged(@value) }
}

fn operands_as_shown(operation: Operation, operands: [F64]) -> List<F64> {
  if operation == :power and operands[0] < 0.0 { return [abridged(operands[0]), operands[1]] }
  operands.map(operand => abridged(operand))
}

fn looks_wrong(operation: Operation, operands: [F64], answer: F64) -> Bool {
  match operation {
    :floor => operands[0].floor() != answer
    :ceil => operands[0].ceil() != answer
    :round => operands[0].round() != answer
    else => false
  }
}

// The nearest number that has six digits, unless that's 1 or -1.
fn abridged(value: F64) -> F64 {
  if value == 0.0 or not value.is_finite() { return value }
  (digits, exponent) = value.abs().decimal_digits() else panic("a finite number has digits")
  extra = max("{digits}".size - 6, 0)
  unit = Int(10).pow(extra)
  short = F64.from_decimal((digits + unit / 2) / unit, exponent + extra)
  if short == 1.0 { value } else { short.copysign(value) }
}

fn equation(operation: Operation, operands: [F64], answer: F64) -> Text {
  spelled(operation, operands) + " = " + in_full(answer)
}

fn spelled(operation: Operation, operands: [F64]) -> Text {
  plain = operands.map(operand => in_full(operand))
  bracketed = plain.map(text => if text.starts_with("-") { "({text})" } else { text })
  match operation.form {
    :function => operation.symbol + "(" + plain.join(", ") + ")"
    :prefix => operation.symbol + bracketed[0]
    :infix => bracketed.join(" {operation.symbol} ")
    :comparison => "(" + plain.join(" {operation.symbol} ") + ")"
  }
}
