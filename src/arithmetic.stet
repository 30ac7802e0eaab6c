// Floating-point operations, done one at a time in C so that each has its own flags.
// arithmetic.c answers the port.

// How an operation is written in a formula.
pub type Form = prefix | infix | comparison | function

// A comparison gives 1 if it holds, and 0 if it doesn't.
pub table Operation | symbol: Str | form: Form  | operand_count: Int {
  add               | "+"         | :infix      | 2
  subtract          | "-"         | :infix      | 2
  multiply          | "*"         | :infix      | 2
  divide            | "/"         | :infix      | 2
  power             | "^"         | :infix      | 2
  negate            | "-"         | :prefix     | 1
  exp               | "exp"       | :function   | 1
  ln                | "ln"        | :function   | 1
  sqrt              | "sqrt"      | :function   | 1
  abs               | "abs"       | :function   | 1
  min               | "min"       | :function   | 2
  max               | "max"       | :function   | 2
  floor             | "floor"     | :function   | 1
  ceil              | "ceil"      | :function   | 1
  round             | "round"     | :function   | 1
  at_most           | "<="        | :comparison | 2
  at_least          | ">="        | :comparison | 2
  less              | "<"         | :comparison | 2
  greater           | ">"         | :comparison | 2
  equal             | "=="        | :comparison | 2
  unequal           | "!="        | :comparison | 2
}

// The inexact flag is left out, since nearly every operation raises it.
pub data Flags {
  invalid: Bool = false,
  divide_by_zero: Bool = false,
  overflow: Bool = false,
  underflow: Bool = false,
}

pub data Outcome { value: F64, flags: Flags = Flags {} }

pub port Arithmetic {
  // An operation that has one operand ignores `right`.
  perform(operation: Operation, left: F64, right: F64) readonly -> Outcome
}
