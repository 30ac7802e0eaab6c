// Checks the flags that C reports against an operation's value and its operands.
import ./arithmetic { Flags, Operation, Outcome }

pub table Flag   | label: Str {
  invalid        | "invalid"
  divide_by_zero | "divide-by-zero"
  overflow       | "overflow"
  underflow      | "underflow"
}

pub fn Flag.is_in(self, flags: Flags) -> Bool {
  match self {
    :invalid => flags.invalid
    :divide_by_zero => flags.divide_by_zero
    :overflow => flags.overflow
    :underflow => flags.underflow
  }
}

pub type Evidence = value | operands

// The flag was raised though the evidence rules it out, or is clear though the evidence demands it.
pub data Contradiction { flag: Flag, is_raised: Bool, evidence: Evidence }

pub fn contradiction(
  operation: Operation,
  left: F64,
  right: F64,
  outcome: Outcome,
) -> Contradiction? {
  // No flag is accepted beside a value that rules it out.
  claim if result is none {
    (not outcome.flags.invalid or outcome.value.is_nan())
      and (not outcome.flags.divide_by_zero or outcome.value.abs() == F64.infinity())
      and (not outcome.flags.overflow or outcome.value.abs() == F64.infinity())
      and (not outcome.flags.underflow or outcome.value.abs() <= F64.smallest_normal())
  }

  // No infinity or NaN is accepted from finite operands without a flag to account for it.
  claim if result is none and left.is_finite() and right.is_finite() {
    outcome.value.is_finite()
      or outcome.flags.invalid
      or outcome.flags.divide_by_zero
      or outcome.flags.overflow
  }

  // Of the four basic operations, a right answer that's well in range is never disputed. A wrong
  // one can't cover up an infinity or a NaN that finite operands should have given.
  spec is_basic = operation is :add | :subtract | :multiply | :divide
  spec due = basic_answer(operation, left, right)
  claim if is_basic and outcome.flags == Flags {} and outcome.value == due {
    result is none or not due.is_finite() or due.abs() <= F64.smallest_normal()
  }

  claim if is_basic and outcome.flags == Flags {} and left.is_finite() and right.is_finite() {
    due.is_finite() or result is not none
  }

  // Rounding never has a flag accepted, and is never disputed for a finite answer that has none.
  claim if operation is :floor | :ceil | :round {
    if outcome.flags != Flags {} {
      result is not none
    } else {
      result is none or not outcome.value.is_finite()
    }
  }

  // Repeating a lone operand lets the rules below look at both.
  call = Call { operation, left, right: if operation.operand_count == 1 { left } else { right } }
  if call.wrong_flag(outcome.value, outcome.flags) is some(flag) {
    return Contradiction { flag, is_raised: flag.is_in(outcome.flags), evidence: :value }
  }

  // Two sound libraries can round exp or a power to different sides of the edge of the range.
  own_value = call.own_value()
  if operation is :exp | :power and are_neighbors(own_value, outcome.value) { return none }

  flag = try call.wrong_flag(own_value, outcome.flags)
  Contradiction { flag, is_raised: flag.is_in(outcome.flags), evidence: :operands }
}

spec fn basic_answer(operation: Operation, left: F64, right: F64) -> F64 {
  match operation {
    :add => left + right
    :subtract => left - right
    :multiply => left * right
    else => left / right
  }
}

// Whether a value is zero, or as small as one that underflowed can be.
pub fn is_tiny(value: F64) -> Bool { value.abs() <= F64.smallest_normal() }

fn is_infinite(value: F64) -> Bool { value.abs() == F64.infinity() }

fn are_neighbors(a: F64, b: F64) -> Bool { a.nextafter(b) == b }

data Call { operation: Operation, left: F64, right: F64 }

type Demand = raised | clear | either

fn raised_if(condition: Bool) -> Demand {
  if condition { :raised } else { :clear }
}

// Returns a flag that isn't as it has to be if the call gave this value.
fn Call.wrong_flag(self, value: F64, flags: Flags) -> Flag? {
  for flag in Flag.all {
    forbidden: Demand = if flag.is_in(flags) { :clear } else { :raised }
    if @demand(flag, value) == forbidden { return flag }
  }

  none
}

// What IEEE 754 and Annex F of the C standard say about a flag, if the call gave this value.
fn Call.demand(self, flag: Flag, value: F64) -> Demand {
  is_new_infinity = is_infinite(value) and @has_finite_operands()
  match flag {
    :invalid => raised_if(value.is_nan() and not @left.is_nan() and not @right.is_nan())
    // C leaves this flag open for zero to the power of minus infinity.
    :divide_by_zero if @is_pole() and is_infinite(value) and is_infinite(@right) => :either
    :divide_by_zero => raised_if(is_new_infinity and @is_pole())
    :overflow => raised_if(is_new_infinity and not @is_pole())
    :underflow => @underflow_demand(value)
  }
}

fn Call.has_finite_operands(self) -> Bool { @left.is_finite() and @right.is_finite() }

// Whether the exact answer is infinite because an operand is zero.
fn Call.is_pole(self) -> Bool {
  match @operation {
    :divide => @right == 0.0 and @left != 0.0 and @left.is_finite()
    :power => @left == 0.0 and @right < 0.0
    :ln => @left == 0.0
    else => false
  }
}

// An underflow is a tiny value that isn't exact.
fn Call.underflow_demand(self, value: F64) -> Demand {
  if not is_tiny(value) or not @has_finite_operands() { return :clear }

  is_exact = match @operation {
    :multiply => is_exact_product(@left, @right, value)
    :divide => is_exact_product(value, @right, @left)
    :exp => false
    :power if @left == 0.0 => true
    :power if value == 0.0 => false
    // C lets pow raise the flag even for an exact answer, such as 2 ^ -1074.
    :power => return :either
    // A tiny sum or difference is always exact, and so is a zero that's left when a fraction is
    // dropped. Nothing else makes a value tiny.
    else => true
  }

  // Processors differ on a value that's rounded up to the smallest normal number.
  if not is_exact and value.abs() == F64.smallest_normal() { return :either }
  raised_if(not is_exact)
}

// Scales the numbers first, so that the test itself can't underflow.
fn is_exact_product(a: F64, b: F64, product: F64) -> Bool {
  if a == 0.0 or b == 0.0 { return product == 0.0 }
  (a_fraction, a_exponent) = a.frexp()
  (b_fraction, b_exponent) = b.frexp()
  a_fraction.mul_add(b_fraction, -product.ldexp(-a_exponent - b_exponent)) == 0.0
}

// Works the value out without C, to learn which flags the operands call for.
fn Call.own_value(self) -> F64 {
  match @operation {
    :add => @left + @right
    :subtract => @left - @right
    :multiply => @left * @right
    :divide => @left / @right
    :power => @left.pow(@right)
    :exp => @left.exp()
    :ln => @left.ln()
    :sqrt => @left.sqrt()
    // These never raise a flag, so any ordinary value will do.
    :negate | :abs | :min | :max | :floor | :ceil | :round => 1.0
    :at_most | :at_least | :less | :greater | :equal | :unequal => 1.0
  }
}
