import random
import ./arithmetic { Arithmetic }

fn edge_values() -> List<F64> {
  least = F64.from_bits(1)
  normal = F64.smallest_normal()
  small = [0.0, least, least * 3.0, 1e-310, normal - least, normal, normal + least, 1e-200, 1e-17]
  middle = [0.5, 1.0 - F64.epsilon() / 2.0, 1.0, 1.0 + F64.epsilon(), 2.0, 3.0]

  // exp and powers of two leave the range near these.
  limits = [708.0, 709.0, 709.782712893384, 710.0, 745.0, 746.0, 1022.0, 1024.0, 1074.0, 1075.0]
  large = [1e17, 1e200, F64.max_value(), F64.infinity(), F64.nan()]
  values = copy small[..] + copy middle[..] + copy limits[..] + copy large[..]
  values + values.map(value => -value)
}

fn flipped(flags: Flags, flag: Flag) -> Flags {
  match flag {
    :invalid => Flags { ..flags, invalid: not flags.invalid }
    :divide_by_zero => Flags { ..flags, divide_by_zero: not flags.divide_by_zero }
    :overflow => Flags { ..flags, overflow: not flags.overflow }
    :underflow => Flags { ..flags, underflow: not flags.underflow }
  }
}

// The cases in which two sound machines may differ.
fn is_left_open(operation: Operation, left: F64, right: F64, value: F64, flag: Flag) -> Bool {
  match flag {
    :divide_by_zero => operation == :power and left == 0.0 and right == -F64.infinity()
    :underflow => value.abs() == F64.smallest_normal()
      or (operation == :power and 0.0 < value.abs() < F64.smallest_normal())
    :invalid | :overflow => false
  }
}

fn check_against_c(operation: Operation, left: F64, right: F64) {
  outcome = Arithmetic.perform(operation, left, right)
  expect contradiction(operation, left, right, outcome) is none

  for flag in Flag.all {
    if is_left_open(operation, left, right, outcome.value, flag) { continue }
    lie = Outcome { ..outcome, flags: flipped(outcome.flags, flag) }
    expect contradiction(operation, left, right, lie)
      == Contradiction { flag, is_raised: flag.is_in(lie.flags), evidence: :value }
  }
}

test "at the edges of the range, C's flags pass and any one that's flipped is caught" {
  operation = each(Operation.all)
  values = edge_values()
  for left in values {
    for right in values { check_against_c(operation, left, right) }
  }
}

// Every exponent is as likely as any other, so many products and quotients leave the range.
fn any_size(edit rng: random.Rng) -> F64 { (rng.float() - 0.5).ldexp(rng.below(2100) - 1075) }

test "for operands of any size, C's flags pass and any one that's flipped is caught" (seed: u64) {
  var rng = random.new(seed)
  for operation in Operation.all {
    check_against_c(operation, any_size(edit rng), any_size(edit rng))
  }

  for edge in [709.8, -708.4, -745.1] {
    exponent = edge + rng.float() - 0.5
    base = 1.5 + rng.float() * 100.0
    check_against_c(:exp, exponent, 0.0)
    check_against_c(:power, base, exponent / base.ln())
  }
}

test "a flag and a value that agree are still refused if the operands can't give them" {
  overflowed = Outcome { value: F64.infinity(), flags: Flags { overflow: true } }
  expect contradiction(:add, 1.0, 1.0, overflowed)
    == Contradiction { flag: :overflow, is_raised: true, evidence: :operands }
  expect contradiction(:divide, 1.0, 0.0, Outcome { value: 5.0 })
    == Contradiction { flag: :divide_by_zero, is_raised: false, evidence: :operands }
  expect contradiction(:sqrt, -4.0, 0.0, Outcome { value: 2.0 })
    == Contradiction { flag: :invalid, is_raised: false, evidence: :operands }
  expect contradiction(:exp, 1.0, 0.0, Outcome { value: 0.0, flags: Flags { underflow: true } })
    == Contradiction { flag: :underflow, is_raised: true, evidence: :operands }
}

test "an overflow that's rounded toward zero is a contradiction" {
  outcome = Outcome { value: F64.max_value(), flags: Flags { overflow: true } }
  expect contradiction(:multiply, 1e200, 1e200, outcome)
    == Contradiction { flag: :overflow, is_raised: true, evidence: :value }
}

test "an operand that the operation ignores can't excuse a missing flag" {
  expect contradiction(:sqrt, -1.0, F64.nan(), Outcome { value: F64.nan() }) is not none
}
