// These tests call the real C code, in its sandbox.
import random
import ./fractions

fn perform(operation: Operation, left: F64, right: F64) -> (Text, Flags) {
  outcome = Arithmetic.perform(operation, left, right)
  ("{outcome.value}", outcome.flags)
}

test "ordinary operands give the usual value, and no flag" {
  (operation, left, right, value) = each(
    (Operation.add, 6.0, 2.0, "8"),
    (Operation.subtract, 6.0, 2.0, "4"),
    (Operation.multiply, 6.0, 2.0, "12"),
    (Operation.divide, 6.0, 2.0, "3"),
    (Operation.power, 6.0, 2.0, "36"),
    (Operation.negate, 6.0, 0.0, "-6"),
    (Operation.exp, 1.0, 0.0, "2.718281828459045"),
    (Operation.ln, 2.0, 0.0, "0.6931471805599453"),
    (Operation.sqrt, 9.0, 0.0, "3"),
    (Operation.abs, -6.0, 0.0, "6"),
    (Operation.min, 6.0, 2.0, "2"),
    (Operation.max, 6.0, 2.0, "6"),
  )

  expect perform(operation, left, right) == (value, Flags {})
}

test "each comparison gives 1 or 0, and raises nothing for a NaN" {
  (operation, expected) = each(
    (Operation.less, "1000"),
    (Operation.at_most, "1100"),
    (Operation.equal, "0100"),
    (Operation.at_least, "0110"),
    (Operation.greater, "0010"),
    (Operation.unequal, "1011"),
  )

  outcomes = [1.0, 2.0, 3.0, F64.nan()].map(left => perform(operation, left, 2.0))
  expect outcomes.map(outcome => outcome.0).join("") == expected
  expect outcomes.all(outcome => outcome.1 == Flags {})
}

test "each flag is raised, and is gone by the next operation" {
  (operation, left, right, value, flags) = each(
    (Operation.divide, 0.0, 0.0, "NaN", Flags { invalid: true }),
    (Operation.sqrt, -1.0, 0.0, "NaN", Flags { invalid: true }),
    (Operation.divide, 1.0, 0.0, "Infinity", Flags { divide_by_zero: true }),
    (Operation.ln, 0.0, 0.0, "-Infinity", Flags { divide_by_zero: true }),
    (Operation.multiply, 1e200, 1e200, "Infinity", Flags { overflow: true }),
    (Operation.exp, 710.0, 0.0, "Infinity", Flags { overflow: true }),
    (Operation.multiply, 1e-200, 1e-200, "0", Flags { underflow: true }),
    (Operation.exp, -800.0, 0.0, "0", Flags { underflow: true }),
  )

  expect perform(operation, left, right) == (value, flags)
  expect perform(:add, 1.0, 1.0) == ("2", Flags {})
}

test "an infinity or a NaN is passed along with no flag" {
  expect perform(:add, F64.infinity(), 1.0) == ("Infinity", Flags {})
  expect perform(:divide, 1.0, F64.infinity()) == ("0", Flags {})
  expect perform(:multiply, F64.nan(), 2.0) == ("NaN", Flags {})
  expect perform(:max, F64.nan(), 2.0) == ("2", Flags {})
}

// The floor, the nearest whole number and the ceiling, none of which may raise a flag.
fn roundings(value: F64) -> List<F64> {
  [Operation.floor, Operation.round, Operation.ceil][..].map(operation => {
    outcome = Arithmetic.perform(operation, value, value)
    if outcome.flags != Flags {} { panic("{operation.name}({value}) raised a flag") }
    outcome.value
  })
}

fn shown_roundings(value: F64) -> Text {
  roundings(value).map(whole => if whole.bits() == 1 << 63 { "-0" } else { "{whole}" }).join(" ")
}

test shown_roundings {
  2.5                 => "2 3 3"
  -2.5                => "-3 -3 -2"
  0.5                 => "0 1 1"
  -0.5                => "-1 -1 -0"
  0.49999999999999994 => "0 0 1"
  -0.25               => "-1 -0 -0"
  5e-324              => "0 0 1"
  -5e-324             => "-1 -0 -0"
  4503599627370495.5  => "4503599627370495 4503599627370496 4503599627370496"
  F64.nan()           => "NaN NaN NaN"
}

test "rounding gives back a whole number of any size, or an infinity, as it was" {
  size = each(0.0, 41.0, 4503599627370497.0, 1e19, 1e300, F64.max_value(), F64.infinity())
  value = size * each(1.0, -1.0)
  expect roundings(value).all(whole => whole.bits() == value.bits())
}

fn check_roundings(value: F64) {
  [down, near, up] = roundings(value) else panic("there are three")
  expect down <= near <= up and down <= value <= up

  exact = fractions.of(value)
  for (operation, whole) in [
    (Operation.floor, down),
    (Operation.round, near),
    (Operation.ceil, up),
  ] {
    expect whole % 1.0 == 0.0 and whole.bits() >> 63 == value.bits() >> 63
    expect fractions.answer(operation, exact, exact).is_exactly(whole)
  }
}

test "a finite number is rounded to whole numbers that are in order, as a fraction would be" (
  seed: u64,
) {
  var rng = random.new(seed)
  check_roundings((rng.float() - 0.5).ldexp(rng.below(2100) - 1075))

  // The answers jump at whole numbers and at halves.
  jump = F64(rng.below(1 << rng.below(55))) / if rng.below(2) == 0 { 2.0 } else { -2.0 }
  for toward in [-F64.infinity(), jump, F64.infinity()] { check_roundings(jump.nextafter(toward)) }
}
