// These tests call the real C code, in its sandbox.

fn perform(operation: Operation, left: F64, right: F64) -> (Text, Flags) {
  outcome = Arithmetic.perform(operation, left, right)
  ("{outcome.value}", outcome.flags)
}

test "ordinary operands give the usual value, and no flag" {
  (operation, left, right, value) = each(
    (Operation.add, 6.0, 2.0, "8"),
    (Operation.subtract, 6.0, 2.0, "4"),
    (Operation.multiply, 6.0, 2.0, "12"),
    (Operation.divide, 6.0, 2.0, "3"),
    (Operation.power, 6.0, 2.0, "36"),
    (Operation.negate, 6.0, 0.0, "-6"),
    (Operation.exp, 1.0, 0.0, "2.718281828459045"),
    (Operation.ln, 2.0, 0.0, "0.6931471805599453"),
    (Operation.sqrt, 9.0, 0.0, "3"),
    (Operation.abs, -6.0, 0.0, "6"),
    (Operation.min, 6.0, 2.0, "2"),
    (Operation.max, 6.0, 2.0, "6"),
  )

  expect perform(operation, left, right) == (value, Flags {})
}

test "each comparison gives 1 or 0, and raises nothing for a NaN" {
  (operation, expected) = each(
    (Operation.less, "1000"),
    (Operation.at_most, "1100"),
    (Operation.equal, "0100"),
    (Operation.at_least, "0110"),
    (Operation.greater, "0010"),
    (Operation.unequal, "1011"),
  )

  outcomes = [1.0, 2.0, 3.0, F64.nan()].map(left => perform(operation, left, 2.0))
  expect outcomes.map(outcome => outcome.0).join("") == expected
  expect outcomes.all(outcome => outcome.1 == Flags {})
}

test "each flag is raised, and is gone by the next operation" {
  (operation, left, right, value, flags) = each(
    (Operation.divide, 0.0, 0.0, "NaN", Flags { invalid: true }),
    (Operation.sqrt, -1.0, 0.0, "NaN", Flags { invalid: true }),
    (Operation.divide, 1.0, 0.0, "Infinity", Flags { divide_by_zero: true }),
    (Operation.ln, 0.0, 0.0, "-Infinity", Flags { divide_by_zero: true }),
    (Operation.multiply, 1e200, 1e200, "Infinity", Flags { overflow: true }),
    (Operation.exp, 710.0, 0.0, "Infinity", Flags { overflow: true }),
    (Operation.multiply, 1e-200, 1e-200, "0", Flags { underflow: true }),
    (Operation.exp, -800.0, 0.0, "0", Flags { underflow: true }),
  )

  expect perform(operation, left, right) == (value, flags)
  expect perform(:add, 1.0, 1.0) == ("2", Flags {})
}

test "an infinity or a NaN is passed along with no flag" {
  expect perform(:add, F64.infinity(), 1.0) == ("Infinity", Flags {})
  expect perform(:divide, 1.0, F64.infinity()) == ("0", Flags {})
  expect perform(:multiply, F64.nan(), 2.0) == ("NaN", Flags {})
  expect perform(:max, F64.nan(), 2.0) == ("2", Flags {})
}
