import ./arithmetic { Arithmetic }
import ./helpers { FaultyRoots }
import ./model
import ./policies

fn report_for(formulas: Str, rows: Str) -> Text {
  written = model.read("input a\n{formulas}")
  investigate(written, policies.read("id,a\n{rows}", written.inputs)).written(written).trim_end()
}

expect report_for("r = 1 / a", "P1,1") == "Checked 1 policy, and found no trouble."

test "policies that share a cause are reported together" {
  expect report_for("p = exp(a)\nr = 1 / p", "P1,800\nP2,-800\nP3,1\nP4,-900") == """
    Checked 4 policies: 2 broken, 1 more with hidden trouble.

    1.  underflow in p  2 policies
    2.  overflow in p   1 policy

    == 1. underflow in p
    On line 2 of the model, exp(a) is too small for a 64-bit float.

      P2 (line 3): r = Infinity
        inputs: a = -800
        BLAMED   p  exp(a)  exp(-800) = 0     underflow flag
        carrier  r  1 / p   1 / 0 = Infinity  divide-by-zero flag

      P4 (line 5): r = Infinity
        inputs: a = -900
        BLAMED   p  exp(a)  exp(-900) = 0     underflow flag
        carrier  r  1 / p   1 / 0 = Infinity  divide-by-zero flag

    == 2. overflow in p
    On line 2 of the model, exp(a) is too large for a 64-bit float.

      P1 (line 2): r = 0, which looks innocent
        inputs: a = 800
        BLAMED   p  exp(a)  exp(800) = Infinity  overflow flag
        carrier  r  1 / p   1 / Infinity = 0     hides it
    """
}

test "a contradiction is explained, and other policies keep their verdicts"
    with Arithmetic = FaultyRoots {} {
  expect report_for("r = sqrt(a)", "P1,-1\nP2,-49") == """
    Checked 2 policies: 2 broken, 0 more with hidden trouble, 1 with a verdict withheld.

    1.  verdict withheld: contradiction in r  1 policy
    2.  invalid operation in r                1 policy

    == 1. verdict withheld: contradiction in r
    On line 2 of the model, sqrt(a) didn't raise the invalid flag, but its value calls for it.
    One of them is wrong, so nothing is blamed on these trails.

      P2 (line 3): r = NaN
        inputs: a = -49
        DISPUTED  r  sqrt(a)  sqrt(-49) = NaN

    == 2. invalid operation in r
    On line 2 of the model, sqrt(a) has no answer for these operands.

      P1 (line 2): r = NaN
        inputs: a = -1
        BLAMED  r  sqrt(a)  sqrt(-1) = NaN  invalid flag
    """
}

test "a contradiction with the operands is worded as one" {
  expect clash(Contradiction { flag: :overflow, is_raised: true, evidence: :operands })
    == "raised the overflow flag, but its operands rule that out"
  expect clash(Contradiction { flag: :invalid, is_raised: false, evidence: :operands })
    == "didn't raise the invalid flag, but its operands call for it"
}
