import random
import ./arithmetic { Arithmetic }
import ./helpers { FaultyRoots, last_steps, report_on, values }
import ./model
import ./policies
import ./samples

fn report_for(formulas: Str, rows: Str) -> Text { report_on("input a\n{formulas}", "id,a\n{rows}") }

expect report_for("r = 1 / a", "P1,1") == "Checked 1 policy, and found no trouble."

test "policies that share a cause are reported together" {
  expect report_for("p = exp(a)\nr = 1 / p", "P1,800\nP2,-800\nP3,1\nP4,-900") == """
    Checked 4 policies: 2 broken, 1 more with hidden trouble.

    1.  underflow in p  2 policies
    2.  overflow in p   1 policy

    == 1. underflow in p
    On line 2 of the model, exp(a) is too small for a 64-bit float.

      P2 (line 3): r = Infinity
        inputs: a = -800
        BLAMED   p  exp(a)  exp(-800) = 0     underflow flag
        carrier  r  1 / p   1 / 0 = Infinity  divide-by-zero flag

      P4 (line 5): r = Infinity
        inputs: a = -900
        BLAMED   p  exp(a)  exp(-900) = 0     underflow flag
        carrier  r  1 / p   1 / 0 = Infinity  divide-by-zero flag

    == 2. overflow in p
    On line 2 of the model, exp(a) is too large for a 64-bit float.

      P1 (line 2): r = 0, which looks innocent
        inputs: a = 800
        BLAMED   p  exp(a)  exp(800) = Infinity  overflow flag
        carrier  r  1 / p   1 / Infinity = 0     hides it
    """
}

test "a rate that's lost in 1 + rate is a different cause from a rate of zero" {
  formulas = """
    input interest, fund
    growth = 1 + interest
    force = ln(growth)
    value = fund / force
    """

  rows = "id,interest,fund\nP1,1e-18,100\nP2,0,100\nP3,0.03,100\nP4,1e-20,50"
  expect report_on(formulas, rows) == """
    Checked 4 policies: 3 broken, 0 more with hidden trouble.

    1.  rounding to 1 in growth    2 policies
    2.  division by zero in value  1 policy

    == 1. rounding to 1 in growth
    On line 2 of the model, 1 + interest is too close to 1 for a 64-bit float to tell them apart.

      P1 (line 2): value = Infinity
        inputs: interest = 1e-18
        BLAMED   growth  1 + interest  1 + 1e-18 = 1
        carrier  force   ln(growth)    ln(1) = 0
        carrier  value   fund / force  100 / 0 = Infinity  divide-by-zero flag

      P4 (line 5): value = Infinity
        inputs: interest = 1e-20
        BLAMED   growth  1 + interest  1 + 1e-20 = 1
        carrier  force   ln(growth)    ln(1) = 0
        carrier  value   fund / force  50 / 0 = Infinity  divide-by-zero flag

    == 2. division by zero in value
    On line 4 of the model, fund / force is infinite, because an operand is exactly zero.

      P2 (line 3): value = Infinity
        inputs: interest = 0, fund = 100
        BLAMED  value  fund / force  100 / 0 = Infinity  divide-by-zero flag
    """
}

test "an expression that's written twice in a formula is one cause" {
  expect report_for("r = if(a > 850, 2 * exp(a), 3 * exp(a))", "P1,800\nP2,900")
    .contains("\n\n1.  overflow in r  2 policies\n\n")
}

test "a contradiction is explained, and other policies keep their verdicts"
    with Arithmetic = FaultyRoots {} {
  expect report_for("r = sqrt(a)", "P1,-1\nP2,-49") == """
    Checked 2 policies: 2 broken, 0 more with hidden trouble, 1 with a verdict withheld.

    1.  verdict withheld: contradiction in r  1 policy
    2.  invalid operation in r                1 policy

    == 1. verdict withheld: contradiction in r
    On line 2 of the model, sqrt(a) didn't raise the invalid flag, but its value calls for it.
    One of them is wrong, so nothing is blamed on these trails.

      P2 (line 3): r = NaN
        inputs: a = -49
        DISPUTED  r  sqrt(a)  sqrt(-49) = NaN

    == 2. invalid operation in r
    On line 2 of the model, sqrt(a) has no answer for these operands.

      P1 (line 2): r = NaN
        inputs: a = -1
        BLAMED  r  sqrt(a)  sqrt(-1) = NaN  invalid flag
    """
}

test "a contradiction with the operands is worded as one" {
  expect clash(Contradiction { flag: :overflow, is_raised: true, evidence: :operands })
    == "raised the overflow flag, but its operands rule that out"
  expect clash(Contradiction { flag: :invalid, is_raised: false, evidence: :operands })
    == "didn't raise the invalid flag, but its operands call for it"
}

// Each group with its trails, leaving out line numbers and the order of whatever has no order of
// its own.
fn contents(written: Model, found: Report) -> List<Text> {
  found.groups
    .map(group => {
      trails = group.cases.map(case => case.text.lines().sorted().join("\n")).sorted()
      "{title(written, group.origin)}: {written.source(written.sites[group.origin.site])}\n"
        + trails.join("\n\n")
    })
    .sorted()
}

test "the order of the formulas changes no value, trail or group" (seed: u64)
    with Arithmetic = FaultyRoots {} {
  var rng = random.new(seed)
  is_tangled = each(false, true)
  text = if is_tangled {
    samples.tangled_model(edit rng)
  } else {
    samples.model_text(samples.random_lines(edit rng, 12))
  }

  var lines = text.lines()
  rng.shuffle(edit lines)
  (first, second) = (model.read(text), model.read(lines.join("\n")))

  rows = samples.shuffled_policies(edit rng)
  for policy in rows {
    expect values(first, tape.record(first, policy.inputs), last_steps(first))
      == values(second, tape.record(second, policy.inputs), last_steps(second))
  }

  (before, after) = (investigate(first, rows), investigate(second, rows))
  expect before.tally == after.tally
  expect contents(first, before) == contents(second, after)
  expect before.groups.map(group => group.policy_count())
    == after.groups.map(group => group.policy_count())
}

fn check_alone_against_together(written: Model, rows: [Policy]) {
  alone = rows.flat_map(policy => investigate(written, [policy]).groups) catch _ {
    // A value depends on itself for some policy's term.
    expect written.projection is not none
    expect investigate(written, rows) fails _
    return
  }

  together = investigate(written, rows).groups
  expect together.sum(group => group.policy_count()) == alone.size
  for group in together {
    parts = alone.filter(part => part.origin == group.origin)
    expect group.cases == parts.flat_map(part => part.cases) and group.policy_count() == parts.size
  }
}

test "a policy has the same trails in a table as it has alone, and counts once for each cause" (
  seed: u64,
) with Arithmetic = FaultyRoots {} {
  var rng = random.new(seed)
  written = model.read(samples.model_text(samples.random_lines(edit rng, 12)))
  check_alone_against_together(written, samples.shuffled_policies(edit rng))
}

test "no policy's term changes another policy's trails" (seed: u64)
    with Arithmetic = FaultyRoots {} {
  var rng = random.new(seed)
  written = model.read(samples.projection_text(samples.random_rules(edit rng))) catch _ { return }
  check_alone_against_together(written, samples.policies_with_terms(edit rng))
}

// It has so few parts to choose from that it often repeats itself.
fn nested_formula(edit rng: random.Rng, depth: Size) -> Text {
  if depth == 0 {
    return if rng.below(3) == 0 { "0" } else { "a" }
  }

  (left, right) = (nested_formula(edit rng, depth - 1), nested_formula(edit rng, depth - 1))
  match rng.below(4) {
    0 => "exp({left})"
    1 => "({left} * {right})"
    2 => "({left} / {right})"
    else => "if(a > 0, {left}, {right})"
  }
}

test "no two groups have the same heading" (seed: u64) {
  var rng = random.new(seed)
  written = model.read("input a\nr = {nested_formula(edit rng, 4)}")
  rows = policies.read("id,a\nP1,800\nP2,-800\nP3,1e200\nP4,-1e-200", written.inputs)
  headings = investigate(written, rows).groups.map(group => heading(written, 1, group.origin))
  expect Set.of(headings).size == headings.size
}
