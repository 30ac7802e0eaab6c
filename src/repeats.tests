import random
import ./arithmetic { Arithmetic }
import ./helpers { FaultyRoots, model_of, over_n, report_on }
import ./model
import ./policies { Policy }
import ./report
import ./samples
import ./tape
import ./trail
import ./wording

const four_results = """
  input d, c, b, a
  total = a + b + c + d
  tax = total * 0.2
  net = total * 0.8
  gross = total * 1.1
  capped = min(total, 5)
  """

test "of 16 trails, just the first for each cause and for each result is printed" {
  expect report_on(four_results, "id,a,b,c,d\nP1,,,,") == """
    Checked 1 policy: 1 broken, 0 more with hidden trouble.
    Trails left out as repeats: 9.

    1.  bad input in d  1 policy
    2.  bad input in c  1 policy
    3.  bad input in b  1 policy
    4.  bad input in a  1 policy

    == 1. bad input in d
    On line 1 of the model, d is blank, infinite or not a number in the table.

      P1 (line 2): gross = NaN
        inputs: d = NaN
        BLAMED   d      d              NaN
        carrier  total  a + b + c + d  NaN + NaN = NaN
        carrier  gross  total * 1.1    NaN * 1.1 = NaN

    == 2. bad input in c
    On line 1 of the model, c is blank, infinite or not a number in the table.

      P1 (line 2): gross = NaN
        inputs: c = NaN
        BLAMED   c      c              NaN
        carrier  total  a + b + c + d  NaN + NaN = NaN
        carrier  gross  total * 1.1    NaN * 1.1 = NaN

    == 3. bad input in b
    On line 1 of the model, b is blank, infinite or not a number in the table.

      P1 (line 2): gross = NaN
        inputs: b = NaN
        BLAMED   b      b              NaN
        carrier  total  a + b + c + d  NaN + NaN = NaN
        carrier  gross  total * 1.1    NaN * 1.1 = NaN

    == 4. bad input in a
    On line 1 of the model, a is blank, infinite or not a number in the table.

      P1 (line 2): tax = NaN
        inputs: a = NaN
        BLAMED   a      a              NaN
        carrier  total  a + b + c + d  NaN + NaN = NaN
        carrier  tax    total * 0.2    NaN * 0.2 = NaN

      P1 (line 2): net = NaN
        inputs: a = NaN
        BLAMED   a      a              NaN
        carrier  total  a + b + c + d  NaN + NaN = NaN
        carrier  net    total * 0.8    NaN * 0.8 = NaN

      P1 (line 2): gross = NaN
        inputs: a = NaN
        BLAMED   a      a              NaN
        carrier  total  a + b + c + d  NaN + NaN = NaN
        carrier  gross  total * 1.1    NaN * 1.1 = NaN

      P1 (line 2): capped = 5, which looks innocent
        inputs: a = NaN
        BLAMED   a       a              NaN
        carrier  total   a + b + c + d  NaN + NaN = NaN
        carrier  capped  min(total, 5)  min(NaN, 5) = 5  hides it
    """
}

test "a policy with 12 trails has them all printed" {
  expect report_on(four_results, "id,a,b,c,d\nP1,,,,1") == """
    Checked 1 policy: 1 broken, 0 more with hidden trouble.

    1.  bad input in c  1 policy
    2.  bad input in b  1 policy
    3.  bad input in a  1 policy

    == 1. bad input in c
    On line 1 of the model, c is blank, infinite or not a number in the table.

      P1 (line 2): tax = NaN
        inputs: c = NaN
        BLAMED   c      c              NaN
        carrier  total  a + b + c + d  NaN + 1 = NaN
        carrier  tax    total * 0.2    NaN * 0.2 = NaN

      P1 (line 2): net = NaN
        inputs: c = NaN
        BLAMED   c      c              NaN
        carrier  total  a + b + c + d  NaN + 1 = NaN
        carrier  net    total * 0.8    NaN * 0.8 = NaN

      P1 (line 2): gross = NaN
        inputs: c = NaN
        BLAMED   c      c              NaN
        carrier  total  a + b + c + d  NaN + 1 = NaN
        carrier  gross  total * 1.1    NaN * 1.1 = NaN

      P1 (line 2): capped = 5, which looks innocent
        inputs: c = NaN
        BLAMED   c       c              NaN
        carrier  total   a + b + c + d  NaN + 1 = NaN
        carrier  capped  min(total, 5)  min(NaN, 5) = 5  hides it

    == 2. bad input in b
    On line 1 of the model, b is blank, infinite or not a number in the table.

      P1 (line 2): tax = NaN
        inputs: b = NaN
        BLAMED   b      b              NaN
        carrier  total  a + b + c + d  NaN + 1 = NaN
        carrier  tax    total * 0.2    NaN * 0.2 = NaN

      P1 (line 2): net = NaN
        inputs: b = NaN
        BLAMED   b      b              NaN
        carrier  total  a + b + c + d  NaN + 1 = NaN
        carrier  net    total * 0.8    NaN * 0.8 = NaN

      P1 (line 2): gross = NaN
        inputs: b = NaN
        BLAMED   b      b              NaN
        carrier  total  a + b + c + d  NaN + 1 = NaN
        carrier  gross  total * 1.1    NaN * 1.1 = NaN

      P1 (line 2): capped = 5, which looks innocent
        inputs: b = NaN
        BLAMED   b       b              NaN
        carrier  total   a + b + c + d  NaN + 1 = NaN
        carrier  capped  min(total, 5)  min(NaN, 5) = 5  hides it

    == 3. bad input in a
    On line 1 of the model, a is blank, infinite or not a number in the table.

      P1 (line 2): tax = NaN
        inputs: a = NaN
        BLAMED   a      a              NaN
        carrier  total  a + b + c + d  NaN + 1 = NaN
        carrier  tax    total * 0.2    NaN * 0.2 = NaN

      P1 (line 2): net = NaN
        inputs: a = NaN
        BLAMED   a      a              NaN
        carrier  total  a + b + c + d  NaN + 1 = NaN
        carrier  net    total * 0.8    NaN * 0.8 = NaN

      P1 (line 2): gross = NaN
        inputs: a = NaN
        BLAMED   a      a              NaN
        carrier  total  a + b + c + d  NaN + 1 = NaN
        carrier  gross  total * 1.1    NaN * 1.1 = NaN

      P1 (line 2): capped = 5, which looks innocent
        inputs: a = NaN
        BLAMED   a       a              NaN
        carrier  total   a + b + c + d  NaN + 1 = NaN
        carrier  capped  min(total, 5)  min(NaN, 5) = 5  hides it
    """
}

// The trails that are printed for a model with no inputs.
fn printed_for(formulas: Str) -> Text {
  written = model_of(formulas)
  worth_printing(written, trail.trace_all(tape.record(written, []), written.results))
    .map(found => {
      target = found.result.map(step => written.site(step).name) else "nothing"
      "{written.source(written.site(found.start))} > {target}"
    })
    .join(", ")
}

// Formulas that make results of r1 to r{count}, each with the value of t.
fn copies(count: Size) -> Text { List.filled_by(count, at => "r{at + 1} = t").join("; ") }

test "a policy with 13 trails has its repeats left out" {
  expect printed_for("a = 1 / 0; t = a + 2 / 0; {copies(6)}; s = a")
    == "1 / 0 > r1, 2 / 0 > r1, 1 / 0 > r2, 1 / 0 > r3, 1 / 0 > r4, 1 / 0 > r5, 1 / 0 > r6, 1 / 0 > s"
}

test "a cause's first result is one that it broke, and then the first in ASCII order" {
  (extra, first) = each(
    ("s = t", "r1"),
    ("_a = t; Z = t", "Z"),
    ("a9 = t; a10 = t", "a10"),
    ("A = min(t, 1)", "r1"),
  )
  text = printed_for("t = 1 / 0 + 2 / 0; {extra}; {copies(6)}")
  expect text.count("2 / 0") == 1 and text.contains("2 / 0 > {first},")
}

test "a result's first cause is one that broke it, and then the first by name and by expression" {
  (causes, first) = each(
    ("a = min(1 / 0, 5); t = a + 2 / 0", "2 / 0"),
    ("a = 1 / 0; B = 2 / 0; t = a + B", "2 / 0"),
    ("t = 9 / 0 + 10 / 0", "10 / 0"),
  )

  text = printed_for("{causes}; {copies(7)}")
  expect text.count("> r7") == 1 and text.ends_with(", {first} > r7")
}

test "contradictions are always printed, and don't count toward the limit of 12 trails"
    with Arithmetic = FaultyRoots {} {
  (results, blamed) = each((6, 12), (7, 8))
  disputes = "c = sqrt(49) + sqrt(-49); d = c; e = c + t; f = if(1 < 2, 0, sqrt(49))"
  text = printed_for("t = 1 / 0 + 2 / 0; {copies(results)}; {disputes}")
  expect text.count("sqrt") == 5 and text.count("/ 0") == blamed
}

test "each policy has its own limit of 12 trails, and the report adds up those left out" {
  expect report_on(four_results, "id,a,b,c,d\nP1,,,,\nP2,,,,1\nP3,,,,").starts_with("""
    Checked 3 policies: 3 broken, 0 more with hidden trouble.
    Trails left out as repeats: 18.

    1.  bad input in c  3 policies
    2.  bad input in b  3 policies
    3.  bad input in a  3 policies
    4.  bad input in d  2 policies
    """)
}

test "a report grows with causes plus results, and drops no cause, break or contradiction" (
  seed: u64,
) with Arithmetic = FaultyRoots {} {
  var rng = random.new(seed)
  written = model.read(samples.tangled_model(edit rng))
  policy = Policy { id: "P1", line: 2, inputs: samples.input_values() }
  run = tape.record(written, policy.inputs)
  trails = trail.trace_all(run, written.results)
  findings = report.investigate(written, [policy])
  printed = trails.filter(found => {
    text = wording.describe(written, policy, run, found)
    findings.groups.any(group => {
      group.origin.site == written.steps[found.start].site
        and group.cases.any(case => case.text == text)
    })
  })

  blamed = printed.filter(found => found.verdict is :blamed(_))
  causes = Set.of(blamed.map(found => found.start))
  expect blamed.size <= max(12, causes.size + written.results.size)

  for found in trails {
    expect printed.any(other => other.start == found.start)
    expect found.verdict is :blamed(_) or printed.has(found)
  }

  for target in written.results.filter(step => not run.entries[step].value.is_finite()) {
    expect printed.any(found => found.result == target and not found.is_hidden)
  }

  left_out = trails.size - printed.size
  expect (findings.written(written).lines().get(1) else "")
    == if left_out == 0 { "" } else { "Trails left out as repeats: {left_out}." }
}

// The count of trails left out, and then the result and the cause of each that's printed.
fn printed_for_projection(formulas: Str) -> Text {
  report_on("{over_n}; {formulas}", "id,n\nP1,20")
    .lines()
    .filter_map(line => match line.words().list() {
      ["Trails", "left", "out", _, _, count] => "{count}"
      ["P1", _, _, target, ..] => "{target}"
      ["BLAMED", cause, ..] => "from {cause},"
      else => none
    })
    .join(" ")
}

// Series r1 to r{count}, which are c from their own number's period on.
fn later_copies(count: Size) -> Text {
  List.filled_by(count, at => "r{at + 1}[t] = if(t > {at}, c[t], 0)").join("; ")
}

test "a series counts as one result, and a step in any period as one cause" {
  causes = "a[t] = 1 / 0; b[t] = 2 / 0; c[t] = a[t] + b[t]"
  expect printed_for_projection("{causes}; {later_copies(6)}").count("from") == 12
  expect printed_for_projection("{causes}; {later_copies(7)}")
    == "6. r1[1] from a[1], r2[2] from a[2], r3[3] from a[3], r4[4] from a[4], "
      + "r5[5] from a[5], r6[6] from a[6], r7[7] from a[7], r1[1] from b[1],"
}

test "of two causes with the same expression, the earlier is a result's first" {
  text = printed_for_projection("c[t] = (t - 15) / ((t - 15) * (t - 10)); {later_copies(7)}")
  expect text.count("from c[10]") == 7 and text.count("from c[15]") == 1
}
