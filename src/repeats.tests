import random
import ./arithmetic { Arithmetic }
import ./helpers { FaultyRoots, report_on }
import ./model
import ./policies { Policy }
import ./report
import ./samples
import ./tape
import ./trail
import ./wording

const four_results = """
  input d, c, b, a
  total = a + b + c + d
  tax = total * 0.2
  net = total * 0.8
  gross = total * 1.1
  capped = min(total, 5)
  """

test "of 16 trails, just the first for each cause and for each result is printed" {
  expect report_on(four_results, "id,a,b,c,d\nP1,,,,") == """
    Checked 1 policy: 1 broken, 0 more with hidden trouble.
    Trails left out as repeats: 9.

    1.  bad input in d  1 policy
    2.  bad input in c  1 policy
    3.  bad input in b  1 policy
    4.  bad input in a  1 policy

    == 1. bad input in d
    On line 1 of the model, d is blank, infinite or not a number in the table.

      P1 (line 2): gross = NaN
        inputs: d = NaN
        BLAMED   d      d              NaN
        carrier  total  a + b + c + d  NaN + NaN = NaN
        carrier  gross  total * 1.1    NaN * 1.1 = NaN

    == 2. bad input in c
    On line 1 of the model, c is blank, infinite or not a number in the table.

      P1 (line 2): gross = NaN
        inputs: c = NaN
        BLAMED   c      c              NaN
        carrier  total  a + b + c + d  NaN + NaN = NaN
        carrier  gross  total * 1.1    NaN * 1.1 = NaN

    == 3. bad input in b
    On line 1 of the model, b is blank, infinite or not a number in the table.

      P1 (line 2): gross = NaN
        inputs: b = NaN
        BLAMED   b      b              NaN
        carrier  total  a + b + c + d  NaN + NaN = NaN
        carrier  gross  total * 1.1    NaN * 1.1 = NaN

    == 4. bad input in a
    On line 1 of the model, a is blank, infinite or not a number in the table.

      P1 (line 2): tax = NaN
        inputs: a = NaN
        BLAMED   a      a              NaN
        carrier  total  a + b + c + d  NaN + NaN = NaN
        carrier  tax    total * 0.2    NaN * 0.2 = NaN

      P1 (line 2): net = NaN
        inputs: a = NaN
        BLAMED   a      a              NaN
        carrier  total  a + b + c + d  NaN + NaN = NaN
        carrier  net    total * 0.8    NaN * 0.8 = NaN

      P1 (line 2): gross = NaN
        inputs: a = NaN
        BLAMED   a      a              NaN
        carrier  total  a + b + c + d  NaN + NaN = NaN
        carrier  gross  total * 1.1    NaN * 1.1 = NaN

      P1 (line 2): capped = 5, which looks innocent
        inputs: a = NaN
        BLAMED   a       a              NaN
        carrier  total   a + b + c + d  NaN + NaN = NaN
        carrier  capped  min(total, 5)  min(NaN, 5) = 5  hides it
    """
}

test "12 trails are all printed" {
  expect report_on(four_results, "id,a,b,c,d\nP1,,,,1") == """
    Checked 1 policy: 1 broken, 0 more with hidden trouble.

    1.  bad input in c  1 policy
    2.  bad input in b  1 policy
    3.  bad input in a  1 policy

    == 1. bad input in c
    On line 1 of the model, c is blank, infinite or not a number in the table.

      P1 (line 2): tax = NaN
        inputs: c = NaN
        BLAMED   c      c              NaN
        carrier  total  a + b + c + d  NaN + 1 = NaN
        carrier  tax    total * 0.2    NaN * 0.2 = NaN

      P1 (line 2): net = NaN
        inputs: c = NaN
        BLAMED   c      c              NaN
        carrier  total  a + b + c + d  NaN + 1 = NaN
        carrier  net    total * 0.8    NaN * 0.8 = NaN

      P1 (line 2): gross = NaN
        inputs: c = NaN
        BLAMED   c      c              NaN
        carrier  total  a + b + c + d  NaN + 1 = NaN
        carrier  gross  total * 1.1    NaN * 1.1 = NaN

      P1 (line 2): capped = 5, which looks innocent
        inputs: c = NaN
        BLAMED   c       c              NaN
        carrier  total   a + b + c + d  NaN + 1 = NaN
        carrier  capped  min(total, 5)  min(NaN, 5) = 5  hides it

    == 2. bad input in b
    On line 1 of the model, b is blank, infinite or not a number in the table.

      P1 (line 2): tax = NaN
        inputs: b = NaN
        BLAMED   b      b              NaN
        carrier  total  a + b + c + d  NaN + 1 = NaN
        carrier  tax    total * 0.2    NaN * 0.2 = NaN

      P1 (line 2): net = NaN
        inputs: b = NaN
        BLAMED   b      b              NaN
        carrier  total  a + b + c + d  NaN + 1 = NaN
        carrier  net    total * 0.8    NaN * 0.8 = NaN

      P1 (line 2): gross = NaN
        inputs: b = NaN
        BLAMED   b      b              NaN
        carrier  total  a + b + c + d  NaN + 1 = NaN
        carrier  gross  total * 1.1    NaN * 1.1 = NaN

      P1 (line 2): capped = 5, which looks innocent
        inputs: b = NaN
        BLAMED   b       b              NaN
        carrier  total   a + b + c + d  NaN + 1 = NaN
        carrier  capped  min(total, 5)  min(NaN, 5) = 5  hides it

    == 3. bad input in a
    On line 1 of the model, a is blank, infinite or not a number in the table.

      P1 (line 2): tax = NaN
        inputs: a = NaN
        BLAMED   a      a              NaN
        carrier  total  a + b + c + d  NaN + 1 = NaN
        carrier  tax    total * 0.2    NaN * 0.2 = NaN

      P1 (line 2): net = NaN
        inputs: a = NaN
        BLAMED   a      a              NaN
        carrier  total  a + b + c + d  NaN + 1 = NaN
        carrier  net    total * 0.8    NaN * 0.8 = NaN

      P1 (line 2): gross = NaN
        inputs: a = NaN
        BLAMED   a      a              NaN
        carrier  total  a + b + c + d  NaN + 1 = NaN
        carrier  gross  total * 1.1    NaN * 1.1 = NaN

      P1 (line 2): capped = 5, which looks innocent
        inputs: a = NaN
        BLAMED   a       a              NaN
        carrier  total   a + b + c + d  NaN + 1 = NaN
        carrier  capped  min(total, 5)  min(NaN, 5) = 5  hides it
    """
}

test "a report grows with causes plus results, and drops no cause, break or contradiction" (
  seed: u64,
) with Arithmetic = FaultyRoots {} {
  var rng = random.new(seed)
  written = model.read(samples.tangled_model(edit rng))
  policy = Policy { id: "P1", line: 2, inputs: samples.input_values() }
  run = tape.record(written, policy.inputs)
  trails = trail.trace_all(run, written.results)
  findings = report.investigate(written, [policy])
  printed = trails.filter(found => {
    text = wording.describe(written, policy, run, found)
    findings.groups.any(group => {
      group.origin.step == found.start and group.cases.any(case => case.text == text)
    })
  })

  blamed = printed.filter(found => found.verdict is :blamed(_))
  causes = Set.of(blamed.map(found => found.start))
  expect blamed.size <= max(12, causes.size + written.results.size)

  for found in trails {
    expect printed.any(other => other.start == found.start)
    expect found.verdict is :blamed(_) or printed.has(found)
  }

  for target in written.results.filter(step => not run.entries[step].value.is_finite()) {
    expect printed.any(found => found.result == target and not found.is_hidden)
  }

  left_out = trails.size - printed.size
  expect (findings.written(written).lines().get(1) else "")
    == if left_out == 0 { "" } else { "Trails left out as repeats: {left_out}." }
}
