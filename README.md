# Trace a Broken Number

Follows an infinite or invalid result in an actuarial model back to the formula and inputs where the trouble began, and
groups the policies that share a cause. Each operation is done by a small C routine, which reads the floating-point
flags with `fetestexcept`.

    stet build
    tmp/main examples/reserves.model examples/policies.csv

That prints [examples/report.txt](examples/report.txt), which has trails like this one:

    P007 (line 8): reserve = Infinity
      inputs: age = 47, years = 120
      BLAMED   survival           exp(-hazard)                          exp(-2573.69) = 0               underflow flag
      carrier  endowment          discount * survival                   0.0288093 * 0 = 0
      carrier  fund_per_survivor  premium * annuity / endowment         36141.8 / 0 = Infinity          divide-by-zero flag
      carrier  reserve            fund_per_survivor * (1 - lapse_rate)  Infinity * 0.875508 = Infinity

Trouble is reported even if a later step hides it, as when a division turns an overflow into a zero. If a flag
contradicts its value or its operands, the step is marked DISPUTED, and nothing is blamed for that result.

It exits with 0 if it finds no trouble, 1 if it finds some, 2 if it can't run, and 3 if it withholds a verdict. Building
needs a C compiler, and the program needs the folder main.foreign beside it. The example model takes about a third of a
second for 5,000 policies.

## The model

    input age, premium              # columns of the policy table
    reserve = premium / survival    # formulas go in any order, and may run over several lines
    survival = exp(-0.00003 * 1.1 ^ age)

- The operators are `+ - * / ^`. As in mathematics, `-a ^ 2` is `-(a ^ 2)`, and `a ^ b ^ c` is `a ^ (b ^ c)`.
- The functions are `exp`, `ln`, `sqrt`, `abs`, `min`, `max` and `if(a < b, then, otherwise)`, whose test is one of
  `< <= > >= == !=`. Trouble in the branch that isn't taken doesn't count.
- The results are the formulas that no other formula uses. To make a result of another, add `shown = survival`.

The policy table is CSV with a header row. Its first column identifies the policy, and it has a column for each input.
A cell there holds a number, `inf` or `nan`, and a blank one counts as `nan`.

## How far to trust it

Proved, whatever the C routine answers:
- The flag check never accepts a flag beside a value that rules it out, or an infinity or a NaN that came from finite
  operands with no flag.
- A result that's infinite or not a number gets a trail. So does one that looks innocent but depends on such a step.
- A contradiction that was found behind a result gets a trail, and then nothing is blamed for that result.
- A blamed step is one that the result depends on. If it's blamed for an infinity or a NaN, its operands were finite.
- Grouping loses no trail, and puts two in one group exactly when they have the same step and the same cause.

Those are about the recorded steps of a policy, and the trails that are found in them. The rest is only tested:
- reading the model and the table, ordering the formulas, and recording each step's value, operands and contradiction
- the C routine, and that the flag check accepts its honest answers and catches flags that the operands rule out
- telling a false zero from a true one, which is also compared with exact arithmetic on generated models
- the list of carriers, the words and counts in the report, and the exit codes
