# Trace a Broken Number

This command is for an actuary whose model gives infinity, or NaN (not a number), for a few policies out of thousands. You
give it your formulas and your policy table. It follows each broken result back to the formula and the inputs where the
trouble began, and it groups the policies that share a cause.

## Running it

You need Stet and a C compiler. The model in [examples/first.model](examples/first.model) shares a fund among survivors:

    input fund, force, years
    survival = exp(-force * years)
    share = fund / survival

The table in [examples/first.csv](examples/first.csv) has one sound policy, one with an impossible force of mortality, and
one with a blank:

    policy,fund,force,years
    P1,1000,0.02,30
    P2,1000,25,40
    P3,,0.02,30

From the top of this project, build the program, and run it on the model and the table:

    stet build
    tmp/main examples/first.model examples/first.csv

It prints this report:

    Checked 3 policies: 2 broken, 0 more with hidden trouble.

    1.  bad input in fund      1 policy
    2.  underflow in survival  1 policy

    == 1. bad input in fund
    On line 1 of the model, fund is blank, infinite or not a number in the table.

      P3 (line 4): share = NaN
        inputs: fund = NaN
        BLAMED   fund   fund             NaN
        carrier  share  fund / survival  NaN / 0.548812 = NaN

    == 2. underflow in survival
    On line 2 of the model, exp(-force * years) is too small for a 64-bit float.

      P2 (line 3): share = Infinity
        inputs: force = 25, years = 40
        BLAMED   survival  exp(-force * years)  exp(-1000) = 0       underflow flag
        carrier  share     fund / survival      1000 / 0 = Infinity  divide-by-zero flag

For a larger example, run it on examples/reserves.model and examples/policies.csv, which gives
[examples/report.txt](examples/report.txt).

The program exits with 0 if it finds no trouble, 1 if it finds some, 2 if it can't run, and 3 if it withholds a verdict. If
you move it, keep the folder main.foreign beside it.

## Reading the report

The report begins with a tally of the policies and a list of the causes. Under each cause are its *trails*. A trail shows
how that cause reached one result of one policy, so a policy with several causes is listed under each of them.

- A value is *broken* if it's infinite or NaN.
- A *step* is one operation in a formula, or the reading of one input. Each row of a trail is a step.
- The BLAMED row is the step where the trouble began. A *carrier* only passed the trouble along, and a later step in the
  blamed formula itself says "then". A very long trail is cut down to its ends and its turning points.
- A *flag* is the processor's own signal that an operation overflowed, underflowed, divided by zero or was invalid. A small
  C routine does each operation, and reads its flags with `fetestexcept`.
- Trouble is *hidden* if a later step covers it up, as when a division turns an overflow into an innocent zero. It's still
  reported.
- A *contradiction* is a flag that disagrees with its step's value or operands. The step is marked DISPUTED, and the
  tracer withholds its verdict, so nothing is blamed for that result.

## How blame is decided

### False zeros and damage

In the example, the division is what gave P2 an infinite share, but it isn't blamed. Its divisor should have been a tiny
positive number, and was zero only because `exp` underflowed.

- A *false zero* is zero only because of an underflow or an infinity, as in `exp(-1000)` or `1 / exp(1000)`.
- A *false 1* has lost a small quantity, as `1 + 1e-18` has.
- What's worked out from a false value can be false too. Any other zero or 1 is *true*.
- *Damage* is what a broken or false value passes on to the steps that use it.

The tracer follows damage back to the step where it began, and blames that step. A division by a true zero is blamed itself.
[NOTES.md](NOTES.md) has the finer rules.

### Guesses

Nobody knows what a blank cell or any other NaN should have been, so a number that stands in for one is a *guess*. With a
blank `age`, `min(age, 65)` is a guess of 65, so `fund / (65 - min(age, 65))` blames only the blank.

- A number that `min` or `max` gives in place of a NaN is a guess, whatever its size. So is the value of an `if` whose test
  has a NaN or a guess, unless the other branch truly has the same value. Such a test gets a row.
- Whatever is worked out from a guess is a guess, unless the other operand settles it alone, as a true zero does in a product.
- A step that would be blamed, but has a guess as an operand, is a carrier, and its row still shows its flag. The NaN's
  source takes the blame in its place, on a trail that's marked as hidden only if the step's would have been.
- Dividing a guess by a true zero still blames the division.

### Repeats

A policy has a trail for each cause and each result that it reaches. If it has more than 12 blamed trails, only these are
printed:

- for each of its causes, the trail to that cause's first result;
- for each of its results, the trail from that result's first cause.

A trail that isn't marked as hidden comes first. After that they go by the ASCII order of the result's name, or of the name
of the cause's formula or input and then its expression. Contradictions are always printed. If any trails were left out, the
line after the tally counts them. In a projection, this applies once the periods have been cut down to one trail.

## Writing a model

A model is a text file that names its inputs and gives its formulas.

    input age, premium              # columns of the policy table
    reserve = premium / survival    # formulas go in any order, and may run over several lines
    survival = exp(-0.00003 * 1.1 ^ age)

- The operators are `+ - * / ^`. As in mathematics, `-a ^ 2` is `-(a ^ 2)`, and `a ^ b ^ c` is `a ^ (b ^ c)`.
- The functions are `exp`, `ln`, `sqrt`, `abs`, `min`, `max`, `floor`, `ceil`, `round` and `if(a < b, then, otherwise)`,
  whose test is one of `< <= > >= == !=`. Trouble in the branch that isn't taken doesn't count. An input or a formula may
  have a function's name.
- `floor(x)` rounds down to a whole number, `ceil(x)` rounds up, and `round(x)` gives the nearest, with a half going away
  from zero. Each takes just one argument. A whole number, an infinity or a NaN comes back as it was, and a zero has the
  sign of `x`, so `ceil(-0.5)` is -0. Dropping a fraction raises no flag, and isn't a cause of trouble.
- The results are the formulas that no other formula uses. To make a result of another, add `shown = survival`.

### The policy table

The policy table is CSV with a header row. Its first column identifies the policy, and it has a column for each input.
A cell there holds a number, `inf` or `nan`, and a blank one counts as `nan`. If the header has just one column, an empty
line between it and the last line that isn't empty is a policy with a blank cell. All other empty lines are skipped, so
blanks at the very end of such a table can't be seen, unless they're written as `""`.

### Projections

A projection works its formulas out for each period of a policy's *term*.

    input age, term, fund
    project t to term               # one such line, anywhere, with any two names
    q[t] = min(1, (age + t) / 100)
    alive[0] = 1
    alive[t] = alive[t - 1] * (1 - q[t - 1])
    share[t] = fund / alive[t]

[examples/endowment.model](examples/endowment.model) has a reserve that runs backward from maturity. On
examples/endowment.csv it gives [examples/endowment_report.txt](examples/endowment_report.txt).

- The term is an input, or a formula that depends on no series. It isn't rounded unless the model says so. For ages with
  two decimals, write `years = ceil(round((maturity_age - age) * 100) / 100)`, since a plain `ceil` can add a year.
- `x[t] = ...` defines a *series*, with a value for each period from 0 to the policy's own term. It may have one end
  formula, `x[0]` or `x[term]`, which gives that period instead.
- Any formula may read `x[0]`, `x[term]` and `sum(x)`, which adds from period 0 upward. A series may also read `t` and
  `x[t]`. A `[t]` formula may read `x[t - 1]` if its own series has a `[0]` formula, and `x[t + 1]` if it has a `[term]` one.
- Anything else is refused, and so is a model in which a value depends on itself for the term of some policy in the table.
- A series that no other formula uses is a result. So is each formula in a circle that nothing outside it uses, and so is
  the term. Reading `x[0]` or `x[term]` isn't a use of `x`. Any other read is, including `sum(x)`.
- A term has to be a whole number from 0 to 1,200, and mustn't be a guess. A policy with any other term counts as broken,
  and only its results that depend on no series are traced. If that term is infinite, NaN or a guess, whatever made it so is
  blamed. Otherwise its last step is blamed for a *bad term*.

The same step going wrong in the same way is one cause, whatever the period or the term, and so are the additions of one
`sum`. A policy gets one blamed trail for each cause and result, and a whole series counts as one result. The tracer
prefers a trail that isn't hidden. Among those, it takes the one with the fewest periods between cause and result, which
is none unless both are in series. After that it takes the earliest cause, and then the earliest result. Here's a
trail from the model above:

    P1 (line 2): share[3] = Infinity
      broken at: t = 3-5
      inputs: age = 98, term = 5, fund = 10
      BLAMED  share[3]  fund / alive[t]  10 / 0 = Infinity  divide-by-zero flag

`broken at` lists every period in which the result is infinite or NaN, for any cause. A trail that begins in a series
lists the inputs behind the term too.

## Limits

### What isn't reported

- An underflow that breaks nothing isn't reported, since tiny probabilities underflow all the time. That's so even if it
  makes a result wrong: `exp(-746) / exp(-740)` gives 0 in place of 0.00248, and gets an all-clear.
- A contradiction withholds all blame for that one result of that one policy, even for trouble that has nothing to do
  with it. The policy's other results keep their verdicts.
- A second cause may show only once a blank is filled in. With a blank `age`, `sqrt(-1 - min(age, 65))` blames only the
  blank, though no real age would mend it.
- A trail has no row for a step inside a formula that turns an infinity into a NaN. `1 / (exp(800) / exp(801))` goes from
  the overflow straight to `1 / NaN = NaN`.
- A term of -0 is projected as 0. So if the term is rounded up, a policy that's less than a period past maturity isn't
  reported.

### Where it can mislead

- A cause with no guess as an operand is still blamed, even if a guess let it through. With a blank `age`,
  `if(age < 55, 1, exp(800))` blames the overflow as well as the blank, though an age of 40 would break nothing.
- Apart from guesses, damage isn't followed through ordinary numbers, and there's no second run in wider numbers, so blame
  can land too late. With an underflowed `s`, each of these blames its last step and doesn't mention `s`:
  - `1 / (if(s > 0, 7, 3) - 3)`, `sqrt(if(s > 0, 1, -1))`, `sqrt(ceil(s) - 1)`, `1 / (1000 - 1000 * (1 - s))` and
    `1 / (ln(s) - ln(0.9 * s))`.
  - `1 / 0 ^ if(s > 0, 0, 1)`, since a false 1 is taken to be close to 1.
  - `1 / round(if(s > 0, 7, 0))` and `1 / round(ceil(s))`, since a false zero is taken to be close to zero.
- A test such as `s * 1e300 > 1e-100` is believed, even if `s` underflowed.
- A quotient that's rounded to 1 counts as a true 1. With a logistic rate `q = e / (1 + e)` and a huge `e`, `fund / (1 - q)`
  blames the division and doesn't mention `q`.
- A tie with a false value is always in doubt, since the tracer doesn't know which way the value is off. So
  `1 / if(s >= 0, 0, 1)` blames `s` and not the division, though the zero is a true one. So does `1 / floor(s)`.
- A false value can take all the blame for a mistake in the model. `ln(-s)` blames only an underflowed `s`, though no
  positive `s` would mend it. With both rates at 1e-18, `1 / ((1 + i) - (1 + g))` blames two roundings and not the division.
- Rounding works on the float, and not on the decimal that it stands for. `64.01 - 44.01` is 20.000000000000007, so its
  `ceil` is 21. [Projections](#projections) gives the safe way to round a term.

### Time and memory

The model in examples/reserves.model takes about a third of a second for 5,000 policies. One with formulas for each of 480
months takes about 40 seconds for 3,000. If every one of 240 months underflows for eleven policies, the report has under
4 MB, and takes about a second and 20 MB of memory. A projection takes about as long as the same model written out by hand,
since nearly all the time goes on calling C.

- A `sum` in a series' formula is added up once, unless one of its own additions goes wrong. Then it's added up again for
  each period, which at a term of 1,200 takes about 4 seconds and 700 MB for that policy. Giving it a formula of its own,
  as in `total = sum(x)`, avoids that.
- One broken policy can take gigabytes, if each period makes a new NaN that many series use. With about 35 series over
  1,200 periods, such a policy takes 2.9 GB, where a sound one takes 59 MB.
- If the process that runs C is killed, the program says so, prints no report and exits with 101.

## How far to trust it

Some of the program's rules are proved, which means that the compiler has checked them for every model and every policy.
The rest are only tested, on chosen and generated examples.

The proofs begin once the table has been read and the model has been turned into steps, with any projection written out for
its term. They end with which trails are printed, and under which cause. They hold whatever the C routine answers. They
cover runs that finish, and don't rule out a crash.

### What is proved

**No broken result is missed.**
- Every broken result gets a printed trail that isn't marked as hidden. A series gets one if any of its periods is broken.
- A result that looks innocent gets a trail too, if it depends on a broken step.
- Each cause of such a break is printed at least once for that policy, unless a contradiction withholds the blame.

**Blame goes to where the trouble began.**
- Apart from a bad term, a step is blamed only if it began damage that led to a break behind the result.
- A step that's blamed for a broken value had finite operands. A cause that's named for a flag had that flag raised.
- The carriers are exactly the steps that took the damage toward a break, or took what broke toward the result.
- A blamed trail is marked as hidden just when its cause neither broke the result nor is blamed for a bad term there.
- A false zero or a false 1 passes its damage on in the cases that src/blame_rules.stet lists, such as a product, `1 - x`
  and a division by it. A step that such damage explains isn't blamed.
- A step with a guess as an operand is never blamed, unless it divides by a true zero. The NaN's source is blamed instead.

**The flags are checked.**
- Each policy is run on its own inputs, and each step is judged by the value and flags that C gave for that one operation.
- A flag is disputed if the value rules it out. So is a broken value that came from finite operands with no flag.
- Every contradiction that's found is printed, and nothing is blamed for a result that depends on it. In a series, that
  goes period by period.

**Projections follow their rules.**
- A policy is projected just when its term is a whole number from 0 to 1,200 and isn't a guess. Otherwise it counts as
  broken, and its term is blamed as [Projections](#projections) says.
- Each cause and result gets the best of its periods' trails, by the order that's given there. Nothing is blamed that
  wouldn't be if each period were traced alone.

**The report matches what was found.**
- Only the trails that [Repeats](#repeats) allows are left out. Each of the others is printed under its own cause, with its
  own policy's id and line.
- Two trails are in one group exactly when they have the same cause at the same place in the model.
- The tally's counts of policies are exact, and so is the count of trails left out.

Some finer rules are proved too, on rounding, on `if` and on which values are guesses. `stet prove --list-claims` lists all
the claims.

### What is only tested

- **Reading the model and the table** is only tested, and so is turning the formulas into steps. On generated models,
  shuffling the formulas changes no value, trail or group.
- **Writing a projection out** is only tested. That includes which formulas are results, what's refused, and that a policy
  gets the right number of periods. Generated projections are compared with the same models written out by hand, and each
  policy has the same trails alone as in a table of mixed terms.
- **The C routine** is only tested, including that it clears the flags, and its values for `floor`, `ceil` and `round`.
- **The rest of the flag check** is only tested. That includes underflows, and that a correct flag is accepted. It's tried
  at the edges of the range, with each flag flipped in turn. Contradictions are tested with a stand-in for C, since the real
  routine doesn't give any.
- **That a value is called false just when it is** is only tested, by comparing every operation with arithmetic in
  fractions. The comparison skips what floats can't show: how a tie should have gone, an error that cancels out, whether a
  number that overflowed was even, a false value that's far from its true size, and other rounding.
- **That the rule on guesses does its job** is only tested. On generated models, whatever is blamed beside a blank still
  goes wrong when the blank is filled in six ways. The test skips a filling that changes the sign of a settled zero, or
  makes a NaN of it. Following a NaN through a power, as in `1.1 ^ age` with a blank `age`, is only tested too.
- **What a trail says** after its policy's id and line is only tested. That includes its BLAMED row, its `broken at` line,
  the digits that it shows, which carriers get a row and how a long trail is cut.
- **The rest of the report** is only tested: the words of the headings and the tally, the order of the groups and their
  counts of policies, which name or expression comes first among repeats, and the exit codes.
- **Speed** is only tested, including that a division by zero in a branch that isn't taken doesn't slow a run.

### What is checked on every run

The program checks every flag that C reports. It also checks that a step's operands come before it, and would stop if they
didn't.
