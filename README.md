# Trace a Broken Number

Follows an infinite or invalid result in an actuarial model back to the formula and inputs where the trouble began, and
groups the policies that share a cause. Each operation is done by a small C routine, which reads the floating-point
flags with `fetestexcept`.

    stet build
    tmp/main examples/reserves.model examples/policies.csv

That prints [examples/report.txt](examples/report.txt), which has trails like this one:

    P007 (line 8): reserve = Infinity
      inputs: age = 47, years = 120
      BLAMED   survival           exp(-hazard)                          exp(-2573.69) = 0               underflow flag
      carrier  endowment          discount * survival                   0.0288093 * 0 = 0
      carrier  fund_per_survivor  premium * annuity / endowment         36141.8 / 0 = Infinity          divide-by-zero flag
      carrier  reserve            fund_per_survivor * (1 - lapse_rate)  Infinity * 0.875508 = Infinity

Trouble is reported even if a later step hides it, as when a division turns an overflow into a zero. If a flag
contradicts its value or its operands, the step is marked DISPUTED, and nothing is blamed for that result. A very long
trail is cut down to its ends and its turning points.

### Guesses

Nobody knows what a blank cell or any other NaN should have been, so a number that stands in for one is a *guess*.

- A number that `min` or `max` gives in place of a NaN is a guess, whatever its size. So is the value of an `if` whose test
  has a NaN or a guess, unless the other branch truly has the same value. Such a test gets a row.
- Whatever is worked out from a guess is a guess, unless the other operand settles it alone, as a true zero does in a product.
- A step that would be blamed, but has a guess as an operand, is a carrier, and its row still shows its flag. The NaN's
  source takes the blame in its place, on a trail that's marked as hidden only if the step's would have been.
- Dividing a guess by a true zero still blames the division.

So with a blank `age`, `fund / (65 - min(age, 65))` blames only the blank.

### Repeats

A policy has a trail for each cause and each result that it reaches. If it has more than 12 blamed trails, only these are
printed:

- for each of its causes, the trail to that cause's first result;
- for each of its results, the trail from that result's first cause.

A trail that isn't marked as hidden comes first. After that they go by the ASCII order of the result's name, or of the name
of the cause's formula or input and then its expression. Contradictions are always printed. If any trails were left out, the
line after the tally counts them. In a projection, this applies once the periods have been cut down to one trail.

### Running it

It exits with 0 if it finds no trouble, 1 if it finds some, 2 if it can't run, and 3 if it withholds a verdict. Building
needs a C compiler, and the program needs the folder main.foreign beside it. The example model takes about a third of a
second for 5,000 policies. One with formulas for each of 480 months takes about 40 seconds for 3,000. If every one of
240 months underflows for eleven policies, the report has under 4 MB, and takes about a second and 20 MB of memory. A
projection takes about as long as the same model written out by hand, since nearly all the time goes on calling C.

## The model

    input age, premium              # columns of the policy table
    reserve = premium / survival    # formulas go in any order, and may run over several lines
    survival = exp(-0.00003 * 1.1 ^ age)

- The operators are `+ - * / ^`. As in mathematics, `-a ^ 2` is `-(a ^ 2)`, and `a ^ b ^ c` is `a ^ (b ^ c)`.
- The functions are `exp`, `ln`, `sqrt`, `abs`, `min`, `max`, `floor`, `ceil`, `round` and `if(a < b, then, otherwise)`,
  whose test is one of `< <= > >= == !=`. Trouble in the branch that isn't taken doesn't count. An input or a formula may
  have a function's name.
- `floor(x)` rounds down to a whole number, `ceil(x)` rounds up, and `round(x)` gives the nearest, with a half going away
  from zero. Each takes just one argument. A whole number, an infinity or a NaN comes back as it was, and a zero has the
  sign of `x`, so `ceil(-0.5)` is -0. Dropping a fraction raises no flag, and isn't a cause of trouble.
- The results are the formulas that no other formula uses. To make a result of another, add `shown = survival`.

The policy table is CSV with a header row. Its first column identifies the policy, and it has a column for each input.
A cell there holds a number, `inf` or `nan`, and a blank one counts as `nan`. If the header has just one column, an empty
line between it and the last line that isn't empty is a policy with a blank cell. All other empty lines are skipped, so
blanks at the very end of such a table can't be seen, unless they're written as `""`.

### Projections

    input age, term, fund
    project t to term               # one such line, anywhere, with any two names
    q[t] = min(1, (age + t) / 100)
    alive[0] = 1
    alive[t] = alive[t - 1] * (1 - q[t - 1])
    share[t] = fund / alive[t]

[examples/endowment.model](examples/endowment.model) has a reserve that runs backward from maturity. On
examples/endowment.csv it gives [examples/endowment_report.txt](examples/endowment_report.txt).

- The term is an input, or a formula that depends on no series. It isn't rounded unless the model says so. For ages with
  two decimals, write `years = ceil(round((maturity_age - age) * 100) / 100)`, since a plain `ceil` can add a year.
- `x[t] = ...` defines a *series*, with a value for each period from 0 to the policy's own term. It may have one end
  formula, `x[0]` or `x[term]`, which gives that period instead.
- Any formula may read `x[0]`, `x[term]` and `sum(x)`, which adds from period 0 upward. A series may also read `t` and
  `x[t]`. A `[t]` formula may read `x[t - 1]` if its own series has a `[0]` formula, and `x[t + 1]` if it has a `[term]` one.
- Anything else is refused, and so is a model in which a value depends on itself for the term of some policy in the table.
- A series that no other formula uses is a result. So is each formula in a circle that nothing outside it uses, and so is
  the term. Reading `x[0]` or `x[term]` isn't a use of `x`. Any other read is, including `sum(x)`.
- Unless its term is a whole number from 0 to 1,200 and isn't a guess, a policy counts as broken, and only its results that
  depend on no series are traced. If that term is infinite, NaN or a guess, whatever made it so is blamed. Otherwise its
  last step is blamed for a *bad term*.

The same step going wrong in the same way is one cause, whatever the period or the term, and so are the additions of one
`sum`. A policy gets one blamed trail for each cause and result, with a series as one result. That's one that isn't hidden
if there is one, and then the one with the fewest periods between cause and result (none unless both are in series), the
earliest cause and the earliest result:

    P1 (line 2): share[3] = Infinity
      broken at: t = 3-5
      inputs: age = 98, term = 5, fund = 10
      BLAMED  share[3]  fund / alive[t]  10 / 0 = Infinity  divide-by-zero flag

`broken at` lists every period in which the result is infinite or NaN, for any cause. A trail that begins in a series
lists the inputs behind the term too.

## Limits

- An underflow that breaks nothing isn't reported, since tiny probabilities underflow all the time. That's so even if it
  makes a result wrong: `exp(-746) / exp(-740)` gives 0 in place of 0.00248, and gets an all-clear.
- A contradiction withholds all blame for that one result of that one policy, even for trouble that has nothing to do
  with it. The policy's other results keep their verdicts.
- A second cause may show only once the blank is filled in. With a blank `age`, `sqrt(-1 - min(age, 65))` blames only the
  blank, though no real age would mend it.
- A cause with no guess as an operand is still blamed, even if a guess let it through. With a blank `age`,
  `if(age < 55, 1, exp(800))` blames the overflow as well as the blank, though an age of 40 would break nothing.
- Apart from guesses, damage isn't followed through ordinary numbers, and there's no second run in wider numbers, so blame
  can land too late.
  With an underflowed `s`, each of these blames its last step and doesn't mention `s`: `1 / (if(s > 0, 7, 3) - 3)`,
  `sqrt(if(s > 0, 1, -1))`, `sqrt(ceil(s) - 1)`, `1 / (1000 - 1000 * (1 - s))` and `1 / (ln(s) - ln(0.9 * s))`. So does
  `1 / 0 ^ if(s > 0, 0, 1)`, since a false 1 is taken to be close to 1. So do `1 / round(if(s > 0, 7, 0))` and
  `1 / round(ceil(s))`, since a false zero is taken to be close to zero. A test such as `s * 1e300 > 1e-100` is believed.
- A quotient that's rounded to 1 counts as a true 1. With a logistic rate `q = e / (1 + e)` and a huge `e`, `fund / (1 - q)`
  blames the division and doesn't mention `q`.
- A tie with a false value is always in doubt, since the tracer doesn't know which way the value is off. So
  `1 / if(s >= 0, 0, 1)` blames `s` and not the division, though the zero is a true one. So does `1 / floor(s)`.
- A false value can take all the blame for a mistake in the model. `ln(-s)` blames only an underflowed `s`, though no
  positive `s` would mend it. With both rates at 1e-18, `1 / ((1 + i) - (1 + g))` blames two roundings and not the division.
- A trail has no row for a step inside a formula that turns an infinity into a NaN. `1 / (exp(800) / exp(801))` goes from
  the overflow straight to `1 / NaN = NaN`.
- Rounding works on the float, and not on the decimal that it stands for. `64.01 - 44.01` is 20.000000000000007, so its
  `ceil` is 21. Projections gives the safe way to round a term.
- A term of -0 is projected as 0. So if the term is rounded up, a policy that's less than a period past maturity isn't
  reported.
- A `sum` in a series' formula is added up once, unless one of its own additions goes wrong. Then it's added up again for
  each period, which at a term of 1,200 takes about 4 seconds and 700 MB for that policy. Giving it a formula of its own,
  as in `total = sum(x)`, avoids that.
- One broken policy can take gigabytes, if each period makes a new NaN that many series use. With about 35 series over
  1,200 periods, such a policy takes 2.9 GB, where a sound one takes 59 MB.
- If the process that runs C is killed, the program says so, prints no report and exits with 101.

## How far to trust it

The proofs hold whatever the C routine answers. They cover runs that finish, and don't rule out a crash. They begin once
the model has been turned into steps, with any projection written out for its term, and the table has been read. They end
with which trails are printed, and under which cause. What a printed trail says after its policy's id and line is only
tested.

Some words that are used below:
- A value is *broken* if it's infinite or NaN.
- A *false zero* is zero only because of an underflow or an infinity, and a *false 1* has lost a small quantity, as
  `1 + 1e-18` has. What's worked out from them can be false too. Any other zero or 1 is *true*.
- *Damage* is what a broken or false value passes on to the steps that use it.
- Each period of a series counts as a result of its own, until *Periods* below chooses among their trails.

**Proved**
- *The record.* Each policy is run on its own inputs. Each step gets the operands that the model gives it, and is judged by
  the value and flags that C returned for just that operation.
- *The flag check* disputes a flag that the value rules out, and a broken value that came from finite operands with no flag.
  - For `+ - * /` with no flag, it accepts a right answer that isn't zero, tiny or broken. It disputes any answer where
    finite operands should have given a broken one.
  - For `floor`, `ceil` and `round`, it disputes every flag, and accepts any finite answer that has none.
- *False values.* A false zero or a false 1 passes its damage on in each case that src/blame_rules.stet lists, such as a
  product, `1 - x`, a tie in `max` or in a comparison, and a division by it. A step that such damage explains isn't blamed.
  - An `if` that gives 0, 1 or a broken value passes on the damage in its test, unless the other branch truly has that
    value too.
  - A true zero times a false value is a true zero. A finite numerator is never at fault for a division by a true zero.
  - A false zero or a false 1 stays false if `floor` or `ceil` leaves it as it was. A finite number that they change, or
    that goes through `round`, passes no damage on to a finite answer.
- *Guesses.* A step that has a guess as an operand is never blamed, unless it divides by a true zero. Any blame that it
  would have had goes to the sources of the NaNs behind its operands. A value is a guess just when the rules under Guesses
  and in NOTES.md say so, but following a NaN through a power, as in `1.1 ^ age` with a blank `age`, is only tested.
- *Trails.* A broken result gets a trail, and so does one that looks innocent but depends on a broken step. Each step that
  began the damage behind that break gets its own trail, even if all that it made was a false zero, unless the result
  depends on a contradiction. Some of those trails may then be left out, as *Periods* and *Repeats* say. A result is only
  searched for causes if it, or some period of it, depends on a broken step or a contradiction.
- *Blame* goes to no other step, but for a bad term. A step that's blamed for a broken value had finite operands. A cause
  that's named for a flag is only given if that flag was raised. A `floor`, `ceil` or `round` that raised no flag is blamed
  for nothing but a bad term.
- *Carriers* are exactly the steps that took the damage toward a break, or took what broke toward the result, even if it
  was hidden by then. A blamed trail is marked as hidden just when its cause neither broke the result nor made it a bad
  term.
- *Contradictions.* Each one that's found gets a trail, and nothing is blamed for a result that depends on it.
- *Terms.* A policy is projected just when its term is a whole number from 0 to 1,200 and isn't a guess. Otherwise it
  counts as broken, its term is blamed as Projections says, and its other trails stay as they were.
- *Periods.* A projected policy gets one trail for each cause and result that any period calls for, and it's the best by
  the order under Projections. Nothing is blamed that tracing each period alone wouldn't blame. A series that's broken in
  any period keeps a trail that isn't marked as hidden.
- *Repeats.* However many trails are left out, each cause of a policy keeps one, each broken result keeps one that isn't
  marked as hidden, and every contradiction is kept. Those that are kept are just the ones that Repeats names, in the
  order that they had. Which name or expression comes first is only tested.
- *The report.* Each trail that's kept is printed under the heading of its cause, and begins with its own policy's id and
  line. Two trails are in one group exactly when they have the same cause at the same place in the model, and a group
  holds nothing else. The tally's counts of policies are exact, and so is the total of trails left out.

**Only tested**
- Reading the model and the table, and turning the formulas into steps, so that one cause is one step. On generated
  models, shuffling the formulas changes no value, trail or group, nor which trails are printed. A generated column has the
  same policies alone as beside another, but for empty lines at its end.
- Writing a projection out, including which formulas are results, that the term is one, and what's refused. Generated
  projections are compared with the same models written out by hand, for their values, results, causes, carriers and
  circles. On those, each policy has the same trails alone as in a table of mixed terms, and the `broken at` lines name
  just the broken periods. Adding a formula that just reads `x[0]` or `x[term]` takes away no result and no cause.
- That a policy is projected over the right number of periods. Reading the term is tried on all 1,201 good ones.
- The C routine, including that it clears the flags, and the rest of the flag check: underflows, the other operations,
  and that an honest flag is accepted. These are tried at the edges of the range, with each flag flipped in turn.
- The values of `floor`, `ceil` and `round`, which come from C. On numbers of every size, and on each side of whole numbers
  and halves, they're whole, in order, of the right sign and the same as in fractions.
- That a value is called false just when it is. Every operation, and `if` with every test, is compared with arithmetic in
  fractions, on all pairs of 23 awkward values and on generated models. The comparison skips what floats can't show: how
  a tie should have gone, an error that cancels out, whether a number that overflowed was even, a false value that's far
  from its true size, and other rounding. The limits above and [NOTES.md](NOTES.md) say what the tracer does with those.
- That the rule on guesses does its job. On generated models, whatever is blamed beside a blank still goes wrong when the
  blank is filled in six ways. The test skips a filling that changes the sign of a settled zero, or makes a NaN of it.
- The words of a heading and of a trail, including its BLAMED row, which carriers get a row and how a long trail is cut.
  The order of the groups, their counts of policies, how the tally and the total left out are printed, and the exit codes.
- That each `floor`, `ceil` and `round` in a trail is right for the numbers shown. Generated rows are read back and compared
  with fractions.
- Speed, including that a division by zero in a branch that isn't taken doesn't slow a run.
- A contradiction is only tested with a stand-in for C, since the real routine doesn't give any.

**Checked at run time:** every flag that C reports, and that a step's operands come before it. A step that broke that
rule would stop the program.
