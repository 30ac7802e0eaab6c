# Notes

README.md explains the words that are used here, such as *guess*, *damage* and *false zero*.

## Rules that must always hold
1. Every result that comes out infinite or not a number gets a printed trail that shows what broke it, however many trails
   are left out. In a series, every broken period is named.
2. Blame goes to the step where the trouble began. A formula that only passed it along is a carrier, and is never blamed.
3. An overflow that a result depends on is reported, even if the result looks innocent.
4. If a flag and its value contradict each other, I'm told so, and nothing is blamed on that trail.
5. The flags that I'm shown belong to that one operation, and are never left over from an earlier one.
6. Policies are grouped together exactly when they share a cause. Each cause of a policy has a trail in its group, however
   many trails are left out.
7. The order in which I write my formulas changes no result, nor which trails are printed.
8. No policy is projected over a term that's a guess, or put under a cause that only a guess brought about. The one
   exception is a cause in a branch that a guess chose, which is among README.md's limits.
9. A projected policy has the same values and causes as if its term and results were written out by hand. No other policy's
   term changes its trails.
10. Adding a formula that just reads `x[0]` or `x[term]` never takes away a result, or a cause of any policy.
11. For a finite `x`, `floor`, `round` and `ceil` each give a whole number, and `floor(x) <= round(x) <= ceil(x)`.
12. Every `floor`, `ceil` and `round` in a trail is right for the numbers shown.

## Other rules

### False values
- A number that underflowed but didn't reach zero is treated like a false zero, until it's scaled back into range.
  If a quotient or a product scales it to exactly 1, that 1 is false.
- A sum in which 1 swallows the other number, such as `1 + 1e-18`, is blamed if `1 - x` or `ln(x)` then gives a zero that
  breaks a result. So is an `exp` or a power that's rounded to exactly 1. Other rounding isn't followed, so the zero in
  `100 + 1e-18 - 100` counts as a true one, and so does the 1 in `0.3 + 0.7` or a cell of 0.99999999999999999999.
- A power of -1 is false if its exponent is.
- If `min` or `max` has a tie between a false value and a true one, it's taken to have chosen the false one.
  If it drops a NaN in favor of 0 or 1, that 0 or 1 is false.
- `floor` or `ceil` of a false zero or a false 1 is false, since that's a tie with the point where its answer jumps. `round`
  of one is true. So is any of the three on a number that underflowed but didn't reach zero.
- The test in an `if` is in doubt if it has a NaN, or a tie with a false value, as `s > 0` does when `s` underflowed. If the
  `if` then gives 0, 1, an infinity or a NaN, that's followed back through the test, unless the other branch truly has
  the same value. A branch that's a guess never truly has it.

### Guesses
- The other operand settles a value alone, so that it isn't a guess, in just these cases: `0 * x` and `0 / x` if they give
  zero, `x ^ 0` and `1 ^ x`. That 0 or 1 has to be a true one. A power that drops a NaN gives no guess either.
- A NaN's source is the cause of the step where it first appeared. An infinity that was later added to it isn't one.
- A step that a guess excuses gets a row if it would have been blamed, even inside a formula. In a trail that's cut, it can
  be among those that are only counted.
- A guess of zero that's divided by a true zero is blamed as an invalid operation, since that's the flag that it raises.

### The report
- Any infinity or NaN that a result depends on is reported, even one that `min`, `max` or a comparison was meant to drop.
- A contradiction in a branch that wasn't taken is reported too, and gives exit code 3, but withholds no other verdict.
- An expression that's written twice in one formula is one step, shown with the line where it first appears. In two
  formulas it's two steps, and so two causes. A series' end formula and its `[t]` formula are two formulas.
- When repeats are left out, two causes in one formula are put in order by their whole expressions, with each run of
  whitespace as one space, as a group's heading shows them. If those are the same, the earlier period comes first, and then
  a sum's earlier addition.
- Contradictions are listed first, and then the causes that reach the most policies. Causes that tie, and carriers that
  don't depend on each other, come in an order that can change if the formulas are moved.
- In a group, a policy's trails come in the order that their results are first defined, and that includes the term.
- A trail of more than 30 rows is cut down to its first four, its last three, the first where a value breaks and the last
  that hides one, with a count of those in between. Which carriers those are can change if the formulas are moved.
- A trail lists the inputs behind its first step in full. Other values are shown to six digits, unless they'd look like 1,
  are the exponent of a negative base, or are the bad term that the trail leads to. If a row's `floor`, `ceil` or `round` of
  its operand as shown wouldn't be its answer as shown, that row gives both numbers in full, and moves no other row.

### What's refused
- A number in the model or the table that would be read as infinity or as a false zero, such as 1e999, is refused.
- A table with no policies is refused. Ids may repeat, since each trail gives the policy's line too.
- A formula that's nested about 1,000 deep is refused, so that it can't overflow the stack.
- A value depends on all that its formula reads, in either branch of an `if`. A circle with no series in it is refused
  whatever the terms are.

### Projections
- The period's name can't also be an input's or a formula's. An end formula may read `t` and `x[t]`, for its own period.
- A read of `x[0]` or `x[term]` can close a circle, though it isn't a use. The formulas of a circle that nothing outside it
  uses are results even if it lies within a larger circle that is used.
- A period of a series that isn't a result is only traced if a result used it.
- In a series, a contradiction withholds the blame for just the periods that used it, and each of those gets its own trail.
  One behind the term withholds the blame for a bad term too.
- The trails to a term that's a guess, from the NaNs behind it, aren't marked as hidden. Other trouble that's hidden behind
  a bad term still gets its trail, which doesn't call the term innocent.
- A bad term does no damage to the formulas that use it, so they're judged as if there were no `project` line.
- A sum over a term of 0 is just period 0. Of the additions of one `sum` that go wrong in the same way, the first is the
  earliest cause. A `sum` in a series' formula belongs to the period that it's worked out for.
