# Reviews

## 2027-01-06, at ed82042

**No bug found.**

### What was tried
- 3,000 random projections of 12 policies each, with blanks, sums, `if` and rounding, against an evaluator written apart
  from the program. The tally, the exit code, which results get a trail and the `broken at` lines all agreed. Shuffling a
  model's lines changed no cause or blamed row, and garbling its text gave no panic. Where the blame lands was only
  checked by hand, on the cases in this file and some like them.
- Each arithmetic operation and function on 150,000 pairs of numbers, half of them aimed at the edges of overflow and
  underflow. No honest flag was disputed.
- Tables with a byte-order mark, CR or CRLF, blank lines, quoted line breaks, stray quotes, ragged rows, repeated headers,
  Latin-1 text and odd numbers. Each was read rightly or refused with exit code 2. Also a pipe, a folder, swapped
  arguments and a full disk.
- Names such as `sum`, `if`, `floor` and `project`, rounding at the halves and at -0, terms of 0, -1, 1,200 and 1,201, sums
  that overflow or are rounded to 1, and a circle through periods.

### For the owner to decide
These follow README.md and NOTES.md or aren't ruled out by them, but could hurt a user. Each was seen in the built program.

1. **A guessed term can put a policy under a cause that it doesn't have.** In examples/endowment.model, write
   `years = min(maturity_age - age, 100)`, and give a policy `age` 40 and a blank `maturity_age`. It's projected for 100
   years and listed under "division by zero in per_survivor", while the blank's trail says that 100 "looks innocent". With
   65 in the blank there's no trouble. NOTES.md allows this under Projections, but its rule 8 says that no policy is put
   under a cause that only a guess brought about. Should a guessed term be projected? Rule 8 doesn't mention the settled
   limit either, by which `if(age < 55, 1, exp(800))` blames the overflow for a blank `age`.
2. **`ceil(maturity_age - age)` can add a year with no warning.** Ages of 44.01 and 64.01 give a term of 21, and the
   endowment example then finds no trouble. In floats, that happens to 672 of the 4,000 two-decimal ages from 20 to 59.99
   that are just 20 years from maturity. README.md's way round it is right for all 4,000, but under Projections it still
   suggests the plain form. Should it?
3. **A policy that's just past maturity is no longer a bad term, once the model uses `ceil`.** Ages of 60.5 and 60 give a
   term of -0, which is projected as 0, and the endowment example finds no trouble. Is -0 a good term?
4. **An underflow that makes a result wrong, but leaves it finite, gets an all-clear.** With `a` = 746,
   `exp(-a) / exp(-740)` should be 0.00248. Its numerator underflows to 0, and the report says "found no trouble". A ratio
   of two survival probabilities has this form. Should a zero like that be reported, as one from an overflow is?
5. **Blame can land too late.** With `s = exp(-745)`, `1 / (1000 - 1000 * (1 - s))` blames the division, and says that its
   operand "is exactly zero". With `s = exp(-800)`, `sqrt(ceil(s) - 1)` is blamed as an invalid operation, though it would
   be 0 but for the underflow. Neither trail mentions `s`.
6. **One broken policy can take gigabytes, which README.md doesn't say.** Take the endowment example by months, with
   `qx[t] = 0.00003 * 1.1 ^ (age + t / 12)` and `q[t] = 1 - (1 - qx[t]) ^ (1 / 12)`, which is a new NaN in each month past
   age 109. Add 30 series like `o1[t] = reserve[t] * 3 + alive[t] * benefit / (1 + interest) - premium * q[t]`. Over 1,200
   months, a policy takes 59 MB at age 5, which is sound, 1.4 GB at age 60, and 2.9 GB and 6 seconds at age 350.
7. **A monthly book takes over a minute.** Without those 30 series, 3,000 sound policies with terms of 10 to 40 years took
   76 seconds. README.md's warning about a `sum` that overflows inside a series also holds: 5 seconds for one policy.

### What's called proved
- README.md called the whole rule on guesses proved, but no claim says what a power does with a NaN, as in `1.1 ^ age` with
  a blank `age`. In a scratch copy whose power forgot the blank, the claims of `passes_guess` and of src/tape.stet were
  still proved, and one generated test failed. The program gets that case right.
- It said that the proofs end with the printed trails. Of a trail's text, they cover just the policy's id and line.
- It said that nothing is blamed for a result that depends on a contradiction. In a series, that holds period by period.

## 2027-01-06, at c8a360a

**One bug, of speed. No wrong answer was found.**

### Bug: an `if` that guards a division makes a sound book ten times slower
This is a model written out for 480 months, with three results a month, and 1,000 sound policies:

    awk 'BEGIN {
      print "input age, premium, months\np0 = 1"
      for (n = 1; n <= 480; n++) {
        print "p" n " = p" n - 1 " * exp(-0.00003 * 1.1 ^ (age + " n "/12) / 12)"
        print "due" n " = if(months > " n ", premium / (months - " n "), 0)"
        print "reserve" n " = due" n " / p" n "\nincome" n " = due" n " * p" n "\nfee" n " = due" n " * 0.02"
      }
    }' > guarded.model
    awk 'BEGIN {
      print "id,age,premium,months"
      for (n = 0; n < 1000; n++) print "P" n "," 20 + n % 40 ",1000," 120 + n % 360
    }' > book.csv
    tmp/main guarded.model book.csv

Each policy divides by zero once, in the month when it matures, and only in the branch that isn't taken.

- **The right answer** is an all-clear in about 20 seconds. README.md says that trouble in such a branch doesn't count, that
  nearly all the time goes on calling C, and that a projection takes about as long as the same model written out by hand.
  An `if` is the usual way to guard a division, so a real book would meet this on every run.
- **The program** gives the all-clear after **226 seconds**. These three runs do as much arithmetic, and also find no trouble:

  | Change | Seconds |
  |-|-|
  | Every policy's `months` is 600, so no branch divides by zero | 19 |
  | The divisor is `max(1, months - n)`, which changes no result | 22 |
  | The guarded model is written as a projection to 480 | 24 |

  With one result a month, 100 policies took 8.4 seconds with the bare divisor, and 2.0 with `max`.

### What else was tried
- The words of a report, which the last review didn't check in bulk. 3,000 random projections of 8 policies each gave about
  20,000 trails and 69,000 rows, cut trails among them. Each row's name, period, expression, operands and value agreed with an
  evaluator written apart from the program. So did each trail's line, inputs and last row, each heading's line and kind of
  cause, and the groups' counts and order. That doesn't show that the right step was blamed, or that no row is missing.
- Where the blame lands, by hand, on 16 small models in which guesses, false zeros, false 1s, sums and bad terms meet.
- Running the program through a link, from the PATH, with no environment, with its output closed, without main.foreign, and
  with the process that runs C killed partway. None gave a wrong report.
- 500,000 policies (33 seconds, 157 MB), a chain of 200,000 formulas, a sum of 1,200 terms, and `if` nested 990 and 1,100 deep.

### For the owner to decide
These follow README.md and NOTES.md or aren't ruled out by them, but could hurt a user. Each was seen in the built program.
They're numbered on from the last review's, which still stand.

8. **Asking for one period of a series stops the others from being checked.** On E001 and E002, the endowment example
   reports that `per_survivor` is infinite for `t = 21-25`. Add `opening = per_survivor[0]`, and it says "found no trouble",
   since the series is no longer a result. Should a series that's only read at an end stay a result, or get a warning?
9. **A logistic rate that's rounded to 1 is taken for a true 1.** With `e = exp(0.12 * (age - 100))`, `q = e / (1 + e)` and a
   mistyped age of 450, `fund / (1 - q)` blames the division, says that its operand "is exactly zero", and doesn't mention
   `q`. NOTES.md follows a rounding to 1 only in a sum, an `exp` or a power. This is a usual law of mortality at high ages.
   Should a quotient count too?
10. **An underflow can take the blame for a mistake in the model.** With `s = exp(-a)`, `ln(-s)` is an invalid operation for
    `a` = 700, but is blamed only on `s` for 800, though no `s` would mend it. Likewise, `1 / ((1 + i) - (1 + g))` with both
    rates at 1e-18 blames two roundings, and not the division by what's truly zero. README.md's limits say that blame can land
    too late, but give just ties as a way for it to land too early.
11. **A trail doesn't show where an infinity became a NaN, if that's inside a formula.** With `a` = 800,
    `1 / (exp(a) / exp(a + 1))` goes from `exp(800) = Infinity` straight to `1 / NaN = NaN`. The division that raised the
    invalid flag has no row.
12. **In a table with just one column, a blank cell is skipped.** It's taken for a blank line, so ages of 1, blank and 2 give
    "Checked 2 policies, and found no trouble". With an id column, the blank is reported.
13. **The exit code is 101 if the process that runs C is killed.** No report is printed, and the error is explained, but
    README.md lists only 0 to 3.
