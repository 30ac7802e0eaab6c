#!/bin/sh
# Times the built program, $PROGRAM, on a model with three results for each of 480 months. Every
# policy divides by zero once, in a branch that isn't taken, which should cost next to nothing.
set -eu

awk 'BEGIN {
  print "input age, premium, months\np0 = 1"
  for (n = 1; n <= 480; n++) {
    print "p" n " = p" n - 1 " * exp(-0.00003 * 1.1 ^ (age + " n "/12) / 12)"
    print "due" n " = if(months > " n ", premium / (months - " n "), 0)"
    print "reserve" n " = due" n " / p" n "\nincome" n " = due" n " * p" n "\nfee" n " = due" n " * 0.02"
  }
}' > guarded.model

awk 'BEGIN {
  print "id,age,premium,months"
  for (n = 0; n < 40; n++) print "P" n "," 20 + n ",1000," 120 + n
}' > book.csv

# Saves the model's report in the file out, and prints the milliseconds of processor time it took.
timed() {
  ("$PROGRAM" "$1" book.csv > out || test $? = 1; times) | awk -F '[ms]' 'END { print int(1000 * (60 * $1 + $2)) }'
}

# This one does as much arithmetic, but never divides by zero.
sed 's|/ (months|/ max(1, months|' guarded.model > plain.model
plain=$(timed plain.model)
grep -qx 'Checked 40 policies, and found no trouble.' out

# Adds a line to the guarded model, and checks the tally and the time.
expect_quick() {
  { cat guarded.model; echo "$1"; } > longer.model
  taken=$(timed longer.model)
  grep -qx "$2" out
  test "$taken" -le $((3 * plain)) || { echo "with '$1' it took $taken ms, against $plain"; exit 1; }
}

expect_quick '' 'Checked 40 policies, and found no trouble.'
expect_quick 'project t to months' 'Checked 40 policies, and found no trouble.'

# Nor does one broken result make the sound ones slow.
expect_quick 'load = 1 / 0' 'Checked 40 policies: 40 broken, 0 more with hidden trouble.'
