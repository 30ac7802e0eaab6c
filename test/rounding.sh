#!/bin/sh
# Runs the built program, $PROGRAM, on the endowment example with its term rounded up, for 3,000
# policies whose ages have two decimals.
set -eu
model=$(dirname "$0")/../examples/endowment.model

sed 's/^years = .*/years = ceil(maturity_age - age)/' "$model" > rounded.model
awk 'BEGIN {
  print "policy,age,maturity_age,benefit,interest"
  for (n = 0; n < 3000; n++) printf "P%d,%d.%02d,60,50000,0.03\n", n, 30 + n / 100, n % 100
}' > policies.csv

"$PROGRAM" rounded.model policies.csv > out
echo 'Checked 3,000 policies, and found no trouble.' | diff - out

# A term isn't rounded unless the model says so, and only 30 of these ages are whole.
code=0
"$PROGRAM" "$model" policies.csv > out || code=$?
test "$code" = 1
grep -qx '1.  bad term in years  2,970 policies' out
