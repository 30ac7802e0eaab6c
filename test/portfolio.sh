#!/bin/sh
# Runs the built program, $PROGRAM, on tables of a realistic size.
set -eu
model=$(dirname "$0")/../examples/reserves.model

# Of 5,000 policies, seven have an impossible age, three earn no interest, one earns next to none,
# and two have an exit fee that overflows.
awk 'BEGIN {
  print "policy,age,years,premium,interest,exit_fee"
  for (n = 1; n <= 5000; n++) {
    age = n % 700 == 0 ? 400 : 20 + n % 50
    interest = n % 1501 == 0 ? 0 : n == 77 ? "1e-18" : 0.01 + n % 7 / 200
    exit_fee = n % 2003 == 0 ? 90000 : n % 400
    print "P" n "," age "," 1 + n % 30 "," 500 + n "," interest "," exit_fee
  }
}' > policies.csv

cat > expected <<'END'
Checked 5,000 policies: 11 broken, 2 more with hidden trouble.

1.  underflow in survival          7 policies
2.  invalid operation in annuity   3 policies
3.  overflow in lapse_rate         2 policies
4.  rounding to 1 in accumulation  1 policy
END

code=0
"$PROGRAM" "$model" policies.csv > out || code=$?
test "$code" = 1
head -6 out | diff expected -
test "$(grep -c BLAMED out)" = 13

# Every policy fails here, and a reader that stops early ends the program quietly.
awk -F, -v OFS=, 'NR > 1 { $2 = 400 } { print }' policies.csv > ancient.csv
test "$("$PROGRAM" "$model" ancient.csv | grep -c 'BLAMED  *survival')" = 5000
"$PROGRAM" "$model" ancient.csv 2> err | head -1 | grep -q '5,000 broken'
test ! -s err
