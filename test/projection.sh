#!/bin/sh
# Runs the built program, $PROGRAM, on a projection over the longest terms. Every cause recurs in
# hundreds of periods and reaches hundreds more, and a sum is read in each period.
set -eu

cat > months.model <<'END'
input age, months, premium
project t to months
alive[0] = 1
alive[t] = alive[t - 1] * exp(-0.00003 * 1.1 ^ (age + t / 12) / 12)
weight[t] = alive[t] / sum(alive)
reserve[months] = 0
reserve[t] = reserve[t + 1] + premium / alive[t]
END

# Every other policy has an impossible age.
awk 'BEGIN {
  print "policy,age,months,premium"
  for (n = 0; n < 40; n++) print "P" n "," (n % 2 ? 350 : 20) "," 1200 - n ",1000"
  print "P40,20,1201,1000"
}' > policies.csv

cat > expected <<'END'
Checked 41 policies: 21 broken, 0 more with hidden trouble.

1.  underflow in alive  20 policies
2.  bad term in months  1 policy
END

code=0
"$PROGRAM" months.model policies.csv > out || code=$?
test "$code" = 1
head -4 out | diff expected -

# Each policy has one trail, which lists all the periods before its own term.
test "$(grep -c BLAMED out)" = 21
for n in 1 19 39; do
  grep -A1 "^  P$n " out | grep -qx "    broken at: t = 0-$((1199 - n))"
done
