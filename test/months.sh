#!/bin/sh
# Runs the built program, $PROGRAM, on a model that has formulas for each of 240 months. At an
# impossible age every month underflows, and breaks the reserve of every later one.
set -eu

awk 'BEGIN {
  print "input age, premium"
  print "p0 = 1"
  for (n = 1; n <= 240; n++) {
    print "p" n " = p" n - 1 " * exp(-0.00003 * 1.1 ^ (age + " n "/12) / 12)"
    print "reserve" n " = premium * " n " / p" n
  }
}' > months.model

awk 'BEGIN {
  print "policy,age,premium"
  for (n = 1; n <= 11; n++) print "P" n ",350,1000"
}' > policies.csv

cat > expected <<'END'
Checked 11 policies: 11 broken, 0 more with hidden trouble.
Trails left out as repeats: 312,851.
END

code=0
"$PROGRAM" months.model policies.csv > out || code=$?
test "$code" = 1
size=$(wc -c < out)
test "$size" -lt 10000000 || { echo "the report has $size bytes"; exit 1; }
head -2 out | diff expected -

# Every policy is still under each month's cause, and has a trail to each month's reserve.
test "$(grep -c 'underflow in p[0-9]*  *11 policies$' out)" = 240
test "$(grep '): reserve[0-9]* = Infinity$' out | sort -u | wc -l)" -eq $((11 * 240))
