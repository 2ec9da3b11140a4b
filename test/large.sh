#!/bin/sh
# Runs the built program on far more than a workshop has: 300 flavors, a chain of 30 bases, 330
# ingredients and 100,000 lines each of book and of waste log, or twice that with a period.
set -eu

awk 'BEGIN {
  for (b = 0; b < 30; b++) {
    print "base Base " b " yields 10 kg\n5 kg Liquid " b
    if (b > 0) print "5 kg Base " b - 1
  }
  for (f = 0; f < 300; f++) print "flavor Flavor " f "\n4 kg Base " f % 30 "\n500 g Paste " f
}' > recipes

# Flavor 7 is left out, so that one batch of it stands out.
awk 'BEGIN {
  print "date,recipe,batches"
  for (i = 0; i < 100000; i++) if (i % 300 != 7) print "day " i % 365 ",Flavor " i % 300 "," (i % 7 + 1) / 4
}' > book

# Prints a stock count for the book's batches and `extra` of Flavor 7, each count out by up to
# `noise` of itself.
count() {
  awk -F, -v extra="$1" -v noise="$2" '
    function row(item, grams) { printf "%s,%.0f,,0\n", item, grams * (1 + noise * (2 * rand() - 1)) }
    BEGIN { srand(1) }
    NR > 1 { made[substr($2, 8)] += $3 }
    END {
      made[7] += extra
      print "item,opening,delivered,closing"
      for (f = 0; f < 300; f++) { row("Paste " f, made[f] * 500); drawn[f % 30] += made[f] * 4000 }
      for (b = 29; b >= 0; b--) {
        print "Base " b ",0,,0"
        row("Liquid " b, drawn[b] / 2)
        drawn[b - 1] += drawn[b] / 2
      }
    }' book
}

count 0 0 > stock
"$PROGRAM" recipes book stock > out
grep -q 'The count agrees with the book' out

# Every line has a reason of its own, and what's written off was delivered on top of the rest.
awk 'BEGIN {
  print "date,item,amount,reason"
  for (i = 0; i < 100000; i++) print "day " i % 365 "," (i % 2 ? "Base 3" : "Paste 5") ",20,tub " i
}' > waste
sed -E '/^(Base 3|Paste 5),/s/,,/,1000 kg,/' stock > delivered
"$PROGRAM" recipes book delivered --waste waste > out
grep -q '^Base 3  *1,000,000  tub 1, tub 3, ' out
grep -q 'The count agrees with the book' out

# Those same lines are dated in one week, and each is followed by one from another week.
run_on() {
  awk -F, -v OFS=, 'NR == 1 { print; next } {
    $1 = "2027-01-0" (4 + NR % 6); print
    $1 = (NR % 2 ? "2027-01-03" : "2027-01-11"); if (NR % 3 == 0) $2 = "Dropped " NR; print
  }' "$1"
}

run_on book > running_book
run_on waste > running_waste
"$PROGRAM" recipes running_book delivered --waste running_waste \
  --from 2027-01-04 --to 2027-01-10 > picked
head -n 1 picked | grep -qF '99,666 of 199,332 in the book, 100,000 of 200,000 in the waste log.'
tail -n +3 picked | cmp - out

count 3 0 > stock
"$PROGRAM" recipes book stock > out
grep -A1 'Best explanation' out | grep -q 'A. 3 batches of Flavor 7 made but not written down'

# The slowest cases are counts in which everything is out. If all of it is short, any base may be
# lost too.
count 0 0.9 > stock
"$PROGRAM" recipes book stock > out
grep -q 'Still unexplained' out

count 0 0 | awk -F, -v OFS=, 'BEGIN { srand(1) } NR > 1 { $2 = int($2 * (1.1 + rand())) } 1' > stock
"$PROGRAM" recipes book stock > out
grep -q 'gone, but not into any written flavor' out
