#!/bin/sh
# Runs the built program on far more stamps than a collector has, and checks the list.
set -eu

# Takes the totals and the number of stamps that are expected, and then perhaps a favorite.
expect_total() {
  timeout 30 "$PROGRAM" mine.csv sets.csv ${3:+--favorite "$3"} > out \
    || { echo "failed, or took over 30 s"; exit 1; }
  total=$(tail -n 1 out)
  [ "$total" = "In all: missing $1" ] || { echo "expected $1, but got: $total"; exit 1; }
  rows=$(grep -c '^  GB ' out || true)
  [ "$rows" = "$2" ] || { echo "expected $2 stamps on the list, but got $rows"; exit 1; }
}

start_files() {
  echo stamp,perforation,watermark,quantity > mine.csv
  echo set,stamp,description,perforation,watermark,optional > sets.csv
}

# 100,000 designs with three slots each. She has the rare copy of all, and the common one of half.
start_files
awk 'BEGIN {
  for (n = 0; n < 100000; n++) {
    print "GB " n ",14,Rare,1" >> "mine.csv"
    if (n % 2) print "GB " n ",14,Common,1" >> "mine.csv"
    print "Basic " int(n / 10) ",GB " n ",1d red,14,," >> "sets.csv"
    print "Special " int(n / 10) ",GB " n ",1d red,,Rare," >> "sets.csv"
    print "Special " int(n / 10) ",GB " n ",1d red,,,yes" >> "sets.csv"
  }
}'
expect_total '50000 of 200000 mandatory, 100000 of 100000 optional' 150000

# Each of those is on the list once, under its set and in the catalog's order. Where she has only
# the rare copy, the two mandatory slots demand as much as each other, so the earlier row gets it.
awk '/^[^ ].*: missing/ { set = $1 " " $2 } /^  GB / { print set, $2, $NF }' out > listed
awk 'BEGIN {
  for (n = 0; n < 100000; n++) {
    if (n % 2 == 0) print "Special " int(n / 10) ":", n, "Rare"
    print "Special " int(n / 10) ":", n, "(optional)"
  }
}' > expected
cmp expected listed

# A favorite wins its five rare copies from the earlier rows, and no other set is touched.
expect_total '50000 of 200000 mandatory, 100000 of 100000 optional' 150000 'special 9999'
[ "$(grep '^Basic' out)" = 'Basic 9999: missing 5 of 10 mandatory' ]
grep -qx 'Special 9999: missing 0 of 10 mandatory, 10 of 10 optional' out

# The same catalog, with a slip in every row of the inventory. Each gets its hints, and the rows with
# a misspelled watermark still fill the slots that demand only a perforation.
echo stamp,perforation,watermark,quantity > mine.csv
awk 'BEGIN { for (n = 0; n < 100000; n++) print "gb" n ",,,1\nGB " n ",P14,Rre " n ",1" }' >> mine.csv
expect_total '100000 of 200000 mandatory, 100000 of 100000 optional' 200000
grep '^      Check' out > listed
awk 'BEGIN {
  for (n = 0; n < 100000; n++) {
    name = "      Check the name: line " 2 * n + 2 " of your inventory has \"gb" n "\"."
    print name
    print "      Check the spelling: line " 2 * n + 3 " of your inventory has \"Rre " n "\"."
    print name
  }
}' > expected
cmp expected listed

# One design in 2,500 varieties, and 5,000 slots that compete for them.
start_files
awk 'BEGIN {
  for (n = 0; n < 2500; n++) {
    print "GB 1," 10 + n % 50 ",W" int(n / 50) ",1" >> "mine.csv"
    print "Any " n ",GB 1,1d red,,," >> "sets.csv"
    if (n % 2) print "Perf " n ",GB 1,1d red," 10 + int(n / 50) ",," >> "sets.csv"
    else print "Mark " n ",GB 1,1d red,,W" int(n / 50) "," >> "sets.csv"
  }
}'
expect_total '2500 of 5000 mandatory' 2500

# Prints a row as many times as its first argument says.
repeat() { awk -v count="$1" -v row="$2" 'BEGIN { while (count--) print row }'; }

# A row for each copy. Each of the later slots needs a copy that an earlier one has taken.
start_files
{ repeat 3000 'GB 1,14,Star,1'; repeat 3000 'GB 1,16,Star,1'; } >> mine.csv
{ repeat 3000 'A,GB 1,,,Star,'; repeat 3000 'B,GB 1,,14,,'; } >> sets.csv
expect_total '0 of 6000 mandatory' 0

# A favorite that accepts any variety picks first, and then has to swap every copy that it took.
start_files
{ repeat 3000 'GB 1,14,Star,1'; repeat 3000 'GB 1,16,Star,1'; } >> mine.csv
{ repeat 3000 'A,GB 1,,14,,'; repeat 3000 'B,GB 1,,,,'; } >> sets.csv
expect_total '0 of 6000 mandatory' 0 B

# Whatever two sets demand, and whichever copies come first, the time stays far below the limit.
# There are enough copies for both sets, but only if the first leaves the second those that it needs.
for first_demand in , 14, ,Star; do
  for second_demand in 14, ,Star 14,Star; do
    for order in cat tac; do
      case $first_demand in 14,) other=14,Crown ;; *) other=16,Star ;; esac
      start_files
      { repeat 3000 'GB 1,14,Star,1'; repeat 3000 "GB 1,$other,1"; } | $order >> mine.csv
      { repeat 3000 "A,GB 1,,$first_demand,"; repeat 3000 "B,GB 1,,$second_demand,yes"; } >> sets.csv
      expect_total '0 of 3000 mandatory, 0 of 3000 optional' 0
    done
  done
done
