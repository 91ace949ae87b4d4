#!/bin/sh
# Runs the built program on very long price lists, and checks what it says to buy.
set -eu

# Takes the last two lines that are expected, and then any options.
expect_ending() {
  printf '%s\nIn all: %s\n' "$1" "$2" > expected
  shift 2
  timeout 30 "$PROGRAM" mine.csv sets.csv --offers offers.csv "$@" > out \
    || { echo "failed, or took over 30 s"; exit 1; }
  tail -n 2 out | diff expected -
}

start_files() {
  echo stamp,perforation,watermark,quantity > mine.csv
  echo set,stamp,description,perforation,watermark,optional > sets.csv
  echo dealer,stamp,perforation,watermark,quantity,price > offers.csv
}

# 25,000 designs with four slots and four offers each. The copy at 2.50 frees her own for the second
# slot, the third needs one at 999,999,999.99, and the optional one takes the copy at 0.01.
start_files
awk 'BEGIN {
  for (n = 0; n < 25000; n++) {
    stamp = "GB " n
    print stamp ",16,Crown,1" >> "mine.csv"
    print "Perforations " n % 999 "," stamp ",,16,," >> "sets.csv"
    print "Watermarks," stamp ",,,Crown," >> "sets.csv"
    print "Rarities," stamp ",,imperf,Anchor," >> "sets.csv"
    print "Spares," stamp ",,,,yes" >> "sets.csv"
    print "Adams," stamp ",14,Crown,1000000000000,40" >> "offers.csv"
    print "Dealer " n "," stamp ",16,Star,1000000000000,2.5" >> "offers.csv"
    print "Baker," stamp ",imperf,Anchor,1000000000000,999999999.99" >> "offers.csv"
    print "Cole," stamp ",imperf,?,1000000000000,0.01" >> "offers.csv"
  }
}'
expect_ending 'Spend 25000000062500.00' \
  'gains 75000, then missing 0 of 75000 mandatory, 0 of 25000 optional'
[ "$(grep -c '^Worth a look: .* from Cole at 0.01$' out)" = 25000 ]

# Her want list, once she has added what she was told to buy, is empty.
awk '/^  [0-9]/ { print $2 " " $3 "," $4 "," $5 "," $6 }' out | cat mine.csv - > after.csv
"$PROGRAM" after.csv sets.csv > out
echo 'In all: missing 0 of 75000 mandatory, 0 of 25000 optional' | diff - out

expect_ending 'Spend 62750.00 of 999999999.99' \
  'gains 50000, then missing 25000 of 75000 mandatory, 0 of 25000 optional' --budget 999999999.99
expect_ending 'Spend 25002.49 of 25002.49' \
  'gains 10249, then missing 40000 of 75000 mandatory, 24751 of 25000 optional' --budget 25002.49

# A favorite changes which set has her own copies, and so which one gains, but not what's bought.
grep '^  [0-9]' out > bought
expect_ending 'Spend 25002.49 of 25002.49' \
  'gains 10249, then missing 40000 of 75000 mandatory, 24751 of 25000 optional' --budget 25002.49 \
  --favorite watermarks
grep '^  [0-9]' out | cmp bought -
[ "$(grep -c '^Watermarks: ' out)" = 0 ]
[ "$(grep -c 'counted in: Watermarks$' out)" = 10249 ]

# One design, with 3,000 offers that could each fill all of 6,000 slots. The cheapest is the last.
start_files
awk 'BEGIN {
  for (n = 0; n < 3000; n++) {
    print "Adams,GB 1,14,W" n ",1000000000000," 3000 - n >> "offers.csv"
    print "A,GB 1,,,,\nB,GB 1,,14,,yes" >> "sets.csv"
  }
}'
expect_ending 'Spend 6000.00' 'gains 6000, then missing 0 of 3000 mandatory, 0 of 3000 optional'
