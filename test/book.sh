#!/bin/sh
# Runs the built program on books that reach the limits.
set -eu

header=day,time,phone,action,slip,fisher,species,kg,missed_by

# Checks that the book is refused, at this line, with nothing printed.
expect_refusal() {
  code=0
  "$PROGRAM" --book book.csv > out 2> err || code=$?
  [ "$code" -eq 2 ]
  [ ! -s out ]
  grep -qF "line $1:" err
}

# A phone uses every serial number, on the most fishers and species. It corrects every slip and
# withdraws every other one, and the office misses one change in a thousand.
awk -v header=$header 'BEGIN {
  print header
  for (i = 0; i < 99999; i++) {
    missed = i % 1000 < 1 ? "1" : ""
    printf "1,06:00,2,land,%d,f%d,s%d,999.99,\n", i, i % 10000, i % 100
    printf "2,06:00,2,correct,%d,f%d,s%d,1,%s\n", i, i % 10000, i % 100, missed
    if (i % 2 == 1) printf "3,06:00,2,withdraw,%d,,,,%s\n", i, i % 1000 == 1 ? "1" : ""
  }
}' > book.csv
"$PROGRAM" --book book.csv --battery 0 --statement > out
[ "$(grep -c ',10,10.00$' out)" -eq 5000 ]
[ "$(wc -l < out)" -eq 5001 ]

# Whole lists would take 80,769 texts.
"$PROGRAM" --book book.csv --battery 0 > out
grep -qF "Every phone has the book's 50,000 catches." out
[ "$(awk '$1 == "all" { print $2 }' out)" -le 200 ]

echo "4,06:00,2,land,one more,f0,s0,1," >> book.csv
expect_refusal 249999

# One slip has the most corrections, and the office misses the last.
awk -v header=$header 'BEGIN {
  print header
  print "1,06:00,2,land,A1,Rahima,ilish,125,"
  for (i = 1; i < 100000; i++) print "1,07:00,2,correct,A1,Rahima,ilish,21.5,"
  print "1,07:00,2,correct,A1,Rahima,ilish,12.5,1"
}' > book.csv
"$PROGRAM" --book book.csv --battery 0 --statement > out
printf 'fisher,species,catches,kg\nRahima,ilish,1,12.50\n' | diff - out

echo "1,08:00,2,correct,A1,Rahima,ilish,1," >> book.csv
expect_refusal 100003
