#!/bin/sh
# Runs the built program on books whose landings go on while the phones are texting.
set -eu

# Takes the landings a day, the days, and the hours from 06:00 that each day's are spread over.
write_book() {
  awk -v n="$1" -v days="$2" -v hours="$3" 'BEGIN {
    print "day,time,phone,action,slip,fisher,species,kg,missed_by"
    for (i = 0; i < n * days; i++) {
      t = 360 + int(i % n * hours * 60 / n)
      printf "%d,%02d:%02d,%d,land,%d,Rahima,rui,1,\n", i / n + 1, t / 60, t % 60, i % 4 + 1, i
    }
  }' > book.csv
}

texts_sent() { awk '$1 == "all" { print $2 }' out; }

expect_at_most() { [ "$2" -le "$1" ] || { echo "$3: expected $1 at most, but got $2"; exit 1; }; }

for landings in 500 5000 20000; do
  for hours in 14 16 18; do
    write_book $landings 1 $hours
    "$PROGRAM" --book book.csv --loss 0 --repeats 0 --battery 0 --timeline > out
    expect_at_most 24 "$(texts_sent)" "texts for $landings landings over $hours hours"
    grep -q '^day 1 18:00  2 -> 1: 13 evaluations' out
  done
done

# A month on a poor network. Whole lists would take 10,500 texts.
write_book 500 28 12
for seed in $(seq 10); do
  "$PROGRAM" --book book.csv --limit 70 --loss 50 --battery 10 --days 60 --seed "$seed" > out$seed &
done
wait
for seed in $(seq 10); do
  mv out$seed out
  grep -qF "Every phone has the book's 14,000 catches." out
  early=$(awk '$1 == "day" && $4 == 1 && $2 <= 28' out | wc -l)
  late=$(awk '$1 == "day" && $4 == 1 && $2 > 28' out | wc -l)
  expect_at_most "$early" "$late" "the office's recoveries after day 28, with seed $seed"
  expect_at_most 10499 "$(texts_sent)" "texts for a month, with seed $seed"
done

# What's saved on such days mustn't be paid for on ordinary ones.
total=0
for seed in $(seq 100); do
  "$PROGRAM" --seed "$seed" > out
  total=$((total + $(texts_sent)))
done
expect_at_most 2731 $total "texts for 100 default runs"
