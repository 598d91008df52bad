#!/bin/sh
# Runs the built program while entries wait on paper for dead phones, which should take no time.
set -eu

# Each run takes under a second, so 10 seconds of processor time leaves room for a slow machine.
run_out_of_days() {
  code=0
  (ulimit -t 10 && exec "$PROGRAM" "$@") > out 2> err || code=$?
  [ "$code" -eq 1 ] || { echo "$*: expected exit code 1, but got $code"; exit 1; }
}

run_out_of_days --catches 50000 --missed 0 --battery 20 --recharge 720h --timeline --statement
grep -qF incomplete err
diff - out <<END
day 1 00:50  phone 3's battery dies
day 1 03:09  phone 4's battery dies
day 1 03:31  phone 1's battery dies
day 1 16:40  phone 2's battery dies

fisher,species,catches,kg
END

# A month of landings, for phones that are never recharged.
awk 'BEGIN {
  print "day,time,phone,action,slip,fisher,species,kg,missed_by"
  for (i = 0; i < 14000; i++) {
    t = 360 + int(i % 500 * 720 / 500)
    printf "%d,%02d:%02d,%d,land,%d,Rahima,rui,1,\n", i / 500 + 1, t / 60, t % 60, i % 4 + 1, i
  }
}' > month.csv
run_out_of_days --book month.csv --recharge 9000h --days 365

# Nor does paper cost time if some phones are on and texting, or if the dead ones come back.
for phones in 2 4 9; do
  for recharge in 2000h 9000h; do
    for seed in 1 2 3; do
      run_out_of_days --phones $phones --recharge $recharge --seed $seed --days 365 \
        --catches 50000 --battery 20 --loss 100
    done
  done
done
