#!/bin/sh
# Runs the built program on long lists, on many differences and on the most phones.
set -eu

texts_sent() { awk '$1 == "all" { print $2 }' out; }

# The bill goes by the differences, and not by the length of the list.
"$PROGRAM" --catches 300000 --missed 0 --battery 0 --loss 0 --repeats 0 > out
[ "$(texts_sent)" -eq 6 ]

# Whole lists would take 4,617 texts, and this should be under a fifth of that.
"$PROGRAM" --catches 20000 > out
[ "$(texts_sent)" -le 923 ]

"$PROGRAM" --phones 99 --catches 1000 > out
grep -qF "Every phone has the day's 1,000 catches." out
