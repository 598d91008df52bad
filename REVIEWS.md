# Reviews

## 2027-01-08, at ef910e6

Two bugs, and two small departures from NOTES.md. No run panicked, sent a text over the limit, or
ended with exit code 0 and a wrong total.

### What was tried
- 2,000 random books with corrections, withdrawals, ties and unsorted rows, under varied tags,
  limits, losses, repeats, delays and batteries. Every statement and total matched a separate model,
  and every bill matched its timeline. Every run fell silent in the end.
- The edges of the options, the tag and a book's cells. Quotes, byte-order marks, line endings,
  Bengali and control characters. A book that's doubled, cut short, piped in or behind a link.
- Books of a month and of a year, 99 phones, and up to 1,000,000 catches. The largest run that the
  options allow wasn't tried, since it wouldn't fit in memory (see below).

Bugs 1 and 2 use this book, which has the default 500 landings a day for 28 days, and no `missed_by`:

    awk 'BEGIN { print "day,time,phone,action,slip,fisher,species,kg,missed_by"
      for (i = 0; i < 14000; i++) { t = 360 + int(i % 500 * 720 / 500)
        printf "%d,%02d:%02d,%d,land,%d,Rahima,rui,1,\n", i / 500 + 1, t / 60, t % 60, i % 4 + 1, i } }' > month.csv

### Bugs, worst first
1. **On a poor network, a month of paid texts recovers nothing while landings go on.**
   - Input: `--book month.csv --limit 70 --loss 50 --battery 10 --seed 3`, which is README.md's
     "worse day".
   - Right answer: missed catches are recovered during the month. Half of the texts get through,
     nothing is landed for 12 hours each night, and each phone ends with over 90% of the list.
     SPEC.md promises "a few short text messages", and README.md says that whole lists are cheaper
     where they "have little in common".
   - What it did: `No catch was recovered by text.`, after 30 days and 10,976 texts (5,488 taka).
     The office has 12,929 kg of 14,000, and the exit code is 1. With `--days 60` the phones do
     agree, and fall silent on day 34, six days after the last landing.
   - Seeds 1 to 10 all run out of time, and in 8 of them the office recovers nothing from day 8 to
     day 28. With the default options, the book is reconciled in 518 texts.
   - NOTES.md's rules for waits and snapshots allow this, so a fix may have to change one of them.
2. **A run takes minutes while every phone is dead and nothing happens.**
   - Input: `--catches 300000 --missed 0 --battery 20 --recharge 720h --timeline`.
   - Right answer: the same output in seconds. The last event is at day 1 16:40, and no text is
     sent. With `--days 1` it takes about 5 s, and only the `Time ran out` line differs.
   - What it did: took 4 min 42 s. Likewise `--book month.csv --recharge 9000h --days 365`, for
     phones that are never recharged, takes about a minute, though all are dead by day 9.
3. **Small: a dead battery cancels the wait to answer, and doesn't start it again.**
   - Input: a book with the one row `1,20:00,2,land,A1,Rahima,ilish,12.5,1`, and `--phones 2
     --loss 0 --repeats 0 --delay 0m --battery 20 --recharge 5m --timeline --seed 55`. Evaluations
     go to phone 1 at 21:00. It dies at 21:05, and is back on at 21:10.
   - Right answer: it recovers the catch at about 21:25. NOTES.md says that a phone answers after 15
     minutes, and that a dead battery keeps the evaluations and "starts the waits above again".
   - What it did: didn't answer until phone 2 had paid for another text, and recovered it at 22:16.
4. **Small: a refusal gives a limit that's too low for the tag.**
   - Input: `--tag PADMA --limit 27`.
   - Right answer: a message with 34. NOTES.md says that it "gives the limit that the tag needs".
   - What it did: said `--limit: must be at least 28 characters`, and 28 is then refused too.

### For the owner to decide
- **Should names that look the same be one fisher?** They're compared exactly, so `মিয়া` with its
  `য়` typed as U+09DF and as U+09AF U+09BC gets two rows in the statement, with no warning. A
  no-break space after a name isn't dropped either.
- **Should a name with a line break be refused?** In a book typed by hand, a ditto mark `"` as the
  fisher in two rows running is valid CSV for one long name. The two landings become one, for a
  nonsense fisher, and the exit code is 0.
- **Should the statement guard against formulas?** A fisher named `=1+1` is written as it is, and a
  spreadsheet would run it.
- **How large a run has to work?** A year of 200 landings a day on 20 phones, with 1% of copies
  missed, takes 80 s, and `--catches 200000` takes 154 s. `--phones 99 --catches 1000000 --missed 0
  --battery 0` needs 3.4 GB, so the 9,899,901 catches that are allowed would need some 34 GB.
- **Are unsigned texts still acceptable?** The tag is no password. In a trial with the phones alone,
  one forged text under a partner's number added 999 kg to a total, and a forged confirmation
  stopped a phone from offering its catch. The command itself never forges a text.

## 2027-01-08, a second look, at ab60e7d

One new bug, in the bill. No wrong total or lost catch was seen. The code hasn't changed since the
review above, so its bugs still stand, and they weren't tried again.

### What was tried
- Runs that end early. 3,000 random books with corrections, withdrawals and ties were given 1 to 6
  days, and 2,514 ended incomplete. A separate model followed each timeline to work out what every
  phone held. Every statement, `still lacks` line, count of entries on paper and exit code matched.
  No dead phone sent or recovered anything, and no entry was made up or recovered twice by a phone.
- How the bill and the running time depend on the shape of a day: 1 to 100,000 landings, over 12 to
  24 hours, and a phone that misses every copy for up to two weeks. Delays and recharges of days.
- Huge `--days`, `--delay` and `--recharge`. Books in UTF-16 and Windows-1252, with extra columns,
  seconds or Bengali digits, which were all refused. The statement piped back in, and a full disk.

The inputs below use `book LANDINGS_A_DAY DAYS HOURS`, whose landings start at 06:00 and are missed
by no phone. "A perfect network" is `--loss 0 --repeats 0 --battery 0`.

    book() { awk -v n=$1 -v days=$2 -v hours=$3 'BEGIN {
      print "day,time,phone,action,slip,fisher,species,kg,missed_by"
      for (i = 0; i < n * days; i++) { t = 360 + int(i % n * hours * 60 / n)
        printf "%d,%02d:%02d,%d,land,%d,Rahima,rui,1,\n", i / n + 1, t / 60, t % 60, i % 4 + 1, i } }'; }

### Bugs
1. **If landings go on for over 12 hours, the bill grows with the day's list, though the phones
   never differ.**
   - Input: `book 5000 1 14 > long.csv`, which lands from 06:00 to 20:00, and then `--book long.csv
     --loss 0 --repeats 0 --battery 0`. All four phones hold the same list at every minute.
   - Right answer: a few texts, and no more for 5,000 landings than for 500. SPEC.md promises "a few
     short text messages", README.md says that "the bill goes by the differences, and not by the
     length of the list", and NOTES.md that "texts only mend what a phone missed". The ticket for
     `--book` also asked for texts "whose number still goes by the differences".
   - What it did: paid for 195 texts, and said `No catch was recovered by text.` Nothing was
     recovered in any of these runs either:

     | landings a day | days | texts, over 12 hours | texts, over 14 hours |
     |-:|-:|-:|-:|
     |     500 |  1 |   6 |    31 |
     |   5,000 |  1 |   6 |   195 |
     |  20,000 |  1 |   6 |   910 |
     | 100,000 |  1 |   6 | 3,917 |
     |     500 | 28 | 168 |   675 |
     |   2,000 | 28 | 168 | 2,644 |

   - The run of 100,000 takes 40 s in place of 0.2 s. A made-up day lasts just 12 hours, so the
     check of this rule in test/large.sh passes.

### For the owner to decide
- **Should a slow day cost more than a busy one?** With landings 90 minutes apart, each one costs 6
  texts, even if nobody missed it. On a perfect network, `book 8 28 12` pays for 1,344 texts (672
  taka) to check 224 catches, while 500 a day cost 168. Its report says that texting the whole list
  would take 54. That follows from the quiet hour in NOTES.md, so it isn't counted as a bug, but
  README.md only warns that whole lists are cheaper where they "have little in common".
- **Is it acceptable to pay twice for a phone that's behind?** Land 5,000 slips on phone 2 at 06:00,
  with phone 4 missing the first 1,000, on a perfect network. The missing ones fit in 78 texts, but
  the bill is 164. Of those, 80 come from phone 4, which has nothing that the office lacks.
- **Should a run go on after the book's last day?** A 30-day book fits the default `--days 30`, but
  its last landings have only until midnight to be reconciled. With the default options,
  `book 500 30 12` ends incomplete for 5 of seeds 1 to 20. Nothing suggests a higher `--days`.
- **Should a name that looks empty be refused?** A fisher that's just a no-break space is accepted,
  and the statement gives the catch to a blank name, with exit code 0.
- **Should an incomplete run report a full disk?** `--statement --loss 100 > /dev/full` exits 1 and
  says `incomplete`, but not that the statement wasn't written. A complete run says so, and exits
  with 101, which README.md doesn't list.
