# Catch records over text messages

The phones of a river fishers' cooperative hold almost the same list of catches, and every text
costs money. This program has the rules by which phones find and fill the gaps in a few texts, and
a command that tries them on a simulated network with lost texts and dead batteries.

## Running it

Build it with `stet build`, and then:

    tmp/main                                    # 4 phones, 500 catches, a fifth of the texts lost
    tmp/main --timeline                         # also lists every text and dead battery
    tmp/main --limit 70 --loss 50 --battery 10  # shorter texts, on a worse day
    tmp/main --book book.csv                    # plays your own entries
    tmp/main --book book.csv --statement        # the figures to pay by, as CSV
    tmp/main --tag PADMA                        # begins every text with "PADMA "
    tmp/main --help                             # all the options

The first of those prints this, with rows left out at each `...`:

    Recovered catches
    when         by phone  record    fisher       species     kg
    day 1 18:24         1  03-00086  Anowara      chingri  14.50
    day 1 20:41         2  01-00035  Babul Mia    boal     16.65
    ...
    Totals on the office's phone
    fisher           kg
    Abdul Karim  634.75
    ...
    Message costs
    phone  texts  lost  longest   taka
    ...
    all       26     7      156  13.00
    Texting the whole list to each phone would take 117 texts, or 58.50 taka, if none was lost.

    The phones fell silent at day 2 02:44.
    Every phone has the day's 500 catches.

Without a book, the catches are made up from `--seed`. The exit code is 0 if every phone ends with
every catch and every change, 1 if time ran out first, and 2 for options or a book that can't be
run.

## Your own book

`--book` takes UTF-8 CSV as a spreadsheet saves it, and can't be given with `--catches` or
`--missed`.

    day,time,phone,action,slip,fisher,species,kg,missed_by
    1,06:30,2,land,A1,Rahima,ilish,125,1 3
    1,09:00,2,correct,A1,Rahima,ilish,12.5,
    2,07:15,2,withdraw,A1,,,,

- `day` is 1 to `--days`, `time` 00:00 to 23:59, and `phone` 1 to `--phones`. Entries play in time
  order, and ties in file order.
- `land` records a new slip, `correct` replaces its fisher, species and weight, and `withdraw` takes
  it out for good. Only the phone that landed a slip may change it.
- `kg` is 0.01 to 999.99. A book may name 10,000 fishers and 100 species.
- Spaces and no-break spaces at the ends of a cell are dropped, and names are otherwise compared
  exactly. A slip, fisher or species can't be empty, or have a line break inside it, as it would
  with a ditto mark `"` in two rows.
- `missed_by` lists the other phones that miss the entry's free copy, and so need texts.

A book that breaks a rule is refused, with the line and the reason. The report marks each recovered
`correction` and `withdrawal` in a last column.

`--statement`, with or without a book, prints `fisher,species,catches,kg` in place of the report,
for the catches that count on the office's phone. If time ran out, standard error says `incomplete`.

## Your name on each text

`--tag WORD`, with or without a book, puts that word and one space at the start of every text. A tag
is 1 to 16 characters from A to Z, a to z and 0 to 9, and is sent just as you typed it. Any other is
refused. The lengths in the bill and the timeline count the tag and its space, but the tag itself
isn't printed.

A tagged text has the same price and the same `--limit` as any other, so it has less room for
evaluations, and a run may need more texts. At 160 characters, a text holds the usual 13 with a tag
of up to 3 characters, 12 with one of up to 13, and otherwise 11. A limit is refused unless it
leaves 28 characters after the tag and its space, so `PADMA` needs `--limit 34` or more.

## How it works

A record number holds a whole catch in its digits, and a phone's list is the roots of a polynomial.
Changes are numbers too: two for a correction, and one for a withdrawal. So a list only grows, and
a phone's totals come from the newest version of each slip in it.

1. A phone with news texts its partner some evaluations modulo 2^61 - 1. Thirteen fit in 160
   characters, and each text names the snapshot of the list that they came from.
2. The partner divides them by its own. Shared catches cancel, which leaves a small fraction whose
   roots are the differences. Finding `d` of those takes any `d + 1` evaluations, in any order.
3. The partner checks the answer against two spare evaluations. If it passes, the partner adds the
   catches and confirms. Otherwise it asks for more, and the phone keeps to that snapshot until it's
   solved, so that the evaluations add up.

Landings that came after the snapshot would look like differences, so the partner also tries its own
list as it was when it had the snapshot's size. That takes two evaluations for each miss, at most.

So the bill goes by what was missed, and not by the length of the list. If the lists have little in
common, sending them whole is cheaper. The work grows with the square of the differences: the
default run is instant, and `--catches 50000`, which recovers 4,600, takes about 10 seconds.

To read the code, start at src/phone.stet, which is one node, and src/link.stet, which has its
rules. src/sketch.stet solves, src/wire.stet writes the texts and src/simulation.stet runs the day.
src/version.stet has the changes, and src/book.stet reads a book.

## What's proved, and what isn't

The numbers are those of the rules in NOTES.md. Three gaps apply to several of them:

- The proofs say that what a phone does is right. They don't say that it gets anywhere, how soon or
  at what cost, or that the program can't crash.
- A forged text is believed, whether it brings a false catch or a false confirmation.
- It's only tested that each phone has its own id, that it addresses each text to the right partner,
  and that the simulated network delivers it unchanged, to that phone and under its sender's number.

The rules:

1. **The limit.** Proved: no text that reaches the network is longer than `--limit`, and none is
   written with over 1,000 characters. Both count any tag and its space.
2. **Snapshots.** Proved: every text reads back as it was written, and its evaluations are those of
   the snapshot that it names. However late or often such texts arrive, the evaluations that a phone
   has collected from one partner all belong to a single snapshot.
3. **Spare checks.** Every solution is checked as the program runs. Proved: texts change a list only
   by a solution that matches every evaluation collected, and that was found without seeing two of
   them. Only tested: that enough evaluations give a solution, and that it's the right one.
4. **Totals.** Proved: no record number is in a list twice, and a number reads back as its catch or
   change. A fisher's total, and their catches and weight of each species, add up the versions that
   rule 7 counts. Each landing that a phone records gets a new number and counts, however like an
   earlier catch it is. A phone only refuses a landing once its 99,999 serial numbers are used up.
   Only tested: printing those figures, under the right names, in the report and the statement.
5. **Nothing lost or made up.** Proved: a phone never drops a catch or a change that it holds, and
   no text can crash the code that decodes it. Only tested: that every entry of the day is handed to
   its phone, even after waiting for a dead battery, that a checksum turns away damaged texts, and
   that no catch is made up. The last rests on chance: a wrong solution would have to match two
   61-bit spares.
6. **Agreement, and then silence.** Proved, of a phone's dealings with one partner: it confirms a
   snapshot only after solving it and adding all of the solution's catches. It believes that the
   partner holds a catch only if it got a confirmation that covers the catch, or found the catch in
   solving the partner's list. Only tested: that the phones do end up agreeing and fall silent, on
   generated runs in which several phones act at once, batteries die, and texts are lost, repeated
   and reordered.
7. **Versions.** Proved: a phone never counts a version of a slip if it has got a newer one, or the
   withdrawal. It counts the newest exactly once, so long as it holds no rival versions, such as two
   different first corrections of one slip. A correction or withdrawal that a phone makes is of a
   slip with its own id, and becomes that slip's newest version. Only tested: that honest phones
   never end up with rivals, that a correction's two numbers always arrive together, and that a row
   of the book changes the slip that it names.
8. **The tag.** Proved: with `--tag`, every text that reaches the network begins with that tag and a
   space, and a text reads back as it was written for a phone with the same tag. Only tested: which
   tags and limits are refused, and that a text with another tag isn't read.
9. **Names.** Each slip, fisher and species is checked as the book is read, and kept in a type that
   can't be empty or hold a line break. Only tested: what's dropped from the ends of a cell, and the
   line and reason in a refusal.
10. **The bill while landings go on.** Only tested, on generated runs: landings that every phone
    gets don't lengthen an exchange in which nothing was missed, and otherwise at most double the
    evaluations that it needs. A longer day still has more exchanges.
11. **Recovery while landings go on.** Proved: once a partner has asked for more, a phone keeps to
    one snapshot until what was asked about is confirmed, even through a dead battery. Only tested:
    that missed catches are then recovered, on generated runs with no quiet hour, and over a month
    on a poor network.

**The cost.** Proved: a phone only sends a partner evaluations of the snapshot that it last offered,
and each batch starts where its record says that the last one ended, so as not to repeat any. Only
tested: that the phone never throws that record away, and that a request gets as many evaluations
as it still lacks.

The rest is only tested: reading and refusing a book, what a dead battery stops and wipes, the
waits, the options, the bill and the report.
