# Catch records over text messages

A river fishers' cooperative records its catches on several phones, and pays for every text message.
The phones hold almost the same list, but each misses a few entries. This program has the rules by
which they find and fill those gaps in a few texts. Its command tries the rules on a simulated
network with lost texts and dead batteries, and prints what was recovered and what that cost. It
sends no real texts.

- A **slip** stands for one catch, with its fisher, species and weight. The phone that records its
  landing may later correct it or withdraw it.
- A **book** is a CSV file of those landings, corrections and withdrawals, which are its
  **entries**. Each entry is copied to the other phones for free, and texts mend the copies that
  were missed.
- The **office** is phone 1. Every other phone exchanges texts with it alone, and the fishers are
  paid by its figures.

## Running a book

Save this as `book.csv`. Rahima's first catch is mistyped and then corrected, and Jamal's second is
withdrawn. The last column says that the office misses three entries, and phone 3 misses one.

    day,time,phone,action,slip,fisher,species,kg,missed_by
    1,06:30,2,land,A1,Rahima,ilish,125,
    1,06:40,2,land,A2,Jamal,rui,4,1
    1,06:45,3,land,B1,Rahima,ilish,3.25,
    1,06:50,3,land,B2,Jamal,boal,6,
    1,07:00,2,correct,A1,Rahima,ilish,12.5,1 3
    1,07:10,3,withdraw,B2,,,,1

Build the program, and play the book on three phones:

    stet build
    tmp/main --book book.csv --phones 3

It prints this report. By default the network loses a fifth of the texts, and a text costs 0.50
taka.

    Recovered catches
    when         by phone  record    fisher  species     kg
    day 1 08:34         1  02-00001  Rahima  ilish    12.50  correction
    day 1 08:34         1  02-00002  Jamal   rui       4.00
    day 1 08:34         1  03-00002                          withdrawal
    day 1 13:39         3  02-00001  Rahima  ilish    12.50  correction

    Totals on the office's phone
    fisher     kg
    Rahima  15.75
    Jamal    4.00

    Message costs
    phone  texts  lost  longest  taka
    1          5     2      124  2.50
    2          2     0      124  1.00
    3          3     0      103  1.50
    all       10     2      124  5.00
    Texting the whole list to each phone would take 2 texts, or 1.00 taka, if none was lost.

    The phones fell silent at day 1 13:42.
    Every phone has the book's 3 catches.

The **statement** has the figures to pay by, for each fisher and species:

    tmp/main --book book.csv --phones 3 --statement

It's printed as CSV, in place of the report.

    fisher,species,catches,kg
    Rahima,ilish,2,15.75
    Jamal,rui,1,4.00

The exit code is 0 if the run is complete, which means that every phone ends with every entry. It's
1 if time ran out first, and with `--statement`, standard error then says `incomplete`. It's 2 for
options or a book that can't be run.

## Writing your own book

A book is UTF-8 CSV, as a spreadsheet saves it, with the header above. One that breaks any of these
rules is refused, with the line and the reason.

- `day` is from 1 to `--days`, which is 30 by default. `time` is from 00:00 to 23:59, and `phone` is
  from 1 to `--phones`. Entries play in time order, and ties play in file order.
- `land` records a new slip, under a label of your choice. `correct` replaces the slip's fisher,
  species and weight. `withdraw` leaves those three cells empty, and takes the slip out for good.
  Only the phone that landed a slip may change it.
- `kg` is from 0.01 to 999.99. A book may name 10,000 fishers and 100 species.
- Spaces and no-break spaces at the ends of a cell are dropped, and names are otherwise compared
  exactly. A slip, fisher or species can't be empty, or have a line break inside it, as it would
  with a ditto mark `"` in two rows.
- `missed_by` lists the other phones that miss the entry's free copy, separated by spaces.

## Other options

Without a book, the program makes up a day of landings from `--seed`. `--catches` and `--missed` say
how many there are and how often a copy is missed, so they can't be given with `--book`.

    tmp/main                                    # plays 500 catches on 4 phones
    tmp/main --timeline                         # first lists every text and dead battery
    tmp/main --limit 70 --loss 50 --battery 10  # sends shorter texts, on a worse network
    tmp/main --tag PADMA                        # begins every text with "PADMA "
    tmp/main --help                             # lists all the options

A **tag** marks each text as the cooperative's. It's 1 to 16 characters from A to Z, a to z and 0 to
9, and is sent just as you typed it, with one space after it. Any other tag is refused. The lengths
in the report and the timeline count the tag and its space, but the tag itself isn't printed.

`--limit` is the most characters in one text, counting any tag and its space. A tagged text has the
usual price but less room, so a run may need more texts. A limit is refused unless it leaves 28
characters after any tag and its space, so `PADMA` needs `--limit 34` or more.

## Limits

- The report names a slip by its record, and not by the book's label. `02-00001` is the first slip
  that phone 2 landed, which is `A1` above.
- `--days` should be a few more than the book's last day, so that the phones have time to finish.
- Phones pay to confirm news even if nothing was missed, so slow days are dear. On a perfect
  network, 8 landings a day, 90 minutes apart, cost four phones 1,344 texts in 28 days. Whole lists
  would take 54.
- Whole lists are also cheaper if the phones' lists have little in common. The running time grows
  with the square of the differences, and `--catches 50000` takes 10 to 15 seconds.
- Two spellings of a Bengali name get two rows, even if they look alike.
- 200,000 catches on 99 phones need over 800 MB, so the largest run that the options allow may not
  fit in memory.
- A complete run whose output can't be written exits with 101.

## How it works

A phone keeps its entries as a list of **record numbers**. A landing's number holds the whole catch
in its digits, a correction takes two numbers, and a withdrawal takes one. So a list only grows, and
a phone's totals come from the newest version of each slip in it.

A **snapshot** is a phone's list as it stood at one moment, and is named by its size. Its numbers
are the roots of a polynomial, and an **evaluation** is that polynomial's value at one point, modulo
the prime 2^61 - 1. A text of 160 characters holds 13 evaluations. A tag of 4 to 13 characters
leaves room for 12, and a longer one for 11.

1. A phone with news offers a snapshot to its partner, which is the phone that it exchanges texts
   with. It sends some evaluations, and each text names the snapshot that they came from.
2. The partner divides them by its own. Shared numbers cancel, which leaves a small fraction whose
   roots are the differences. Finding `d` of those takes any `d + 1` evaluations, in any order.
3. The partner checks that solution against two spare evaluations. If it passes, the partner adds
   what it lacked and confirms. Otherwise it asks for more, and the phone keeps to that snapshot
   until it's confirmed, so that the evaluations add up.

Landings that came after the snapshot would look like differences, so the partner also tries its own
list as it was when it had the snapshot's size. That takes two evaluations for each miss, at most.
So the cost of an exchange goes by what was missed, and not by the length of the list.

To read the code, start at src/phone.stet, which is one phone, and src/link.stet, which has its
rules for one partner. src/record.stet and src/version.stet lay out the numbers, src/sketch.stet
solves, and src/wire.stet writes the texts. src/book.stet reads a book, and src/simulation.stet
plays it.

## What's proved, and what's only tested

`stet prove` checks the proofs, which cover every input. `stet test --scripts` runs the tests, which
try chosen and generated inputs. Three gaps apply throughout:

- The proofs say that what a phone does is right. They don't say that it gets anywhere, how soon or
  at what cost, or that the program can't crash.
- A forged text is believed, whether it brings a false catch or a false confirmation.
- It's only tested that each phone has its own id, that it addresses each text to the right partner,
  and that the simulated network delivers it unchanged, to that phone and under its sender's number.

The numbers below are those of the rules in NOTES.md.

1. **The limit and the tag.** It's proved that every text that reaches the network begins with the
   tag and a space, if there's a tag, and is no longer than `--limit`. It's also proved that none is
   written with over 1,000 characters. Both lengths count the tag. It's only tested which tags and
   limits are refused, and that a text with another tag isn't read.
2. **Snapshots.** It's proved that every text reads back as it was written, on a phone with the same
   tag, and that its evaluations are those of the snapshot that it names. It's also proved that
   however late or often such texts arrive, the evaluations that a phone has collected from one
   partner all belong to a single snapshot.
3. **Spare checks.** Every solution is checked as the program runs. It's proved that texts change a
   list only by a solution that matches every evaluation collected, and that was found without
   seeing two of them. It's only tested that enough evaluations give a solution, and the right one.
4. **Totals.** These are proved:
   - No record number is in a list twice, and each reads back as its catch or change.
   - Each landing that a phone records gets a new number and counts, however like an earlier catch
     it is. A phone only refuses a landing once its 99,999 serial numbers are used up.
   - A change that a phone makes is to a slip with its own id, and becomes that slip's newest
     version.
   - A phone never counts a version of a slip if it has got a newer one, or the withdrawal. It
     counts the newest exactly once, so long as it holds no rival versions, such as two different
     first corrections of one slip.
   - A fisher's total, and their catches and weight of each species, add up the versions that count.

   It's only tested that honest phones never end up with rivals, that a correction's two numbers
   arrive together, that a row of the book changes the slip that it names, and that the report and
   the statement print those figures under the right names.
5. **Nothing lost or made up.** It's proved that a phone never drops an entry that it holds, and
   that no text can crash the code that decodes it. It's only tested that every entry is handed to
   its phone, even after waiting for a dead battery, that a checksum turns away damaged texts, and
   that no catch is made up. The last rests on chance, since a wrong solution would have to match
   two 61-bit spares.
6. **Agreement, and then silence.** It's proved, of a phone's dealings with one partner, that it
   confirms a snapshot only after solving it and adding all of the solution's catches. It's also
   proved that it believes the partner holds a catch only after a confirmation that covers the
   catch, or after finding the catch in solving the partner's list. It's only tested that the phones
   do end up agreeing and fall silent, on generated runs in which several phones act at once,
   batteries die, and texts are lost, repeated and reordered.
7. **Names.** Each slip, fisher and species is checked as the book is read, and kept in a type that
   can't be empty or hold a line break. What's dropped from the ends of a cell is only tested, and
   so are the line and the reason in a refusal.
8. **The bill.** It's proved that a phone only sends a partner evaluations of the snapshot that it
   last offered, and that each batch starts where it noted that the last one ended, so as not to
   repeat any. It's only tested that the phone never throws that note away, and that a request gets
   as many evaluations as it still lacks. It's also only tested that landings which every phone gets
   don't lengthen an exchange in which nothing was missed, and otherwise at most double the
   evaluations that it needs. A longer day still has more exchanges.
9. **Recovery while landings go on.** It's proved, of a phone's dealings with one partner, that
   after a request for more it keeps to one snapshot until what was asked about is confirmed, even
   through a dead battery. It's only tested that missed catches are then recovered, on generated
   runs with no quiet hour, and over a month on a poor network.

The rest is only tested. That includes reading and refusing a book, what a dead battery stops and
wipes, the waits, the options, the costs and the report.
