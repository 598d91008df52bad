# Notes

## Rules that must always hold
1. No text is longer than the character limit. With a tag, every text begins with the tag and one
   space, which count toward the limit.
2. Evaluations from different snapshots are never combined.
3. A solution that fails its spare checks is never applied.
4. Each catch counts exactly once in its fisher's total, however often it's sent. At every moment, a
   phone counts it in the newest version that it has got, and never after getting its withdrawal.
5. No catch is lost or made up, whatever happens to texts and batteries.
6. Once texts get through, every phone ends up with every catch and every change, so its totals are
   those of the corrected book, and then the texting stops.
7. No book is played whose slips, fishers or species include an empty one, or one with a line break
   inside.
8. The bill goes by what the phones missed, and not by how many landings they all got while texts
   were on their way.
9. While texts get through, new landings never keep earlier missed catches from being recovered.

## Other rules
These are the rules that neither SPEC.md nor README.md gives. README.md explains the terms.

### Phones and records
- A run has room for 99 phones, which all have the same lists of fishers and species. A phone can't
  be wiped, or replaced by one with its id.
- A phone has 99,999 serial numbers for its landings, and changes use up none. More landings than
  that, in a book or made up, stop the command with exit code 2.
- A phone skips a serial number if it would give a record number that the phone already holds, or a
  slip that it holds a change to.
- A slip can be corrected 100,000 times, and then still withdrawn. A book with more is refused.
- Every change reaches every phone, even one that a later change has replaced. A missed correction
  costs as much as two missed catches, and a missed withdrawal as much as one.

### Texts
- However high the limit is, no text is longer than 1,000 characters, tag included. The refusal of a
  limit that's too low for the tag gives the limit that it needs, unless the limit is under 28,
  which is refused for that alone.
- A phone with a tag ignores a text that doesn't begin with exactly that tag and one space. A phone
  with no tag ignores tagged texts.
- Each text sent costs one price, whatever its length, even if it's lost. A copy that the network
  repeats is free.

### Offers and answers
- The waits are fixed, and suit texts that take minutes.
- A phone with news offers it after a quiet hour, or after 12 hours if no hour is quiet. The office
  waits for 2 quiet hours, or for 24 with no quiet spell, so that it hears from the others first.
- An unanswered offer is repeated after 1, 2 and 4 hours, and then every 8 hours, without end. A
  request for more starts those waits again.
- A repeated offer includes any later news, until the partner asks for more, however late. Then news
  waits until what was asked about is confirmed.
- A phone answers 15 minutes after the last evaluations arrive, in case more are on their way. It
  answers even if they were late or repeated, and pays for that text.
- A phone that can't solve a snapshot asks for half as many evaluations again, or for as many as its
  list is shorter by, if that's more.
- No evaluation is sent twice. Those that the partner hadn't seen when it asked for more count
  toward its request, so a late or repeated request gets fewer, or none.
- Evaluations of a newer snapshot replace those of an older one, and late ones are ignored. So is a
  request about a snapshot that has been confirmed, or replaced by a newer offer.

### Dead batteries
- A dead phone keeps its list, its confirmations, the evaluations that have arrived, its record of
  those sent and asked for, and any answer that it owes, which the run waits for. Once it's back on,
  its waits start again, including an answer's 15 minutes. Only the 12 or 24 hours keep counting. If
  those are up, the phone offers an hour after it's back on, and the office after two.
- While a phone is dead, it misses the free copies, and its own entries wait on paper, in order. The
  network keeps each text for it for three hours. If it's the office, the others wait for it.

### Reading a book
- Numbers are plain digits, with no sign or exponent, and `1.500` has too many decimals. `6:30` is
  read as `06:30`.
- Tabs around a cell are dropped as spaces are. So are spaces and line breaks just inside its
  quotes. A line break is an LF or a CR. A no-break space outside the quotes is refused as bad CSV.
- Blank lines are skipped, and a row of nothing but commas counts as one.
- A refusal names the first row that's wrong in itself, or else the first that can't be played. A
  row that spans lines is named by its first, unless its quotes go wrong on a later one.

### What's printed
- A recovered change is listed under the record of the landing that it changes.
- A text that expires while its phone is dead is in the timeline, but isn't counted as lost.
- With a tag, the figure for texting the whole list is for tagged texts too.
- With a book, an entry that a dead battery kept on paper counts as lacking on every phone.
- With `--timeline`, the timeline comes before the statement, so the output as a whole isn't CSV.
- The statement has names just as the book wrote them, even one that looks like a formula.
