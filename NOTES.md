# Notes

## Rules that must always hold
1. No text is longer than the character limit. With a tag, every text begins with the tag and one
   space, which count toward the limit.
2. Evaluations from different snapshots are never combined.
3. A solution that fails its spare checks is never applied.
4. Each catch counts exactly once in its fisher's total, however often it's sent. At every moment, a
   phone counts it in the newest version that it has got, and never after getting its withdrawal.
5. No catch is lost or made up, whatever happens to texts and batteries.
6. Once texts get through, every phone ends up with every catch and every change, so its totals are
   those of the corrected book, and then the texting stops.
7. No book is played whose slips, fishers or species include an empty one, or one with a line break
   inside.
8. The bill goes by what the phones missed, and not by how many landings they all got while texts
   were on their way.
9. While texts get through, new landings never keep earlier missed catches from being recovered.

## Other rules
- A record has room for 99 phones, 99,999 landings on each, 10,000 fishers, 100 species and
  999.99 kg in one catch. Every phone has the same lists of fishers and species.
- Phone 1 is the office, and every other phone reconciles with it alone. While the office's battery
  is dead, the others wait for it.
- A landing or a change is copied for free to the other phones. Texts only mend what a phone missed.
- Texts have a checksum but no signature, so a forged one is believed.
- A phone can't be wiped, or replaced by one with its id.
- The waits below are fixed, and suit texts that take minutes.
- The limit has to leave 28 characters after any tag and its space, which holds one evaluation.
  However high it is, no text is longer than 1,000 characters, tag included.
- A limit with no room for the tag is refused with exit code 2. The message gives the limit that the
  tag needs, unless the limit is under 28, which is refused for that alone.
- A tag takes room from the evaluations, so a run may need more texts. The report's figure for
  texting the whole list is for tagged texts too.
- A phone with a tag ignores a text that doesn't begin with exactly that tag and one space. A phone
  with no tag ignores tagged texts.
- Each text sent costs one price, whatever its length, even if it's lost. A copy that the network
  repeats is free.
- A phone with news offers it after a quiet hour, or after 12 hours if no hour is quiet. The office
  waits for 2 quiet hours, or for 24 with no quiet spell, so that it hears from the others first.
- An unanswered offer is repeated after 1, 2 and 4 hours, and then every 8 hours, without end. A
  request for more starts those waits again.
- A repeated offer includes any later news, until the partner asks for more, however late. Then
  offers keep to one snapshot, and news waits until what was asked about is confirmed.
- A phone answers 15 minutes after the last evaluations arrive, in case more are on their way. It
  answers even if they were late or repeated, and pays for that text.
- A phone that can't solve a snapshot asks for half as many evaluations again, or for as many as its
  list is shorter by, if that's more. If landings come in meanwhile, a missed catch may take two.
- No evaluation is sent twice. Those that the partner hadn't seen when it asked for more count
  toward its request, so a late or repeated request gets fewer, or none.
- Evaluations of a newer snapshot replace those of an older one, and late ones are ignored. So is a
  request about a snapshot that has been confirmed, or replaced by a newer offer.
- A dead battery keeps the catches, the confirmations, the evaluations that have arrived and the
  record of those sent and asked for. It starts the waits above again, except for the 12 hours. If
  those are up, the phone offers an hour after it's back on, and the office after two.
- A phone that died owing an answer gives it 15 minutes after it's back on, and the run waits for
  that. Further evaluations, or another dead battery, start the 15 minutes again.
- A dead phone misses the free copies. Its own entries wait on paper, in order, until it's on.
- The network keeps a text for a dead phone for three hours. One that expires is in the timeline,
  but isn't counted as lost on the bill.
- A phone skips a serial number if it would give a record number that the phone already holds, or a
  slip that it holds a change to.
- If a phone would have to record more than 99,999 catches, the command stops with exit code 2.
- Changes use up no serial numbers. A slip can be corrected 100,000 times, and then still withdrawn.
  A book with more corrections than that, or with too many landings on a phone, is refused.
- A missed correction costs as much as two missed catches, and a missed withdrawal as much as one.
  Every change reaches every phone, even one that a later change has replaced.
- In a book, numbers are plain digits, with no sign or exponent, and `1.500` has too many decimals.
  Tabs around a cell are dropped as spaces are, and so are spaces just inside its quotes.
- A line break is an LF or a CR. One at either end of a quoted cell's text is dropped, and not
  refused. A no-break space outside a cell's quotes is refused as bad CSV.
- A row of nothing but commas is a blank line, and `6:30` is read as `06:30`.
- A refusal names the first row that's wrong in itself, or else the first that can't be played. A
  row that spans lines is named by its first, unless its quotes go wrong on a later one.
- A recovered change is listed under the record of the landing that it changes.
- With a book, an entry that a dead battery kept on paper counts as lacking on every phone.
- With `--timeline`, the timeline comes before the statement, so the output as a whole isn't CSV.
- The statement has names just as the book wrote them, even one that looks like a formula.
