# Notes

## Open questions about the spec
- **What is in a record?** The spec doesn't say. Here a record number *is* the catch: its 18 digits
  hold the phone that recorded it, that phone's serial number, the fisher, the species and the
  weight. Solving for a number recovers the whole catch, so no text is spent on fetching details.
  The price is that everything has to fit below the prime: 99 phones, 99,999 catches recorded on
  each, 10,000 fishers, 100 species and 999.99 kg in one catch. Every phone is taken to have the
  same lists of fishers and species.
- **Can a catch be corrected or withdrawn?** The spec has no such step, so lists only grow.
- **Who texts whom?** Phone 1 is the office, and every other phone reconciles with it alone, which
  takes the fewest texts. While the office's battery is dead, the others wait for it.
- **Why are the lists almost the same?** A catch is taken to be copied for free to the phones that
  are at the landing. Texts only mend what a phone missed.
- **Can someone forge a partner's texts?** It's taken that nobody can, so texts have a checksum but
  no signature. One forged text can add a catch, stop one from being offered, or name a huge
  snapshot, after which that partner's real offers are ignored for good. Ruling that out takes a
  secret key on each phone, and room in each text for a signature.
- **Can a phone be wiped, or replaced by one with its id?** It's taken that it can't, since a
  snapshot is named by its size. Such a phone gets nothing until the office has news, and until its
  list outgrows the old one its own offers are paid for in vain. The alternative is for each text to
  name the handset as well.
- **How slow can texts be?** The waits below suit texts that take minutes. If they take hours, the
  phones still agree, but they retry and ask for more too soon, which can double or triple the bill.
  The waits could be settings.

## Rules that must always hold
1. No text is longer than the character limit.
2. Evaluations from different snapshots are never combined.
3. A solution that fails its spare checks is never applied.
4. Each catch counts exactly once in its fisher's total, however often it's sent.
5. No catch is lost or made up, whatever happens to texts and batteries.
6. Once texts get through, every phone ends up with every catch, and then the texting stops.

## Other rules
- The limit is at least 28 characters, which holds one evaluation. However high it is, no text is
  longer than 1,000 characters.
- Each text sent costs one price, whatever its length, even if it's lost. A copy that the network
  repeats is free.
- A phone with news offers it after a quiet hour, or after 12 hours if no hour is quiet. The office
  waits twice as long, so that it hears from the others first.
- An unanswered offer is repeated after 1, 2 and 4 hours, and then every 8 hours, without end. A
  request for more starts those waits again.
- A phone answers 15 minutes after the last evaluations arrive, in case more are on their way. It
  answers even if they were late or repeated, and pays for that text.
- No evaluation is sent twice. Those that the partner hadn't seen when it asked for more count
  toward its request, so a late or repeated request gets fewer, or none.
- Evaluations of a newer snapshot replace those of an older one, and late ones are ignored. So is a
  request about a snapshot that has been confirmed, or replaced by a newer offer.
- A dead battery keeps the catches, the confirmations, the evaluations that have arrived and the
  record of those sent. It starts the waits above again.
- A dead phone misses the copies made at the landing. Its own landings wait on paper until it's on.
- The network keeps a text for a dead phone for three hours. One that expires is in the timeline,
  but isn't counted as lost on the bill.
- A phone skips a serial number if it would give a record number that the phone already holds.
- If a phone would have to record more than 99,999 catches, the command stops with exit code 2.
