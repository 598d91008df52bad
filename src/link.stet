// The rules that a phone follows with one partner. Both ends follow the same ones.
//
// A phone that has catches which its partner hasn't confirmed offers one text of evaluations. The
// partner solves for what it lacks and confirms, or else asks for more. Only the offering side ever
// retries, which makes up for any lost text and for a dead battery at either end. Once the partner
// has asked for more, retries keep to the same snapshot, so that its evaluations add up.
//
// Times are measured from any fixed start.
import ./collection { Collection }
import ./ledger { Ledger }
import ./record { Number, PhoneId }
import ./sketch { Point }
import ./wire { Batch, Format, Message, Request, Snapshot }

// Time is free and texts aren't, so an answer waits for the rest of a batch to arrive.
const answer_wait = 15m
const first_retry_wait = 1h
const longest_retry_wait = 8h

// An offer waits for a pause in the landings: a short one at one end, and a long one at the other.
const short_pause = 1h
const long_pause = 2h

// With no pause, an offer waits for as long as this many would take. So two ends with different
// pauses don't give up waiting together, and both pay for an offer.
const most_pauses_to_wait = 12

pub type Link {
  format: Format,
  pause: Duration,                       // How long things have to be quiet before an offer.
  pub readonly confirmed: Snapshot = 0,  // The partner holds this snapshot of ours.
  solved: Snapshot = 0,                  // We hold this snapshot of the partner's.
  pub readonly collection: Collection = Collection(),
  offered: Snapshot = 0,         // The snapshot in our latest offer.
  asked: Snapshot = 0,           // The newest that the partner has asked for more of.
  next_point: Point = 0,         // Just past every point that has been sent.
  news_since: Duration? = none,  // When we got the first catch that has yet to be offered.
  owes_answer: Bool = false,     // Evaluations have arrived since our last answer.
  memory: Memory = Memory {},
}
  // Only the partner's word or a solution changes what either end is believed to hold.
  claim every method except [receive, answer] { @confirmed == old @confirmed }
  claim every method except [answer] { @solved == old @solved }
  // Only sending uses up points, and not even a dead battery gives them back.
  claim every method except [receive, offer, evaluate] { @next_point == old @next_point }
  // Nor does it forget which snapshot was last offered.
  claim every method except [offer] { @offered == old @offered }
  // Or that the partner has asked for more.
  claim every method { @asked >= old @asked }
  // Evaluations only come in by `receive`. Other methods keep them as they are, or drop them all.
  claim every method except [receive] {
    identical(@collection, old @collection)
      or @collection.snapshot == 0 and @collection.evaluations.is_empty()
  }

// The part that a dead battery wipes. Evaluations don't belong here, or a phone that often dies
// would keep paying for them and never have enough.
type Memory { heard_at: Duration = 0s, offer: Offer = :not_needed, answer_at: Duration? = none }

type Offer = not_needed | waiting(since: Duration) | sent(at: Duration, retry_wait: Duration)

// The lower number waits longer. That keeps two offers from crossing, and lets the office hear from
// everyone before it passes the news on.
pub fn pause_for(id: PhoneId, partner: PhoneId) -> Duration {
  if id < partner { long_pause } else { short_pause }
}

pub fn Link.new(format: Format, pause: Duration) -> Link {
  claim result.confirmed == 0 and result.solved == 0

  Link { format, pause }
}

pub fn Link.lose_memory(edit self) { @memory = Memory {} }

pub fn Link.is_idle(self, ledger: Ledger) -> Bool {
  @confirmed == ledger.size() and not @owes_answer
}

// Whether any evaluations in the message are those of the snapshot of `numbers` that it names.
pub spec fn is_true_of(message: Message, numbers: [Number]) -> Bool {
  if message is :values(batch) { collection.is_batch_true_of(batch, numbers) } else { true }
}

// Whether the message uses just the points from `start` up to `end`. Each starts where the last one
// ended, so no point is paid for twice until all 2^32 have been used.
spec fn uses_points(message: Message?, start: Point, end: Point) -> Bool {
  some(:values(batch)) = message else return end == start
  batch.first == start and end == start +% u32.wrap(batch.values.size)
}

// Returns the reply, if one is due at once.
pub fn Link.receive(edit self, message: Message, ledger: Ledger, now: Duration) -> Message? {
  claim if result is some(:values(batch)) { collection.is_batch_true_of(batch, ledger.numbers) }
  claim uses_points(result, old @next_point, @next_point)
  claim @confirmed == old @confirmed or message == :holds(@confirmed)

  // Nothing is sent of a snapshot that a later offer replaced, since the partner would ignore it.
  claim result is none or result is some(:values(batch)) and batch.snapshot == @offered

  // A request is remembered even if it's late, since on a slow network they all are.
  claim if message is :more(request) and request.snapshot <= @offered { @asked >= request.snapshot }

  // A batch that's still of use is collected as it came, and nothing else is.
  claim if message is :values(batch)
      and batch.snapshot > @solved
      and batch.snapshot >= old @collection.snapshot {
    @collection.has(batch)
  } else {
    identical(@collection, old @collection)
  }

  claim every theirs: List<Number> {
    if (old @collection).is_true_of(theirs) and is_true_of(message, theirs) {
      @collection.is_true_of(theirs)
    }
  }

  @memory.heard_at = now
  match message {
    :values(batch) => {
      if batch.snapshot > @solved { @collection.add(batch) }
      @owes_answer = true
      @memory.answer_at = now + answer_wait
    }
    :more(request) => {
      // Only a faulty or forged request is about a snapshot that we have yet to offer.
      if request.snapshot > @offered { return none }
      @asked = max(@asked, request.snapshot)
      if not @is_on_offer(request.snapshot, ledger.size()) { return none }
      @memory.offer = :sent(now, first_retry_wait)

      // What the partner hadn't yet seen when it asked counts toward its request, so a repeated one
      // gets nothing. If that was lost, our retry will bring a new request.
      unseen = @next_point -% request.first
      if unseen >= request.count { return none }
      return :values(@evaluate(ledger, @offered, Int(request.count - unseen)))
    }
    :holds(snapshot) => if @confirmed < snapshot <= ledger.size() {
      @confirmed = snapshot
      @memory.offer = :not_needed
    }
  }

  none
}

// Whether a request about this snapshot is still worth answering. It's too late once a newer offer
// has replaced the snapshot, or the partner has confirmed it. And we have to hold all of it.
fn Link.is_on_offer(self, snapshot: Snapshot, our_size: Size) -> Bool {
  snapshot == @offered and @confirmed < snapshot <= our_size
}

fn Link.evaluate(edit self, ledger: Ledger, snapshot: Snapshot, wanted: Size) -> Batch {
  require snapshot <= ledger.size()

  claim collection.is_batch_true_of(result, ledger.numbers)

  first = @next_point
  count = min(wanted, sketch.evaluations_for(snapshot))
  numbers = ledger.numbers[..snapshot]
  values = List.filled_by(count, at => sketch.evaluate(numbers, first +% u32.wrap(at)))
  @next_point = first +% u32.wrap(count)
  Batch { snapshot, first, values }
}

// Makes or repeats an offer, if one is due. `changed_at` is when the ledger last grew.
pub fn Link.offer(edit self, ledger: Ledger, changed_at: Duration, now: Duration) -> Message? {
  claim if result is some(:values(batch)) { collection.is_batch_true_of(batch, ledger.numbers) }
  claim uses_points(result, old @next_point, @next_point)
  claim if result is some(message) { message is :values(batch) and batch.snapshot == @offered }

  // An offer has all the news, unless that would waste what the partner is still collecting. This
  // spells the rule out and doesn't call `keeps_to_snapshot`, so that a mistake there can't hide.
  claim @offered == if result is none or @asked > @confirmed { old @offered } else { ledger.size() }

  @update_waits(ledger.size(), now)
  if not @is_offer_due(changed_at, now) { return none }
  @memory.offer = :sent(now, @memory.offer.next_retry_wait())
  if not @keeps_to_snapshot() {
    @offered = ledger.size()
    @news_since = none
  }

  // A retry uses new points, so it still helps if only the answer was lost.
  :values(@evaluate(ledger, @offered, wire.values_per_text(@format)))
}

// Starts the waits for an offer if there's something to offer, and stops them if there isn't.
fn Link.update_waits(edit self, our_size: Size, now: Duration) {
  has_news = our_size > max(@offered, @confirmed)
  @news_since = if has_news { @news_since else now } else { none }
  if @confirmed == our_size {
    @memory.offer = :not_needed
  } else if @memory.offer is :not_needed {
    @memory.offer = :waiting(now)
  }
}

fn Link.is_offer_due(self, changed_at: Duration, now: Duration) -> Bool {
  match @memory.offer {
    :not_needed => false
    :waiting(since) => {
      // After a dead battery, `since` is the latest of these, and starts the pause again.
      quiet_since = max(since, max(changed_at, @memory.heard_at))

      // It doesn't start the longest wait again, or a busy phone that often dies would never offer.
      latest = max(since + @pause, (@news_since else since) + @pause * most_pauses_to_wait)
      now >= min(quiet_since + @pause, latest)
    }
    :sent(at, retry_wait) => now >= at + retry_wait
  }
}

// How long to wait for an answer to the offer that's about to be sent.
fn Offer.next_retry_wait(self) -> Duration {
  :sent(_, retry_wait) = self else return first_retry_wait
  min(retry_wait * 2, longest_retry_wait)
}

// Whether the partner has asked for more of a snapshot that it has yet to confirm. Until it does,
// offering a newer one would make it throw away the evaluations that it has collected.
fn Link.keeps_to_snapshot(self) -> Bool { @asked > @confirmed }

// Answers the partner's offer, if that's due, and adds the catches that it reveals.
pub fn Link.answer(edit self, edit ledger: Ledger, now: Duration) -> Message? {
  spec collected = old @collection
  spec before = old ledger.numbers
  claim ledger.numbers.starts_with(before)
  claim result is not some(:values(_))

  // The ledger only changes by a solution that passed its checks, and then it gains just that.
  claim ledger.numbers == before
    or collected.solve(before) is some(theirs) and every number: Number {
      ledger.numbers.has(number) == (before.has(number) or theirs.has(number))
    }

  // We only confirm a snapshot that we've solved, and we then have all of the solution's catches.
  claim if result is some(:holds(held)) { held == @solved }
  claim @solved == old @solved
    or collected.solve(before) is some(theirs)
      and @solved == collected.snapshot
      and every number in theirs { ledger.numbers.has(number) }

  // Unless it says so, the partner is only believed to hold catches that were in the solution.
  claim @confirmed == old @confirmed
    or collected.solve(before) is some(theirs)
      and every number in ledger.numbers[..@confirmed] { theirs.has(number) }

  if not @owes_answer { return none }

  // If a dead battery wiped the time, the wait starts again now that the phone is back on.
  answer_at = @memory.answer_at else now + answer_wait
  @memory.answer_at = answer_at
  if now < answer_at { return none }
  @owes_answer = false
  @memory.answer_at = none

  snapshot = @collection.snapshot
  if snapshot <= @solved { return :holds(@solved) }

  theirs = @collection.solve(ledger.numbers) else return @ask_for_more(ledger.size())
  ledger.add_all(theirs)
  @solved = snapshot
  @collection = Collection()

  // If we had nothing that they lacked, there's no need for an offer of our own.
  if ledger.size() == snapshot { @confirmed = snapshot }
  prove if ledger.size() == snapshot {
    every number in ledger.numbers { theirs.has(number) }
  } by {
    pigeonhole(theirs, number => number, ledger.numbers)
  }

  :holds(snapshot)
}

fn Link.ask_for_more(edit self, our_size: Size) -> Message? {
  request = @collection.request(our_size, wire.values_per_text(@format)) else {
    @collection = Collection()  // It's spoiled. The partner's retry will start a new one.
    return none
  }

  :more(request)
}
