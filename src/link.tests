// One end of a link, with a clock of its own.
type End {
  link: Link = Link(Format { limit: 160 }, 1h),
  ledger: Ledger = Ledger(),
  now: Duration = 0s,
}

fn holding(low: Number, high: Number) -> End {
  var end = End {}
  for number in low..high { end.ledger.add(number) }
  end
}

// Lets time pass until an offer is made.
fn End.next_offer(edit self) -> Message {
  for _ in 0..24 * 60 {
    if @link.offer(@ledger, 0s, @now) is some(offer) { return offer }
    @now += 1m
  }

  panic("there was no offer for a day")
}

// Takes a message, and returns the reply that comes at once or after the wait.
fn End.reply_to(edit self, message: Message?) -> Message? {
  if @link.receive(try message, @ledger, @now) is some(reply) { return reply }
  @now += answer_wait
  @link.answer(edit @ledger, @now)
}

test "ten differences take one text and its confirmation" {
  var ana = holding(0, 200), babul = holding(5, 205)
  confirmation = babul.reply_to(ana.next_offer())
  expect confirmation == :holds(200) and babul.ledger.size() == 205
  expect ana.reply_to(confirmation) is none and ana.link.is_idle(ana.ledger)

  // Babul still has five to offer. Once Ana has them, she knows that he lacks nothing.
  expect not babul.link.is_idle(babul.ledger)
  expect babul.reply_to(ana.reply_to(babul.next_offer())) is none
  expect ana.ledger.size() == 205
  expect ana.link.is_idle(ana.ledger) and babul.link.is_idle(babul.ledger)
}

test "eleven differences need more, and nothing is applied until then" {
  var ana = holding(0, 200), babul = holding(6, 205)
  request = babul.reply_to(ana.next_offer())
  expect request == :more(Request { snapshot: 200, first: 13, count: 13 })
  expect babul.ledger.size() == 199

  // Ana answers for the snapshot that was asked about, though she has restarted and has more now.
  ana.link.lose_memory()
  ana.ledger.add(999)
  expect babul.reply_to(ana.reply_to(request)) == :holds(200)
  expect babul.ledger.size() == 205 and not babul.ledger.has(999)
  expect ana.reply_to(request) is none
}

test "two snapshots' evaluations don't add up to a solution" {
  var ana = holding(0, 200), babul = holding(15, 200)
  expect babul.reply_to(ana.next_offer()) is some(:more(_))
  ana.ledger.add(999)
  request = babul.reply_to(ana.next_offer())
  expect request == :more(Request { snapshot: 201, first: 26, count: 13 })
  expect babul.reply_to(ana.reply_to(request)) == :holds(201)
}

type Holder = both | only_ana | only_babul
type Holders = List<Holder> where it.size <= 60

test "the evaluations sent go by what was missed, whatever both get while texts are on their way" (
  holders: Holders,
  meanwhile: u8,
) {
  var ana = holding(0, 300), babul = holding(0, 300)
  for at, holder in holders {
    if holder != :only_babul { ana.ledger.add(300 + at) }
    if holder != :only_ana { babul.ledger.add(300 + at) }
  }

  offered = ana.ledger.numbers
  var message: Message? = ana.next_offer(), sent = 0
  while message is some(:values(batch)) {
    sent += batch.values.size
    landed = List<Number>.filled_by(Int(meanwhile), at => 1000 * sent + at)
    ana.ledger.add_all(landed)
    babul.ledger.add_all(landed)
    message = ana.reply_to(babul.reply_to(message))
  }

  expect ana.link.confirmed == offered.size and offered.all(number => babul.ledger.has(number))

  // A miss may take two evaluations. The last request may be half as many again, in whole texts.
  needed = 2 * holders.count(holder => holder != :both) + 3
  expect sent <= (needed * 3 / 2).round_up(13)
}

test "a lost confirmation is sent again, even after a dead battery" {
  var ana = holding(0, 200), babul = holding(3, 200)
  _ = babul.reply_to(ana.next_offer())
  babul.link.lose_memory()
  babul.ledger.add_all(holding(500, 600).ledger.numbers)
  expect babul.reply_to(ana.next_offer()) == :holds(200)
}

test "solving a partner's snapshot doesn't confirm catches that it lacks" {
  var ana = holding(0, 200), babul = holding(each(0, 3), each(201, 205))
  expect babul.reply_to(ana.next_offer()) == :holds(200) and babul.link.confirmed == 0

  // Nor does it stand for a later snapshot of hers, though his list is as long as that one.
  ana.ledger.add(999)
  expect babul.reply_to(ana.next_offer()) == :holds(201) and babul.ledger.has(999)
}

test "a confirmation covers just its snapshot, and a late one takes nothing back" {
  var ana = holding(0, 10)
  for snapshot in [7, 4, 7] {
    expect ana.reply_to(Message.holds(snapshot)) is none and ana.link.confirmed == 7
  }

  expect ana.reply_to(Message.more(Request { snapshot: 7, first: 0, count: 1 })) is none
  expect ana.next_offer() is :values(batch) and batch.snapshot == 10
}

test "evaluations that were paid for still count after both batteries die" {
  var ana = holding(0, 200), babul = holding(15, 200)
  expect babul.reply_to(ana.next_offer()) is some(:more(_))
  ana.link.lose_memory()
  babul.link.lose_memory()
  expect babul.reply_to(ana.next_offer()) == :holds(200)
}

test "a request that crosses a retry gets just the evaluations that weren't in the retry" {
  var ana = holding(0, 200), babul = holding(30, 200)
  request = babul.reply_to(ana.next_offer())
  expect request == :more(Request { snapshot: 200, first: 13, count: 26 })
  expect babul.link.receive(ana.next_offer(), babul.ledger, babul.now) is none

  rest = ana.reply_to(request)
  expect rest is some(:values(batch)) and batch.first == 26 and batch.values.size == 13
  expect babul.reply_to(rest) == :holds(200)
}

test "a repeated request costs nothing, even after a later one or a dead battery" {
  var ana = holding(0, 200), babul = holding(30, 230)
  request = babul.reply_to(ana.next_offer())
  later_request = babul.reply_to(ana.reply_to(request))
  if each(true, false) {
    expect ana.reply_to(later_request) is some(:values(_))
  } else {
    ana.link.lose_memory()
  }

  expect ana.reply_to(request) is none
}

test "a late request for a snapshot that a newer offer has replaced costs nothing" {
  var ana = holding(0, 200), babul = holding(60, 200)
  late_request = babul.reply_to(ana.next_offer())
  ana.ledger.add(999)
  request = babul.reply_to(ana.next_offer())
  if each(false, true) { ana.link.lose_memory() }

  expect ana.reply_to(late_request) is none
  expect babul.reply_to(ana.reply_to(request)) == :holds(201)
}

test "after a request, news waits until that snapshot is confirmed, even past a dead battery" {
  var ana = holding(0, 200), babul = holding(15, 200)
  _lost = ana.reply_to(babul.reply_to(ana.next_offer()))
  ana.ledger.add(999)
  if each(false, true) { ana.link.lose_memory() }

  confirmation = babul.reply_to(ana.next_offer())
  expect confirmation == :holds(200) and ana.reply_to(confirmation) is none
  expect babul.reply_to(ana.next_offer()) == :holds(201)
}

test "a request that its confirmation overtook costs nothing" {
  var ana = holding(0, 200)
  _ = ana.next_offer()
  expect ana.reply_to(Message.holds(200)) is none
  expect ana.reply_to(Message.more(Request { snapshot: 200, first: 13, count: 13 })) is none
}

test "retries slow down to one in eight hours" {
  var ana = holding(0, 5), hours = List<Int>()
  for _ in 0..7 {
    _ = ana.next_offer()
    hours.push(ana.now / 1h)
  }

  expect hours == [1, 2, 4, 8, 16, 24, 32]
}

test "an answer comes 15 minutes after the last evaluations" {
  var ana = holding(0, 5), babul = End {}
  offer = ana.next_offer()
  for now in [0s, 10m] { expect babul.link.receive(offer, babul.ledger, now) is none }
  expect babul.link.answer(edit babul.ledger, 24m) is none and not babul.link.is_idle(babul.ledger)
  expect babul.link.answer(edit babul.ledger, 25m) == :holds(5)
}

type Minutes = Int where 0 <= it <= 20
type Interval = evaluations_arrive | on(Minutes) | dead(Minutes)

test "evaluations are answered once the phone has been on for 15 minutes with no more of them" (
  intervals: List<Interval>,
) {
  var ana = holding(0, each(5, 200)), babul = End {}, minutes_left: Int? = none
  offer = ana.next_offer()
  for interval in intervals + [Interval.on(20)] {
    match interval {
      :evaluations_arrive => {
        expect babul.link.receive(offer, babul.ledger, babul.now) is none
        minutes_left = 15
      }
      :dead(minutes) => {
        babul.link.lose_memory()
        babul.now += 1m * minutes
        minutes_left = minutes_left.map(_ => 15)
      }
      :on(minutes) => for _ in 0..minutes {
        expect (babul.link.answer(edit babul.ledger, babul.now) is not none) == (minutes_left == 0)
        babul.now += 1m
        minutes_left = if minutes_left == 0 { none } else { minutes_left.map(left => left - 1) }
      }
    }

    expect babul.link.is_idle(babul.ledger) == (minutes_left is none)
  }
}

test "word from the partner puts the next offer an hour away, however slow the retries were" {
  var ana = holding(0, 5)
  for _ in 0..4 { _ = ana.next_offer() }
  heard_at = ana.now + 30m
  message = each(Message.holds(3), Message.more(Request { snapshot: 5, first: 0, count: 1 }))
  _ = ana.link.receive(message, ana.ledger, heard_at)
  ana.now = heard_at
  _ = ana.next_offer()
  expect ana.now == heard_at + 1h
}

test "an hour with a text from the partner isn't a quiet one" {
  var ana = holding(0, 5), babul = holding(0, 9)
  expect ana.link.offer(ana.ledger, 0s, 0s) is none
  expect ana.link.receive(babul.next_offer(), ana.ledger, 50m) is none
  expect ana.link.offer(ana.ledger, 0s, 109m) is none
  expect ana.link.offer(ana.ledger, 0s, 110m) is not none
}

test "landings that never pause hold an offer back for twelve hours at most" {
  var ana = holding(0, 5)
  for hour in 0..=12 {
    expect (ana.link.offer(ana.ledger, 1h * hour, 1h * hour) is not none) == (hour == 12)
  }
}

// Lands a catch each minute until an offer is made, and returns the time.
fn End.next_busy_offer(edit self) -> Duration {
  loop {
    @ledger.add(@ledger.size())
    if @link.offer(@ledger, @now, @now) is not none { return @now }
    @now += 1m
  }
}

test "a dead battery starts the quiet hour again, but not the twelve hours" {
  var ana = holding(0, 5)
  expect ana.link.offer(ana.ledger, 0s, 0s) is none
  ana.link.lose_memory()
  (back_on, offered_at) = each((3h, 12h), (20h, 21h))
  ana.now = back_on
  expect ana.next_busy_offer() == offered_at
}

test "the twelve hours count from the first news that the last offer didn't have" {
  var ana = End {}
  expect ana.next_busy_offer() == 12h
  ana.ledger.add(9999)
  expect ana.link.offer(ana.ledger, 12h + 10m, 12h + 10m) is none
  ana.now = 12h + 30m
  expect ana.reply_to(Message.holds(ana.link.offered)) is none
  expect ana.next_busy_offer() == 24h + 10m
}

test "a wrong evaluation is never applied, and doesn't block the link for good" {
  var ana = holding(0, 20), babul = holding(2, 20)
  var offer = ana.next_offer()
  if edit offer is :values(batch) { batch.values[each(0, 12)] = 1 }
  request = babul.reply_to(offer)
  expect babul.reply_to(ana.reply_to(request)) is none
  expect babul.ledger.size() == 18
  expect babul.reply_to(ana.next_offer()) == :holds(20)
}

test "a list that has one catch twice doesn't pass for ours, though it's as long" {
  var babul = holding(0, 200)
  doubled = holding(0, 199).ledger.numbers + [5]
  values = List.filled_by(13, at => sketch.evaluate(doubled, u32(at)))
  reply = babul.reply_to(Message.values(Batch { snapshot: 200, first: 0, values }))
  expect babul.link.confirmed == 0 and reply is some(:more(_))
}

test "a message about a snapshot that we never had is ignored" {
  var ana = holding(0, 5)
  expect ana.reply_to(Message.holds(6)) is none and ana.link.confirmed == 0
  expect ana.reply_to(Message.more(Request { snapshot: 6, first: 0, count: 1 })) is none
}

type Small = Int where 0 <= it <= 12
type SmallList = List<Small> where it.size <= 12

// A faulty or forged sender can name any snapshot, and evaluate a list that no ledger could be.
type Lie =
  | anything(Message)
  | values(snapshot: Small, of: SmallList, first: Point, count: Small)
  | more(snapshot: Small, first: Point, count: u32)

test "no message crashes a link, or gets more evaluations than its whole list needs" (
  size: Small,
  lies: List<Lie>,
) {
  var ana = holding(0, size)
  for lie in lies {
    if ana.link.confirmed < ana.ledger.size() { _ = ana.next_offer() }
    message: Message = match lie {
      :anything(message) => message
      :values(snapshot, list, first, count) => {
        numbers = list.map(number => Number(number))
        values = List.filled_by(count, at => sketch.evaluate(numbers, first +% u32(at)))
        :values(Batch { snapshot, first, values })
      }
      :more(snapshot, first, count) => :more(Request { snapshot, first, count })
    }

    if ana.reply_to(message) is some(:values(batch)) {
      expect batch.values.size <= ana.ledger.size() + 3
    }
  }
}
