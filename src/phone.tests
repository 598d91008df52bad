const hilsa = Catch { fisher: 1, species: 0, weight: 2.50 }
const plain = Format { limit: 160 }

// Each of these is something that the network, a battery or a fisher might do next.
type Id = Int where 1 <= it <= 3

type Step =
  | land(at: Id, fisher: Id, copies: u8)
  | correct(which: u8, fisher: Id, weight: record.Weight, is_copied: Bool)
  | withdraw(which: u8, is_copied: Bool)
  | late_copy(which: u8, to: Id)
  | wait(quarter_hours: u8)
  | deliver(u8)
  | repeat(u8)
  | lose(u8)
  | lose_power(Id)
  | exchange(cut_off: Id?)

type Steps = List<Step> where it.size <= 60

// Three phones that are all partners, so that a catch can also arrive by two routes.
type World {
  phones: List<Phone>,
  in_flight: List<Sms> = [],
  histories: List<List<Version>> = [],  // Each slip's versions, in the order they were made.
  now: Duration = 0s,
}

fn World.new(format: Format) -> World {
  World { phones: [Phone(1, [2, 3], format), Phone(2, [1, 3], format), Phone(3, [1, 2], format)] }
}

fn World.deliver(edit self, sms: Sms) {
  @in_flight.append(@phones[sms.to - 1].receive(sms.from, sms.body, @now))
}

fn World.wait(edit self, time: Duration) {
  @now += time
  for edit phone in @phones { @in_flight.append(phone.tick(@now)) }
}

// Single deliveries seldom get as far as a solution. This delivers all the texts that can arrive,
// and waits for the answers.
fn World.exchange(edit self, cut_off: Id?) {
  for sms in replace(edit @in_flight, []) {
    if cut_off is some(id) and sms.to == id { @in_flight.push(sms) } else { @deliver(sms) }
  }

  @wait(15m)
}

fn World.made(self) -> List<Version> { @histories.flat_map(history => history) }

// Corrects or withdraws one of the first few slips, so that changes often meet.
fn World.change(edit self, which: u8, landed: Catch?, is_copied: Bool) {
  edit history = @histories.get(Int(which) % 6) else return
  if history.any(made => made is :withdrawal(_)) { return }
  Slip { phone: at, serial } = history[0].slip()
  made = match landed {
    some(corrected) => @phones[at - 1].correct(serial, corrected, @now) else panic("refused")
    none => @phones[at - 1].withdraw(serial, @now)
  }

  history.push(made)
  if is_copied { @phones[at % 3].keep_all(made.numbers(), @now) }
}

fn World.apply(edit self, step: Step) {
  match step {
    :land(at, fisher, copies) => for round in 0..4 {
      number = @phones[at - 1].record(Catch { ..hilsa, fisher }, @now) else panic("out of serials")
      landed = Catch { ..hilsa, fisher }
      @histories.push([:landing(Record { ..Record.of(number), landed })])
      if ((copies >> round) & 1) == 1 { @phones[at % 3].keep(number, @now) }
    }
    :correct(which, fisher, weight, is_copied) =>
      @change(which, Catch { ..hilsa, fisher, weight }, is_copied)
    :withdraw(which, is_copied) => @change(which, none, is_copied)
    :late_copy(which, to) => if not @histories.is_empty() {
      made = @made()
      @phones[to - 1].keep_all(made[Int(which) % made.size].numbers(), @now)
    }
    :wait(quarter_hours) => for _ in 0..2 { @wait(15m * (1 + Int(quarter_hours))) }
    :lose_power(id) => @phones[id - 1].lose_power()
    :exchange(cut_off) => @exchange(cut_off)
    :deliver(which) | :repeat(which) | :lose(which) => if not @in_flight.is_empty() {
      sms = @in_flight.remove(Int(which) % @in_flight.size)
      if step is :repeat(_) { @in_flight.push(sms) }
      if step is not :lose(_) { @deliver(sms) }
    }
  }
}

// Whether the phone has whole versions only, and counts each slip as the last of them left it.
fn World.is_counted_rightly(self, phone: Phone) -> Bool {
  var totals = [0; 4], size = 0
  for history in @histories {
    got = history.filter(made => made.numbers().all(number => phone.ledger.has(number)))
    size += got.sum(made => made.numbers().size)
    if got.last() is some(last) and last.landed() is some(landed) {
      totals[landed.fisher] += landed.weight.units
    }
  }

  tally = phone.ledger.tally()
  size == phone.ledger.size()
    and [1, 2, 3].all(fisher => tally.total(fisher).units == totals[fisher])
}

// Nothing is made up or miscounted, no text is too long, and no phone wrongly believes that a
// partner is up to date.
fn World.is_sound(self) -> Bool {
  @in_flight.all(sms => sms.body.char_count() <= @phones[0].format.limit) and @phones.all(phone => {
    numbers = phone.ledger.numbers
    @is_counted_rightly(phone) and phone.links.all((partner, link) => {
      numbers[..link.confirmed].all(number => @phones[partner - 1].ledger.has(number))
    })
  })
}

test "whatever happens first, the phones end with the right totals and fall silent" (steps: Steps) {
  var world =
    World(each(Format { limit: 28 }, Format { limit: 70 }, Format { limit: 70, tag: "PADMA" }))
  for step in steps {
    world.apply(step)
    expect world.is_sound()
  }

  // A wrong belief can come true by way of the third phone, so look for one after every exchange.
  for _ in 0..4 * 48 {
    world.exchange(none)
    expect world.is_sound()
  }

  expect world.in_flight.is_empty()
  for phone in world.phones {
    expect phone.is_idle() and version.all_in(phone.ledger.numbers).size == world.made().size
  }
}

test "a stranger's text and a damaged one get no answer" {
  var sender = Phone(2, [1], plain), office = Phone(1, [2], plain)
  _ = sender.record(hilsa, 0s)
  offer = (sender.tick(0s) + sender.tick(1h))[0].body
  expect office.receive(3, offer, 1h).is_empty() and office.receive(2, offer[1..], 1h).is_empty()
  expect office.tick(2h).is_empty() and office.ledger.size() == 0

  expect office.receive(2, offer, 2h).is_empty()
  expect office.tick(3h).size == 1 and office.ledger.tally().total(1) == 2.50
}

test "on a day with no pause, two phones' offers don't cross" {
  var boat = Phone(2, [1], plain), office = Phone(1, [2], plain), texts = List<Sms>()
  for hour in 0..=12 {
    now = 1h * hour
    office.keep(boat.record(hilsa, now) else panic("out of serials"), now)
    texts += boat.tick(now) + office.tick(now)
  }

  expect texts.map(sms => sms.from) == [2]
}

test "a second copy of a catch doesn't count, or hold an offer back" {
  var phone = Phone(2, [1], plain)
  number = phone.record(hilsa, 0s) else panic("out of serials")
  expect phone.tick(0s).is_empty()
  phone.keep(number, 59m)
  expect phone.ledger.tally().total(1) == 2.50 and phone.tick(1h).size == 1
}

test "a phone doesn't offer a confirmed catch again after a dead battery" {
  var phone = Phone(2, [1], plain)
  _ = phone.record(hilsa, 0s)
  expect phone.receive(1, wire.encode(:holds(1), plain)[0], 0s).is_empty()
  phone.lose_power()
  expect phone.tick(1h).is_empty() and phone.tick(24h).is_empty()
}

test "a serial number is never used twice" {
  var phone = Phone(2, [], plain)
  phone.last_serial = 99_998
  phone.lose_power()
  expect phone.record(hilsa, 0s) == 2_99999_0001_00_00250
  expect phone.record(hilsa, 0s) is none and phone.ledger.size() == 1
}

test "a landing counts even if an earlier phone with this id gave its number to an alike catch" {
  var earlier = Phone(2, [], plain), phone = Phone(2, [], plain)
  for _ in 0..2 {
    phone.keep(earlier.record(hilsa, 0s) else panic("out of serials"), 0s)
  }

  number = phone.record(hilsa, 0s)
  expect phone.ledger.tally().total(1) == 7.50 and number == 2_00003_0001_00_00250
}

test "a landing counts even if an earlier phone with this id withdrew the next slip" {
  var phone = Phone(2, [], plain)
  phone.keep_all(Version.withdrawal(Slip { phone: 2, serial: 1 }).numbers(), 0s)
  expect phone.record(hilsa, 0s) == 2_00002_0001_00_00250 and phone.ledger.tally().total(1) == 2.50
}

test "a slip can be corrected back to what it was, but not once it's withdrawn" {
  var phone = Phone(2, [], plain)
  _ = phone.record(hilsa, 0s)
  for weight in [record.Kg.units(900), hilsa.weight, record.Kg.units(900)] {
    expect phone.correct(1, Catch { ..hilsa, weight }, 0s) is not none
    expect phone.ledger.tally().total(1) == weight
  }

  _ = phone.withdraw(1, 0s)
  expect phone.correct(1, hilsa, 0s) is none and phone.ledger.tally().total(1) == 0
}

test "a slip can be withdrawn after the last serial number and its last correction" {
  var phone = Phone(2, [], plain)
  phone.last_serial = 99_998
  last = Record.of(phone.record(hilsa, 0s) else panic("out of serials"))
  phone.keep_all(Version.correction(last, 99_998).numbers(), 0s)
  expect phone.correct(99_999, hilsa, 0s) == :correction(last, 99_999)
  expect phone.correct(99_999, hilsa, 0s) is none

  _ = phone.withdraw(99_999, 0s)
  expect phone.ledger.tally().total(1) == 0
}
