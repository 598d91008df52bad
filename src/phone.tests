const hilsa = Catch { fisher: 1, species: 0, weight: 2.50 }

// Each of these is something that the network, a battery or a fisher might do next.
type Id = Int where 1 <= it <= 3

type Step =
  | land(at: Id, fisher: Id, copies: u8)
  | wait(quarter_hours: u8)
  | deliver(u8)
  | repeat(u8)
  | lose(u8)
  | lose_power(Id)
  | exchange(cut_off: Id?)

type Steps = List<Step> where it.size <= 60

// Three phones that are all partners, so that a catch can also arrive by two routes.
type World {
  phones: List<Phone>,
  in_flight: List<Sms> = [],
  landed: List<(Number, Id)> = [],
  now: Duration = 0s,
}

fn World.new(limit: Limit) -> World {
  World { phones: [Phone(1, [2, 3], limit), Phone(2, [1, 3], limit), Phone(3, [1, 2], limit)] }
}

fn World.deliver(edit self, sms: Sms) {
  @in_flight.append(@phones[sms.to - 1].receive(sms.from, sms.body, @now))
}

fn World.wait(edit self, time: Duration) {
  @now += time
  for edit phone in @phones { @in_flight.append(phone.tick(@now)) }
}

// Single deliveries seldom get as far as a solution. This delivers all the texts that can arrive,
// and waits for the answers.
fn World.exchange(edit self, cut_off: Id?) {
  for sms in replace(edit @in_flight, []) {
    if cut_off is some(id) and sms.to == id { @in_flight.push(sms) } else { @deliver(sms) }
  }

  @wait(15m)
}

fn World.apply(edit self, step: Step) {
  match step {
    :land(at, fisher, copies) => for round in 0..4 {
      number = @phones[at - 1].record(Catch { ..hilsa, fisher }, @now) else panic("out of serials")
      @landed.push((number, fisher))
      if ((copies >> round) & 1) == 1 { @phones[at % 3].keep(number, @now) }
    }
    :wait(quarter_hours) => for _ in 0..2 { @wait(15m * (1 + Int(quarter_hours))) }
    :lose_power(id) => @phones[id - 1].lose_power()
    :exchange(cut_off) => @exchange(cut_off)
    :deliver(which) | :repeat(which) | :lose(which) => if not @in_flight.is_empty() {
      sms = @in_flight.remove(Int(which) % @in_flight.size)
      if step is :repeat(_) { @in_flight.push(sms) }
      if step is not :lose(_) { @deliver(sms) }
    }
  }
}

// Nothing is made up, no text is too long, and no phone wrongly believes that a partner is up to
// date.
fn World.is_sound(self) -> Bool {
  landed = Set.of(@landed.map(landing => landing.0))
  @in_flight.all(sms => sms.body.char_count() <= @phones[0].limit) and @phones.all(phone => {
    numbers = phone.ledger.numbers
    numbers.all(number => landed.has(number)) and phone.links.all((partner, link) => {
      numbers[..link.confirmed].all(number => @phones[partner - 1].ledger.has(number))
    })
  })
}

test "whatever happens first, the phones end with the right totals and fall silent" (steps: Steps) {
  var world = World(each(28, 70))
  for step in steps {
    world.apply(step)
    expect world.is_sound()
  }

  // A wrong belief can come true by way of the third phone, so look for one after every exchange.
  for _ in 0..4 * 48 {
    world.exchange(none)
    expect world.is_sound()
  }

  expect world.in_flight.is_empty()
  for phone in world.phones {
    expect phone.is_idle() and phone.ledger.size() == world.landed.size
    for fisher in 1..=3 {
      expect phone.ledger.tally().total(fisher).units
        == 250 * world.landed.count(landing => landing.1 == fisher)
    }
  }
}

test "a stranger's text and a damaged one get no answer" {
  var sender = Phone(2, [1], 160), office = Phone(1, [2], 160)
  _ = sender.record(hilsa, 0s)
  offer = (sender.tick(0s) + sender.tick(1h))[0].body
  expect office.receive(3, offer, 1h).is_empty() and office.receive(2, offer[1..], 1h).is_empty()
  expect office.tick(2h).is_empty() and office.ledger.size() == 0

  expect office.receive(2, offer, 2h).is_empty()
  expect office.tick(3h).size == 1 and office.ledger.tally().total(1) == 2.50
}

test "on a day with no pause, two phones' offers don't cross" {
  var boat = Phone(2, [1], 160), office = Phone(1, [2], 160), texts = List<Sms>()
  for hour in 0..=12 {
    now = 1h * hour
    office.keep(boat.record(hilsa, now) else panic("out of serials"), now)
    texts += boat.tick(now) + office.tick(now)
  }

  expect texts.map(sms => sms.from) == [2]
}

test "a second copy of a catch doesn't count, or hold an offer back" {
  var phone = Phone(2, [1], 160)
  number = phone.record(hilsa, 0s) else panic("out of serials")
  expect phone.tick(0s).is_empty()
  phone.keep(number, 59m)
  expect phone.ledger.tally().total(1) == 2.50 and phone.tick(1h).size == 1
}

test "a phone doesn't offer a confirmed catch again after a dead battery" {
  var phone = Phone(2, [1], 160)
  _ = phone.record(hilsa, 0s)
  expect phone.receive(1, wire.encode(:holds(1), 160)[0], 0s).is_empty()
  phone.lose_power()
  expect phone.tick(1h).is_empty() and phone.tick(24h).is_empty()
}

test "a serial number is never used twice" {
  var phone = Phone(2, [], 160)
  phone.last_serial = 99_998
  phone.lose_power()
  expect phone.record(hilsa, 0s) == 2_99999_0001_00_00250
  expect phone.record(hilsa, 0s) is none and phone.ledger.size() == 1
}

test "a landing counts even if an earlier phone with this id gave its number to an alike catch" {
  var earlier = Phone(2, [], 160), phone = Phone(2, [], 160)
  for _ in 0..2 {
    phone.keep(earlier.record(hilsa, 0s) else panic("out of serials"), 0s)
  }

  number = phone.record(hilsa, 0s)
  expect phone.ledger.tally().total(1) == 7.50 and number == 2_00003_0001_00_00250
}
