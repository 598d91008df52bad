// Plays out a schedule's entries a minute at a time, until the phones have nothing more to say.
import random
import ./landings { Action, Entry, PhoneCount }
import ./network { Conditions, Fate, Network, Percent, Wait }
import ./phone { Phone, Sms }
import ./record { Number, PhoneId }
import ./wire { Format }

const office_id: PhoneId = 1

pub data Setup {
  phones: PhoneCount,
  format: Format,
  conditions: Conditions,
  battery: Percent,  // How often a phone dies in 100 hours of use, on average.
  recharge: Wait,
  deadline: Duration,
  seed: Int,
}

pub data Event { at: Duration, what: Happening }

pub type Happening =
  | sent(Sms, Fate)
  | expired(Sms)
  | recovered(PhoneId, List<Number>)
  | died(PhoneId)
  | recharged(PhoneId)

pub data Outcome {
  phones: List<Phone>,
  recorded: List<Number>,
  unrecorded: List<Entry>,  // Those whose phone was still dead at the deadline.
  events: List<Event>,
  ended_at: Duration,
  is_quiet: Bool,  // False if the deadline ended it.
}

pub data OutOfSerials { phone: PhoneId }

type World {
  setup: Setup,
  phones: List<Phone>,
  network: Network,
  battery_rng: random.Rng,
  dead_until: Map<PhoneId, Duration> = Map(),
  on_paper: List<Entry> = [],  // Entries that wait, in order, for their phone to be on.
  recorded: List<Number> = [],
  events: List<Event> = [],
  now: Duration = 0s,
}
  claim every phone in @phones { phone.format == @setup.format }

pub fn run(setup: Setup, entries: [Entry]) -> Outcome {
  claim before Network.send(_, sms, _) { sms.body.size <= setup.format.limit }
  claim before Network.send(_, sms, _) { wire.begins_with_tag(sms.body, setup.format.tag) }

  var world = World(setup), to_come = entries
  while world.now < setup.deadline and not (to_come.is_empty() and world.is_quiet()) {
    due = to_come.partition_point(entry => entry.at <= world.now)
    world.play_minute(to_come[..due])
    to_come = to_come[due..]
  }

  is_quiet = to_come.is_empty() and world.is_quiet()
  World { phones, recorded, on_paper, events, now, .. } = take world
  unrecorded = on_paper + to_come
  Outcome { phones, recorded, unrecorded, events, ended_at: now, is_quiet }
}

pub fn Outcome.office(self) -> read Phone { @phones[office_id - 1] }

// Whether every entry is on every phone. This goes by the ledgers, and not by what phones believe.
pub fn Outcome.is_complete(self) -> Bool {
  @unrecorded.is_empty() and @phones.all(phone => {
    phone.ledger.size() == @recorded.size and @recorded.all(number => phone.ledger.has(number))
  })
}

fn World.new(setup: Setup) -> World {
  others = List<PhoneId>.filled_by(setup.phones - 1, i => office_id + 1 + i)
  var phones: List<Phone> = [Phone(office_id, others, setup.format)]
  for id in others { phones.push(Phone(id, [office_id], setup.format)) }

  // Each kind of chance has its own stream, so that changing one doesn't reshuffle the others.
  network = Network(setup.conditions, random.stream(setup.seed, 1))
  World { setup, phones, network, battery_rng: random.stream(setup.seed, 2) }
}

fn World.is_quiet(self) -> Bool {
  @on_paper.is_empty() and @network.is_empty() and @phones.all(phone => phone.is_idle())
}

fn World.is_on(self, id: PhoneId) -> Bool { not @dead_until.has(id) }

fn World.note(edit self, take what: Happening) { @events.push(Event { at: @now, what }) }

fn World.play_minute(edit self, entries: [Entry]) {
  // The paper may be long, so it's only looked through when a phone comes back on.
  if @recharge_batteries() { @hand_out(replace(edit @on_paper, [])) }
  @hand_out(entries)
  @deliver_texts()
  for id in 1..=@setup.phones {
    if @is_on(id) { @tick(id) }
  }

  @drain_batteries()
  @now += 1m
}

fn World.hand_out(edit self, entries: [Entry]) {
  for entry in entries {
    if @is_on(entry.phone) { @record(entry) } else { @on_paper.push(entry) }
  }
}

fn World.record(edit self, entry: Entry) {
  numbers = enter(edit @phones[entry.phone - 1], entry.action, @now)
  @recorded.extend(numbers)
  for id in 1..=@setup.phones {
    if @is_on(id) and not entry.missed_by.has(id) { @phones[id - 1].keep_all(numbers, @now) }
  }
}

// Returns the numbers that the phone has added.
fn enter(edit phone: Phone, action: Action, now: Duration) -> List<Number> {
  match action {
    :land(landed) => [phone.record(landed, now) else fail OutOfSerials { phone: phone.id }]
    :correct(serial, landed) => {
      correction = phone.correct(serial, landed, now) else panic("the slip can't be corrected")
      correction.numbers()
    }
    :withdraw(serial) => phone.withdraw(serial, now).numbers()
  }
}

fn World.deliver_texts(edit self) {
  for sms in @network.arrivals(@now, id => not @dead_until.has(id)) {
    @send(@phones[sms.to - 1].receive(sms.from, sms.body, @now))
  }

  for sms in @network.expired(@now) { @note(:expired(sms)) }
}

fn World.tick(edit self, id: PhoneId) {
  size_before = @phones[id - 1].ledger.size()
  texts = @phones[id - 1].tick(@now)
  gained = copy @phones[id - 1].ledger.numbers[size_before..]
  if not gained.is_empty() { @note(:recovered(id, gained)) }
  @send(texts)
}

fn World.send(edit self, texts: [Sms]) {
  for sms in texts { @note(:sent(sms, @network.send(sms, @now))) }
}

fn World.drain_batteries(edit self) {
  for id in 1..=@setup.phones {
    if @battery_rng.below(100 * 60) < @setup.battery and @is_on(id) { @switch_off(id) }
  }
}

fn World.switch_off(edit self, id: PhoneId) {
  @phones[id - 1].lose_power()
  @dead_until[id] = @now + @setup.recharge
  @note(:died(id))
}

// Returns whether any phone came back on.
fn World.recharge_batteries(edit self) -> Bool {
  dead_before = @dead_until.size
  for id in 1..=@setup.phones {
    if @dead_until.get(id) is some(until) and until <= @now {
      _ = @dead_until.swap_remove(id)
      @note(:recharged(id))
    }
  }

  @dead_until.size < dead_before
}
