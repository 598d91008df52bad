// No text is lost and no battery dies. Tests here and in other files change what they need of it.
pub const calm = Setup {
  phones: 3,
  format: Format { limit: 160 },
  conditions: Conditions { loss: 0, repeats: 0, max_delay: 10m },
  battery: 0,
  recharge: 2h,
  deadline: 24h * 7,
  seed: 1,
}

fn entries_for(setup: Setup, count: Size, missed: Percent) -> List<Entry> {
  landings.made_up(count, setup.phones, missed, setup.seed).entries
}

fn Outcome.texts(self) -> List<Sms> {
  @events.filter_map(event => if event.what is :sent(sms, _) { some(sms) } else { none })
}

// Going by the events alone: a dead phone does nothing until it's back on, `recharge` later.
fn Outcome.respects_batteries(self, recharge: Duration) -> Bool {
  var died_at = Map<PhoneId, Duration>()
  for event in @events {
    is_possible = match event.what {
      :sent(sms, _) => not died_at.has(sms.from)
      :recovered(id, _) => not died_at.has(id)
      :expired(sms) => died_at.has(sms.to)
      :died(id) => died_at.put(id, event.at) is none
      :recharged(id) => died_at.swap_remove(id) == event.at - recharge
    }

    if not is_possible { return false }
  }

  true
}

// Going by the texts alone: no phone sends its partner a point twice, or an older snapshot.
fn Outcome.sends_only_new_evaluations(self) -> Bool {
  var newest = Map<(PhoneId, PhoneId), wire.Snapshot>(), sent = Set<(PhoneId, PhoneId, Int)>()
  for sms in @texts() {
    some(:values(batch)) = wire.decode(sms.body, @office().format.tag) else continue
    if newest.put((sms.from, sms.to), batch.snapshot) is some(last) and last > batch.snapshot {
      return false
    }

    for at in 0..batch.values.size {
      if not sent.add((sms.from, sms.to, Int(batch.first) + at)) { return false }
    }
  }

  true
}

type Catches = Int where 0 <= it <= 60
type Loss = Int where 0 <= it <= 50
type Phones = Int where 2 <= it <= 5
type TagSize = Int where 1 <= it <= 16

test "through lost texts and dead batteries, every phone gets the right totals" (
  seed: Int,
  phones: Phones,
  count: Catches,
  missed: Percent,
  loss: Loss,
  repeats: Percent,
  battery: Percent,
  delay_minutes: u8,
  extra_room: u8,
  tag_size: TagSize,
) {
  tag: wire.Tag? = if each(false, true) { "MeghnaFishers027"[..tag_size] } else { none }
  start = tag.map(word => "{word} ") else ""
  limit = start.size + 28 + Int(extra_room)
  format = Format { limit, tag }
  conditions = Conditions { loss, repeats, max_delay: 1m * Int(delay_minutes) }
  setup = Setup { phones, format, conditions, battery, recharge: 1h, deadline: 24h * 365, seed }
  entries = entries_for(setup, count, missed)
  outcome = run(setup, entries)

  expect outcome.is_quiet and outcome.is_complete()
  expect outcome.respects_batteries(setup.recharge)
  expect outcome.sends_only_new_evaluations()
  expect outcome.texts().all(sms => sms.body.char_count() <= limit and sms.body.starts_with(start))
  for fisher in 0..8 {
    expected = entries.sum(entry => {
      if entry.action is :land(landed) and landed.fisher == fisher {
        landed.weight.units
      } else {
        0
      }
    })

    expect outcome.phones.all(phone => phone.ledger.tally().total(fisher).units == expected)
  }
}

test "lists that already agree cost two texts for each link, however long they are" {
  expect run(calm, entries_for(calm, each(300, 3000), missed: 0)).texts().size == 4
}

type Hours = Int where 1 <= it <= 40
type Crowd = Int where 2 <= it <= 30

test "if nothing is missed, a crowd at each landing time costs just what one landing does" (
  seed: Int,
  hours: Hours,
  crowd: Crowd,
  loss: Loss,
  repeats: Percent,
  delay_minutes: u8,
) {
  conditions = Conditions { loss, repeats, max_delay: 1m * Int(delay_minutes) }
  setup = Setup { ..calm, conditions, seed }
  single = List.filled_by(hours * 6, at => Entry { ..by_phone_2, at: 10m * at })
  crowded = single.flat_map(entry => List.filled(crowd, entry))
  expect run(setup, crowded).texts().size == run(setup, single).texts().size
}

test "a catch that only one phone has reaches the others through the office" {
  var entries = entries_for(calm, 300, missed: 0)
  entries[150] = Entry { ..entries[150], phone: 3, missed_by: [1, 2] }
  outcome = run(calm, entries)
  expect outcome.is_complete() and outcome.texts().size == 6
  recoveries = outcome.events.map(event => event.what).filter(what => what is :recovered(_, _))
  number = outcome.recorded[150]
  expect recoveries == [:recovered(1, [number]), :recovered(2, [number])]
}

test "if no text gets through, the run ends at the deadline and says so" {
  setup = Setup { ..calm, conditions: Conditions { ..calm.conditions, loss: 100 } }
  outcome = run(setup, entries_for(setup, 50, missed: 20))
  expect not outcome.is_quiet and not outcome.is_complete() and outcome.ended_at == calm.deadline
}

test "a landing waits on paper while its phone is dead" {
  setup = Setup { ..calm, battery: 100, recharge: 24h * 30 }
  outcome = run(setup, entries_for(setup, 50, missed: 0))
  expect outcome.unrecorded.size > 0 and outcome.unrecorded.size + outcome.recorded.size == 50
  expect not outcome.is_complete()
}

test "phones still agree after batteries stay dead for long enough that texts expire" {
  setup = Setup { ..calm, battery: 20, recharge: 5h, deadline: 24h * 60, seed: each(1..4) }
  outcome = run(setup, entries_for(setup, 50, missed: 20))
  expect outcome.events.any(event => event.what is :expired(_))
  expect outcome.respects_batteries(5h) and outcome.is_quiet and outcome.is_complete()
}

const by_phone_2 = Entry {
  at: 0s,
  phone: 2,
  action: :land(record.Catch { fisher: 0, species: 0, weight: 2.50 }),
  missed_by: [],
}

// One of two phones misses some catches. Returns whether it recovers them within 90 days, though
// there's never a quiet hour. Both get every later landing, even while they're dead.
fn recovers_while_busy(setup: Setup, missed: Catches, by: PhoneId) -> Bool {
  var world = World(Setup { ..setup, phones: 2 })
  world.play_minute(List.filled(missed, Entry { ..by_phone_2, phone: 3 - by, missed_by: [by] }))
  for later in 0..90 * 48 {
    if world.recorded.all(number => world.phones[by - 1].ledger.has(number)) { return true }
    for edit phone in world.phones { phone.keep(later, world.now) }
    world.play_until(world.now + 30m)
  }

  false
}

test "missed catches are recovered though landings never pause, however slow or lossy the network" (
  seed: Int,
  missed: Catches,
  loss: Loss,
  repeats: Percent,
  delay: Hours,
  extra_room: u8,
) {
  conditions = Conditions { loss, repeats, max_delay: each(1m, 1h) * delay }
  setup = Setup { ..calm, format: Format { limit: 28 + Int(extra_room) }, conditions, seed }
  expect recovers_while_busy(setup, missed, by: each(1, 2))
}

test "missed catches are recovered though landings never pause, however often batteries die" (
  seed: Int,
  missed: Catches,
  battery: Percent,
) {
  expect recovers_while_busy(Setup { ..calm, battery, seed }, missed, by: each(1, 2))
}

// Phone 2 has a catch that the office lacks, and will offer it at 1h. A text takes a minute.
fn with_news() -> World {
  conditions = Conditions { ..calm.conditions, max_delay: 0s }
  var world = World(Setup { ..calm, phones: 2, conditions })
  world.play_minute([Entry { ..by_phone_2, missed_by: [office_id] }])
  world
}

fn World.play_until(edit self, time: Duration) {
  while @now < time { @play_minute([]) }
}

fn World.sending_times(self, id: PhoneId) -> List<Duration> {
  @events.filter(event => event.what is :sent(sms, _) and sms.from == id).map(event => event.at)
}

test "a dead phone sends nothing, and starts its wait again when it's back on" {
  var world = with_news()
  world.play_until(30m)
  world.switch_off(2)
  world.play_until(12h)
  expect world.sending_times(2) == [30m + calm.recharge + 1h]
}

test "a text for a dead phone stays in the network until the phone is back on" {
  var world = with_news()
  world.play_until(1h)
  world.switch_off(office_id)
  world.play_until(3h)
  expect world.sending_times(2) == [1h, 2h] and not world.network.is_empty()

  world.play_until(12h)
  expect world.sending_times(office_id) == [3h + 15m] and world.is_quiet()
}

test "a dead phone misses the copy made at the landing" {
  var world = World(calm)
  world.switch_off(3)
  world.play_minute([by_phone_2])
  expect world.phones.map(phone => phone.ledger.size()) == [1, 1, 0]
}

test "a landing on paper keeps the run going, and is recorded once its phone is back on" {
  var world = World(calm)
  world.switch_off(2)
  world.play_minute([by_phone_2])
  world.play_until(calm.recharge)
  expect world.recorded.is_empty() and not world.is_quiet()

  world.play_minute([])
  expect world.phones.map(phone => phone.ledger.size()) == [1, 1, 1] and world.on_paper.is_empty()
}

test "batteries die at the hourly rate" {
  var world = World(Setup { ..calm, phones: 10, battery: 30, recharge: 0s })
  world.play_until(100h)
  expect 250 <= world.events.count(event => event.what is :died(_)) <= 350
}

test "a run isn't complete if a phone has a made-up catch, even in place of a real one" {
  var outcome = run(calm, [by_phone_2])
  expect outcome.is_complete()

  for edit phone in outcome.phones { phone.keep(7, outcome.ended_at) }
  expect not outcome.is_complete()

  outcome.recorded.push(8)
  expect not outcome.is_complete()
}

test "a run isn't complete if the deadline comes before a landing" {
  outcome = run(Setup { ..calm, deadline: 1h }, [Entry { ..by_phone_2, at: 2h }])
  expect outcome.unrecorded.size == 1 and not outcome.is_complete() and not outcome.is_quiet
}

test "a text that's still on its way keeps the run going" {
  var world = World(calm)
  expect world.is_quiet()
  world.send([Sms { from: 2, to: office_id, body: "late" }])
  expect not world.is_quiet()
}

fn correction_to(weight: record.Weight) -> Action {
  :correct(1, record.Catch { fisher: 0, species: 0, weight })
}

test "changes wait in order for a dead phone, behind the landing that they change" {
  var world = World(calm)
  world.switch_off(2)
  world.play_minute([by_phone_2, Entry { ..by_phone_2, action: correction_to(9) }])
  world.play_minute([Entry { ..by_phone_2, action: correction_to(4) }])
  world.play_until(calm.recharge + 1m)
  expect world.phones.all(phone => phone.ledger.tally().total(0) == 4)
}

test "phones that come back together record their paper in order, before that minute's entries" {
  var world = World(calm)
  for id in [2, 3] { world.switch_off(id) }
  by_phone_3 = Entry { ..by_phone_2, phone: 3 }
  world.play_minute([by_phone_3, by_phone_2, by_phone_3])
  world.play_until(calm.recharge)
  world.play_minute([Entry { ..by_phone_2, phone: office_id }])
  expect world.recorded.map(number => record.Record.of(number).slip.phone) == [3, 2, 3, 1]
}

test "a missed change costs what a missed catch does, however long the list is" {
  action = each(correction_to(9), Action.withdraw(1))
  change = Entry { at: 18h, phone: 2, action, missed_by: [1, 3] }
  outcome = run(calm, entries_for(calm, each(300, 3000), missed: 0) + [change])
  expect outcome.is_quiet and outcome.is_complete() and outcome.texts().size == 6
}

test "a run isn't complete while a phone lacks a change, even one that was replaced" {
  setup = Setup { ..calm, conditions: Conditions { ..calm.conditions, loss: 100 } }
  missed = Entry { ..by_phone_2, action: correction_to(9), missed_by: [3] }
  outcome = run(setup, [by_phone_2, missed, Entry { ..by_phone_2, action: correction_to(4) }])
  expect outcome.phones.all(phone => phone.ledger.tally().total(0) == 4)
  expect not outcome.is_complete()
}
