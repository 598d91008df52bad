const calm = Setup {
  phones: 3,
  limit: 160,
  conditions: Conditions { loss: 0, repeats: 0, max_delay: 10m },
  battery: 0,
  recharge: 2h,
  deadline: 24h * 7,
  seed: 1,
}

fn day_for(setup: Setup, count: Size, missed: Percent) -> List<Landing> {
  landings.made_up(count, setup.phones, missed, setup.seed).landings
}

fn Outcome.texts(self) -> List<Sms> {
  @events.filter_map(event => if event.what is :sent(sms, _) { some(sms) } else { none })
}

type Catches = Int where 0 <= it <= 60
type Loss = Int where 0 <= it <= 50
type Phones = Int where 2 <= it <= 5

test "through lost texts and dead batteries, every phone gets the day's totals" (
  seed: Int,
  phones: Phones,
  count: Catches,
  missed: Percent,
  loss: Loss,
  repeats: Percent,
  battery: Percent,
  delay_minutes: u8,
  extra_room: u8,
) {
  limit = 28 + Int(extra_room)
  conditions = Conditions { loss, repeats, max_delay: 1m * Int(delay_minutes) }
  setup = Setup { phones, limit, conditions, battery, recharge: 1h, deadline: 24h * 365, seed }
  day = day_for(setup, count, missed)
  outcome = run(setup, day)

  expect outcome.is_quiet and outcome.is_complete()
  expect outcome.texts().all(sms => sms.body.char_count() <= limit)
  for fisher in 0..8 {
    expected = day
      .filter(landing => landing.landed.fisher == fisher)
      .sum(landing => landing.landed.weight.units)
    expect outcome.phones.all(phone => phone.ledger.total(fisher).units == expected)
  }
}

test "lists that already agree cost two texts for each link, however long they are" {
  expect run(calm, day_for(calm, each(300, 3000), missed: 0)).texts().size == 4
}

test "a catch that only one phone has reaches the others through the office" {
  var day = day_for(calm, 300, missed: 0)
  day[150] = Landing { ..day[150], phone: 3, missed_by: [1, 2] }
  outcome = run(calm, day)
  expect outcome.is_complete() and outcome.texts().size == 6
  recoveries = outcome.events.map(event => event.what).filter(what => what is :recovered(_, _))
  number = outcome.recorded[150]
  expect recoveries == [:recovered(1, [number]), :recovered(2, [number])]
}

test "if no text gets through, the run ends at the deadline and says so" {
  setup = Setup { ..calm, conditions: Conditions { ..calm.conditions, loss: 100 } }
  outcome = run(setup, day_for(setup, 50, missed: 20))
  expect not outcome.is_quiet and not outcome.is_complete() and outcome.ended_at == calm.deadline
}

test "a landing waits on paper while its phone is dead" {
  setup = Setup { ..calm, battery: 100, recharge: 24h * 30 }
  outcome = run(setup, day_for(setup, 50, missed: 0))
  expect outcome.unrecorded > 0 and outcome.unrecorded + outcome.recorded.size == 50
  expect not outcome.is_complete()
}
