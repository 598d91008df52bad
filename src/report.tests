import ./landings { Entry, PhoneCount }
import ./network { Conditions }
import ./record { Catch }
import ./simulation { Setup, calm }

const perfect = Conditions { loss: 0, repeats: 0, max_delay: 0s }

// The office misses the second of two alike catches, and phone 2 misses the office's one.
fn three_landings() -> Schedule {
  ilish = Catch { fisher: 0, species: 0, weight: 2.25 }
  rui = Catch { fisher: 1, species: 1, weight: 11.00 }
  entries: List<Entry> = [
    Entry { at: 6h, phone: 2, action: :land(ilish), missed_by: [] },
    Entry { at: 6h, phone: 2, action: :land(ilish), missed_by: [1] },
    Entry { at: 6h, phone: 1, action: :land(rui), missed_by: [2] },
  ]

  Schedule { fishers: ["Rahima", "Jamal"], species: ["ilish", "rui"], entries }
}

fn played(
  conditions: Conditions,
  phones: PhoneCount = 2,
  schedule: Schedule = three_landings(),
) -> Outcome {
  simulation.run(Setup { ..calm, phones, conditions, deadline: 24h }, schedule.entries)
}

test time_text {
  0s        => "day 1 00:00"
  24h - 1m  => "day 1 23:59"
  250h + 5m => "day 11 10:05"
}

test "a summary has each recovered catch, the totals and the bill" {
  expect summary(played(perfect), three_landings(), 0.50) == """
    Recovered catches
    when         by phone  record    fisher  species     kg
    day 1 07:16         1  02-00002  Rahima  ilish     2.25
    day 1 09:32         2  01-00001  Jamal   rui      11.00

    Totals on the office's phone
    fisher     kg
    Rahima   4.50
    Jamal   11.00

    Message costs
    phone  texts  lost  longest  taka
    1          2     0       82  1.00
    2          2     0       71  1.00
    all        4     0       82  2.00
    Texting the whole list to each phone would take 1 text, or 0.50 taka, if none was lost.

    The phones fell silent at day 1 09:34.
    Every phone has the day's 3 catches.

    """
}

test "an unfinished run says what's missing" {
  unrecorded = three_landings().entries[..2]
  outcome = Outcome { ..played(Conditions { ..perfect, loss: 100 }), unrecorded }
  expect recoveries(outcome.events, three_landings()) == "No catch was recovered by text.\n"
  expect verdict(outcome, three_landings()) == """
    Time ran out at day 2 00:00.
    Phone 1 still lacks 1 catch.
    Phone 2 still lacks 1 catch.
    Dead batteries kept 2 catches from being recorded.

    """
}

test "when the phones disagree, the totals are the office's" {
  expect totals(played(Conditions { ..perfect, loss: 100 }), three_landings())
    .ends_with("Rahima   2.25\nJamal   11.00\n")
}

test "whole lists are priced for every link" {
  expect costs(played(perfect, phones: 4), 0.50).contains("would take 3 texts, or 1.50 taka")
}

// Phone 2 then corrects its second catch and withdraws its first, and the office misses both.
fn with_changes() -> Schedule {
  var schedule = three_landings()
  rui = Catch { fisher: 1, species: 1, weight: 3 }
  schedule.entries.push(Entry { at: 6h, phone: 2, action: :correct(2, rui), missed_by: [1] })
  schedule.entries.push(Entry { at: 6h, phone: 2, action: :withdraw(1), missed_by: [1] })
  schedule
}

test "recovered changes are marked, under the record that they change" {
  expect recoveries(played(perfect, schedule: with_changes()).events, with_changes()) == """
    Recovered catches
    when         by phone  record    fisher  species     kg
    day 1 07:16         1  02-00001                          withdrawal
    day 1 07:16         1  02-00002  Rahima  ilish     2.25
    day 1 07:16         1  02-00002  Jamal   rui       3.00  correction
    day 1 09:32         2  01-00001  Jamal   rui      11.00

    """
}

test "an unfinished run says which changes are missing" {
  expect verdict(
    played(Conditions { ..perfect, loss: 100 }, schedule: with_changes()),
    with_changes(),
  ).contains("Phone 1 still lacks 1 catch, 1 correction and 1 withdrawal.\n")
}

test "every phone lacks an entry of the book that's still on paper" {
  outcome = Outcome { ..played(perfect), unrecorded: with_changes().entries[4..] }
  expect verdict(outcome, Schedule { ..with_changes(), is_book: true }).lines()[1..] == [
    "Phone 1 still lacks 1 withdrawal.",
    "Phone 2 still lacks 1 withdrawal.",
    "Dead batteries kept 1 withdrawal from being recorded.",
  ]
}
