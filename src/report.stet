// Puts a run into words: the catches recovered, each fisher's total and what the texts cost.
import unicode
import ./bill { Price, Usage }
import ./landings { Day }
import ./record { Number, Record }
import ./simulation { Event, Outcome }

pub fn summary(outcome: Outcome, day: Day, price: Price) -> Text {
  [
    recoveries(outcome.events, day),
    totals(outcome, day),
    costs(outcome, price),
    verdict(outcome),
  ].join("\n")
}

pub fn time_text(time: Duration) -> Text {
  "day {time / 24h + 1} {(time / 1h % 24).zero_pad(2)}:{(time / 1m % 60).zero_pad(2)}"
}

pub fn catches_text(count: Int) -> Text { count.with_noun("catch", "catches") }

fn recoveries(events: [Event], day: Day) -> Text {
  var rows: List<List<Text>> = [["when", "by phone", "record", "fisher", "species", "kg"]]
  for event in events {
    :recovered(id, numbers) = event.what else continue
    for number in numbers.sorted() {
      rows.push([time_text(event.at), "{id}"] + record_cells(number, day))
    }
  }

  if rows.size == 1 { return "No catch was recovered by text.\n" }
  "Recovered catches\n" + unicode.format_table(rows, [:left, :right, :left, :left, :left, :right])
}

fn record_cells(number: Number, day: Day) -> List<Text> {
  Record { phone, serial, landed } = Record.of(number)
  id = "{phone.zero_pad(2)}-{serial.zero_pad(5)}"
  [id, day.fishers[landed.fisher], day.species[landed.species], "{landed.weight}"]
}

fn totals(outcome: Outcome, day: Day) -> Text {
  var rows: List<List<Text>> = [["fisher", "kg"]]
  tally = outcome.office().ledger.tally()
  for fisher, name in day.fishers { rows.push([name, "{tally.total(fisher)}"]) }
  "Totals on the office's phone\n" + unicode.format_table(rows, [:left, :right])
}

fn costs(outcome: Outcome, price: Price) -> Text {
  var rows: List<List<Text>> = [["phone", "texts", "lost", "longest", "taka"]]
  for phone in outcome.phones {
    rows.push(cost_cells("{phone.id}", bill.usage(outcome.events, id => id == phone.id), price))
  }

  rows.push(cost_cells("all", bill.usage(outcome.events, _ => true), price))
  links = outcome.phones.size - 1
  whole = bill.texts_for_whole_lists(outcome.recorded.size, links, outcome.office().limit)
  "Message costs\n"
    + unicode.format_table(rows, [:left, :right, :right, :right, :right])
    + "Texting the whole list to each phone would take {whole.with_noun("text")}, "
    + "or {price * whole} taka, if none was lost.\n"
}

fn cost_cells(name: Str, usage: Usage, price: Price) -> List<Text> {
  [name, "{usage.texts}", "{usage.lost}", "{usage.longest}", "{price * usage.texts}"]
}

fn verdict(outcome: Outcome) -> Text {
  ending = if outcome.is_quiet { "The phones fell silent" } else { "Time ran out" }
  var text = "{ending} at {time_text(outcome.ended_at)}.\n"
  if outcome.is_complete() {
    return text + "Every phone has the day's {catches_text(outcome.recorded.size)}.\n"
  }

  for phone in outcome.phones {
    lacking = outcome.recorded.count(number => not phone.ledger.has(number))
    if lacking > 0 {
      text += "Phone {phone.id} still lacks {catches_text(lacking)}.\n"
    }
  }

  if outcome.unrecorded > 0 {
    text += "Dead batteries kept {catches_text(outcome.unrecorded)} from being recorded.\n"
  }

  text
}
