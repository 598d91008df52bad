// Puts a run into words: what was recovered, each fisher's total and what the texts cost.
import unicode
import ./bill { Price, Usage }
import ./landings { Schedule }
import ./record { Number }
import ./simulation { Event, Outcome }
import ./version { Kind, Version }

pub fn summary(outcome: Outcome, schedule: Schedule, price: Price) -> Text {
  [
    recoveries(outcome.events, schedule),
    totals(outcome, schedule),
    costs(outcome, price),
    verdict(outcome, schedule),
  ].join("\n")
}

pub fn time_text(time: Duration) -> Text {
  "day {time / 24h + 1} {(time / 1h % 24).zero_pad(2)}:{(time / 1m % 60).zero_pad(2)}"
}

fn catches_text(count: Int) -> Text { count.with_noun("catch", "catches") }

// Says how many there are of each kind, as in "2 catches and 1 withdrawal".
fn kinds_text(kinds: [Kind]) -> Text {
  var counts = Kind.all.filter_map(kind => {
    count = kinds.count(each => each == kind)
    if count == 0 { return none }
    if kind == :landing { catches_text(count) } else { count.with_noun(kind.name) }
  })

  last = counts.pop() else return catches_text(0)
  if counts.is_empty() { last } else { "{counts.join(", ")} and {last}" }
}

pub fn numbers_text(numbers: [Number]) -> Text { kinds_text(kinds_in(numbers)) }

fn kinds_in(numbers: [Number]) -> List<Kind> { version.all_in(numbers).map(each => each.kind()) }

fn recoveries(events: [Event], schedule: Schedule) -> Text {
  var rows: List<List<Text>> = [["when", "by phone", "record", "fisher", "species", "kg"]]
  for event in events {
    :recovered(id, numbers) = event.what else continue
    for each in version.all_in(numbers).sorted_by(each => (each.slip(), each.rank())) {
      rows.push([time_text(event.at), "{id}"] + version_cells(each, schedule))
    }
  }

  if rows.size == 1 { return "No catch was recovered by text.\n" }
  "Recovered catches\n" + unicode.format_table(rows, [:left, :right, :left, :left, :left, :right])
}

// A change is marked in a last column, which landings don't have.
fn version_cells(recovered: Version, schedule: Schedule) -> List<Text> {
  slip = recovered.slip()
  var cells: List<Text> = ["{slip.phone.zero_pad(2)}-{slip.serial.zero_pad(5)}"]
  cells += match recovered.landed() {
    some(landed) => [
      schedule.fishers[landed.fisher],
      schedule.species[landed.species],
      "{landed.weight}",
    ]
    none => ["", "", ""]
  }

  if recovered.kind() != :landing { cells.push(recovered.kind().name) }
  cells
}

fn totals(outcome: Outcome, schedule: Schedule) -> Text {
  var rows: List<List<Text>> = [["fisher", "kg"]]
  tally = outcome.office().ledger.tally()
  for fisher, name in schedule.fishers { rows.push([name, "{tally.total(fisher)}"]) }
  "Totals on the office's phone\n" + unicode.format_table(rows, [:left, :right])
}

fn costs(outcome: Outcome, price: Price) -> Text {
  var rows: List<List<Text>> = [["phone", "texts", "lost", "longest", "taka"]]
  for phone in outcome.phones {
    rows.push(cost_cells("{phone.id}", bill.usage(outcome.events, id => id == phone.id), price))
  }

  rows.push(cost_cells("all", bill.usage(outcome.events, _ => true), price))
  links = outcome.phones.size - 1
  whole = bill.texts_for_whole_lists(outcome.recorded.size, links, outcome.office().format)
  "Message costs\n"
    + unicode.format_table(rows, [:left, :right, :right, :right, :right])
    + "Texting the whole list to each phone would take {whole.with_noun("text")}, "
    + "or {price * whole} taka, if none was lost.\n"
}

fn cost_cells(name: Str, usage: Usage, price: Price) -> List<Text> {
  [name, "{usage.texts}", "{usage.lost}", "{usage.longest}", "{price * usage.texts}"]
}

fn verdict(outcome: Outcome, schedule: Schedule) -> Text {
  ending = if outcome.is_quiet { "The phones fell silent" } else { "Time ran out" }
  var text = "{ending} at {time_text(outcome.ended_at)}.\n"
  if outcome.is_complete() {
    whose = if schedule.is_book { "book's" } else { "day's" }
    catches = schedule.entries.count(entry => entry.action is :land(_))
      - schedule.entries.count(entry => entry.action is :withdraw(_))
    return text + "Every phone has the {whose} {catches_text(catches)}.\n"
  }

  unrecorded = outcome.unrecorded.map(entry => entry.action.kind())
  for phone in outcome.phones {
    var lacking = kinds_in(outcome.recorded.filter(number => not phone.ledger.has(number)))

    // A book lists what every phone should have, so they all lack an entry that was never recorded.
    // The user has no list of made-up landings, so there a phone only lacks what another recorded.
    if schedule.is_book { lacking += unrecorded }
    if not lacking.is_empty() {
      text += "Phone {phone.id} still lacks {kinds_text(lacking)}.\n"
    }
  }

  if not unrecorded.is_empty() {
    text += "Dead batteries kept {kinds_text(unrecorded)} from being recorded.\n"
  }

  text
}
