import ./book
import ./network { Conditions, Percent }
import ./record { Catch, Record, Slip }
import ./simulation { Setup, calm }
import ./version { Version }
import ./wire { Format }

test "rows follow the lists of names, and only cells that need it are quoted" {
  catches: List<Catch> = [
    Catch { fisher: 2, species: 1, weight: 4 },
    Catch { fisher: 0, species: 1, weight: 999.99 },
    Catch { fisher: 0, species: 0, weight: 0.01 },
    Catch { fisher: 0, species: 1, weight: 999.99 },
  ]

  versions =
    catches.map(landed => Version.landing(Record { slip: Slip { phone: 1, serial: 1 }, landed }))
  schedule = Schedule {
    fishers: ["Das, Gopal", "Jamal", "Babul Mia"],
    species: ["rui", `"boal"`],
    entries: [],
  }

  expect text(Tally(versions), schedule).lines() == [
    "fisher,species,catches,kg",
    `"Das, Gopal",rui,1,0.01`,
    `"Das, Gopal","""boal""",2,1999.98`,
    `Babul Mia,"""boal""",1,4.00`,
  ]
}

// A slow model of a book, in which a phone counts each slip as the last line that it got left it.
// It's kept apart from the code that it checks. A slip's phone comes from its label.
type Few = Int where 0 <= it <= 2
type Label = Int where 0 <= it <= 7
data Fish { fisher: Few, species: Few, units: u16 }
data Line { slip: Label, fish: Fish?, missed: u8, pause_hours: Few }
type Lines = List<Line> where it.size <= 30
type Loss = Int where 0 <= it <= 50

fn Line.phone(self) -> Int { 1 + @slip % 3 }

fn Line.is_missed_by(self, phone: Int) -> Bool {
  phone != @phone() and ((@missed >> phone) & 1) == 1
}

// Leaves out the lines that a book can't have, and writes the rest. One with no fish withdraws.
fn written(lines: [Line]) -> (List<Line>, Text) {
  var kept = List<Line>(), hour = 0
  var file = "day,time,phone,action,slip,fisher,species,kg,missed_by\n"
  for line in lines {
    last = kept.last_where(earlier => earlier.slip == line.slip)
    if (if last is some(earlier) { earlier.fish } else { line.fish }) is none { continue }
    action = if last is none { "land" } else if line.fish is none { "withdraw" } else { "correct" }
    cells = line.fish.map(fish => "f{fish.fisher},s{fish.species},{Kg.units(1 + Int(fish.units))}")
    missed = [1, 2, 3].filter(phone => line.is_missed_by(phone)).map(phone => "{phone}").join(" ")
    hour += line.pause_hours * line.pause_hours
    file += "{1 + hour / 24},{(hour % 24).zero_pad(2)}:00,{line.phone()},{action},{line.slip},"
      + "{cells else ",,"},{missed}\n"
    kept.push(line)
  }

  (kept, file)
}

// The statement of a phone that has got just some of the book's lines.
fn modeled(lines: [Line], has_got: fn(Line) -> Bool) -> Text {
  var fishers = List<Few>(), species = List<Few>(), slips = Map<Label, Fish?>()
  for line in lines {
    if has_got(line) { slips[line.slip] = line.fish }
    fish = line.fish else continue
    fishers.push_unique(fish.fisher)
    species.push_unique(fish.species)
  }

  var expected = "fisher,species,catches,kg\n"
  for fisher in fishers {
    for kind in species {
      counted = slips.values()
        .filter_map(fish => fish)
        .filter(fish => fish.fisher == fisher and fish.species == kind)
      kg = Kg.units(counted.sum(fish => 1 + Int(fish.units)))
      if not counted.is_empty() { expected += "f{fisher},s{kind},{counted.size},{kg}\n" }
    }
  }

  expected
}

const short_texts = Setup { ..calm, format: Format { limit: 70 } }

test "with no texts, each phone counts the last copy that it got of each slip" (lines: Lines) {
  (kept, file) = written(lines)
  schedule = book.read(file, phones: 3, days: 6)
  no_texts = Conditions { loss: 100, repeats: 0, max_delay: 0s }
  setup = Setup { ..short_texts, conditions: no_texts, deadline: 24h * 6 }
  outcome = simulation.run(setup, schedule.entries)
  for phone in outcome.phones {
    expect text(phone.ledger.tally(), schedule)
      == modeled(kept, line => not line.is_missed_by(phone.id))
  }
}

test "once texts get through, every phone has the corrected book and falls silent" (
  lines: Lines,
  loss: Loss,
  repeats: Percent,
  battery: Percent,
  delay_minutes: u8,
  seed: Int,
) {
  (kept, file) = written(lines)
  schedule = book.read(file, phones: 3, days: 365)
  conditions = Conditions { loss, repeats, max_delay: 1m * Int(delay_minutes) }
  setup = Setup { ..short_texts, conditions, battery, deadline: 24h * 365, seed }
  outcome = simulation.run(setup, schedule.entries)
  expect outcome.is_quiet and outcome.is_complete()
  for phone in outcome.phones {
    expect text(phone.ledger.tally(), schedule) == modeled(kept, _ => true)
  }
}
