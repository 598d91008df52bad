// The figures that the cooperative pays by, as CSV.
import csv
import ./landings { Schedule }
import ./record { Kg }
import ./tally { Tally }

pub fn text(tally: Tally, schedule: Schedule) -> Text {
  var out = csv.Writer.for_programs(',', line_ending: :lf)
  out.write_row(["fisher", "species", "catches", "kg"])
  for entry in tally.hauls.entry_list().sorted_by(entry => entry.key) {
    (fisher, species) = entry.key
    haul = entry.value
    out.write_row([
      schedule.fishers[fisher],
      schedule.species[species],
      "{haul.catches}",
      "{Kg.units(haul.units)}",
    ])
  }

  out.take_text()
}
