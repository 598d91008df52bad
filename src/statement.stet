// The figures that the cooperative pays by, as CSV.
import csv
import ./landings { Day }
import ./record { Kg }
import ./tally { Tally }

pub fn text(tally: Tally, day: Day) -> Text {
  var out = csv.Writer.for_programs(',', line_ending: :lf)
  out.write_row(["fisher", "species", "catches", "kg"])
  for entry in tally.hauls.entry_list().sorted_by(entry => entry.key) {
    (fisher, species) = entry.key
    haul = entry.value
    out.write_row([
      day.fishers[fisher],
      day.species[species],
      "{haul.catches}",
      "{Kg.units(haul.units)}",
    ])
  }

  out.take_text()
}
