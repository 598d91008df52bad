// Adds up the slips that a phone counts.
import ./record { Fisher, Kg }
import ./version { Version }

pub type Tally {
  totals: Map<Fisher, Int> = Map(),  // In hundredths of a kilogram.
}

pub spec fn weight_of(fisher: Fisher, versions: [Version]) -> Int {
  versions.sum(version => {
    if version.landed() is some(landed) and landed.fisher == fisher {
      landed.weight.units
    } else {
      0
    }
  })
}

// Takes the newest version of each slip.
pub fn Tally.new(newest: [Version]) -> Tally {
  claim every fisher: Fisher { result.total(fisher).units == weight_of(fisher, newest) }

  var tally = Tally {}
  for version in newest {
    landed = version.landed() else continue
    tally.totals.get_or_insert(landed.fisher, 0) += landed.weight.units
  }

  tally
}

pub fn Tally.total(self, fisher: Fisher) -> Kg { Kg.units(@totals.get(fisher) else 0) }
