// Adds up the slips that a phone counts.
import ./record { Fisher, Kg, Species }
import ./version { Version }

// What one fisher has landed of one species.
pub data Haul { catches: Int = 0, units: Int = 0 }

// Weights are in hundredths of a kilogram.
pub type Tally {
  totals: Map<Fisher, Int> = Map(),
  pub readonly hauls: Map<(Fisher, Species), Haul> = Map(),
}

pub spec fn weight_of(fisher: Fisher, versions: [Version]) -> Int {
  versions.sum(version => {
    if version.landed() is some(landed) and landed.fisher == fisher {
      landed.weight.units
    } else {
      0
    }
  })
}

// Takes the newest version of each slip.
pub fn Tally.new(newest: [Version]) -> Tally {
  claim every fisher: Fisher { result.total(fisher).units == weight_of(fisher, newest) }

  var tally = Tally {}
  for version in newest {
    landed = version.landed() else continue
    tally.totals.get_or_insert(landed.fisher, 0) += landed.weight.units
    edit haul = tally.hauls.get_or_insert((landed.fisher, landed.species), Haul {})
    haul.catches += 1
    haul.units += landed.weight.units
  }

  tally
}

pub fn Tally.total(self, fisher: Fisher) -> Kg { Kg.units(@totals.get(fisher) else 0) }
