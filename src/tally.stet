// Adds up the slips that a phone counts.
import ./record { Catch, Fisher, Kg, Species }
import ./version { Version }

// What one fisher has landed of one species.
pub data Haul { catches: Int = 0, units: Int = 0 }

// Weights are in hundredths of a kilogram.
pub type Tally {
  totals: Map<Fisher, Int> = Map(),
  pub readonly hauls: Map<(Fisher, Species), Haul> = Map(),
}

pub spec fn weight_of(fisher: Fisher, versions: [Version]) -> Int {
  versions.sum(version => {
    if version.landed() is some(landed) and landed.fisher == fisher {
      landed.weight.units
    } else {
      0
    }
  })
}

// Whether the figures are right, and there are some only if the fisher has a catch of the species.
pub spec fn is_haul_of(haul: Haul?, key: (Fisher, Species), versions: [Version]) -> Bool {
  catches = versions.count(version => catch_of(key, version) is not none)
  units = versions.sum(version => catch_of(key, version)?.weight.units else 0)
  match haul {
    some(figures) => catches > 0 and figures.catches == catches and figures.units == units
    none => catches == 0 and units == 0
  }
}

spec fn catch_of(key: (Fisher, Species), version: Version) -> Catch? {
  if version.landed() is some(landed) and (landed.fisher, landed.species) == key {
    landed
  } else {
    none
  }
}

// Takes the newest version of each slip.
pub fn Tally.new(newest: [Version]) -> Tally {
  claim every fisher: Fisher { result.total(fisher).units == weight_of(fisher, newest) }
  claim every key: (Fisher, Species) { is_haul_of(result.hauls.get(key), key, newest) }

  var tally = Tally {}
  for version in newest {
    landed = version.landed() else continue
    tally.totals.get_or_insert(landed.fisher, 0) += landed.weight.units
    edit haul = tally.hauls.get_or_insert((landed.fisher, landed.species), Haul {})
    haul.catches += 1
    haul.units += landed.weight.units
  }

  tally
}

pub fn Tally.total(self, fisher: Fisher) -> Kg { Kg.units(@totals.get(fisher) else 0) }
