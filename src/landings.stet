// Landings and the changes to them, from a book or made up, for the simulation to play out.
import random
import ./network { Percent }
import ./record { Catch, Kg, PhoneId, Serial }
import ./version { Kind }

pub type PhoneCount = Int where 2 <= it <= record.max_phones

// A change names its slip by the serial number. A phone's first landing gets 1, and so on.
pub type Action = land(Catch) | correct(Serial, Catch) | withdraw(Serial)

pub data Entry {
  at: Duration,    // Since the first midnight.
  phone: PhoneId,  // The one that records it.
  action: Action,
  missed_by: List<PhoneId>,  // The others get a copy, if they're on.
}

// All that's to be played, over any number of days. The entries are in order of time, and their
// fishers and species are positions in these lists.
pub data Schedule {
  fishers: List<Text>,
  species: List<Text>,
  entries: List<Entry>,
  is_book: Bool = false,  // False if the entries are made up.
}

pub fn Action.kind(self) -> Kind {
  match self {
    :land(_) => :landing
    :correct(_, _) => :correction
    :withdraw(_) => :withdrawal
  }
}

const sample_fishers: List<Text> = [
  "Abdul Karim", "Anowara", "Babul Mia", "Gopal Das", "Haripada", "Jamal", "Rahima", "Shefali",
]

const sample_species: List<Text> = ["ilish", "rui", "katla", "pangas", "boal", "chingri"]

// Makes up landings between six in the morning and six in the evening.
pub fn made_up(count: Size, phones: PhoneCount, missed: Percent, seed: Int) -> Schedule {
  var rng = random.new(seed), entries = List<Entry>()
  for _ in 0..count {
    landed = Catch {
      fisher: rng.below(sample_fishers.size),
      species: rng.below(sample_species.size),
      weight: Kg.units(5 * rng.between(5, 400)),
    }

    phone = rng.between(1, phones)
    var missed_by = List<PhoneId>()
    for other in 1..=phones {
      if other != phone and rng.below(100) < missed { missed_by.push(other) }
    }

    at = 6h + 1m * rng.below(12 * 60)
    entries.push(Entry { at, phone, action: :land(landed), missed_by })
  }

  entries.sort_by(entry => entry.at)
  Schedule { fishers: sample_fishers, species: sample_species, entries }
}
