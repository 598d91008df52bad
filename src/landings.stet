// A day's landings, for the simulation to play out.
import random
import ./network { Percent }
import ./record { Catch, Kg, PhoneId }

pub type PhoneCount = Int where 2 <= it <= record.max_phones

pub data Landing {
  at: Duration,    // Since midnight.
  phone: PhoneId,  // The one that records it.
  landed: Catch,
  missed_by: List<PhoneId>,  // The others get a copy, if they're on.
}

// The landings are in order of time, and their fishers and species are positions in these lists.
pub data Day { fishers: List<Text>, species: List<Text>, landings: List<Landing> }

const sample_fishers: List<Text> = [
  "Abdul Karim", "Anowara", "Babul Mia", "Gopal Das", "Haripada", "Jamal", "Rahima", "Shefali",
]

const sample_species: List<Text> = ["ilish", "rui", "katla", "pangas", "boal", "chingri"]

// Makes up landings between six in the morning and six in the evening.
pub fn made_up(count: Size, phones: PhoneCount, missed: Percent, seed: Int) -> Day {
  var rng = random.new(seed), landings = List<Landing>()
  for _ in 0..count {
    landed = Catch {
      fisher: rng.below(sample_fishers.size),
      species: rng.below(sample_species.size),
      weight: Kg.units(5 * rng.between(5, 400)),
    }

    phone = rng.between(1, phones)
    var missed_by = List<PhoneId>()
    for other in 1..=phones {
      if other != phone and rng.below(100) < missed { missed_by.push(other) }
    }

    landings.push(Landing { at: 6h + 1m * rng.below(12 * 60), phone, landed, missed_by })
  }

  landings.sort_by(landing => landing.at)
  Day { fishers: sample_fishers, species: sample_species, landings }
}
