// A catch, and the record number that stands for it.
//
// The number holds the whole catch in its digits, so a phone that solves for a number needs no
// further text to learn what it means:
//
//     03 00017 0042 05 01250
//     |  |     |    |  the weight, 12.50 kg
//     |  |     |    the species
//     |  |     the fisher
//     |  that phone's serial number, which tells two alike catches apart
//     the phone that recorded it

pub const max_phones = 99
pub const max_serial = 99_999
pub const max_fishers = 10_000
pub const max_species = 100

// The numbers above those of landings stand for changes, as version.stet lays out.
pub type Number = Int where 0 <= it < 2_100_000_000_010_000_000
pub type LandingNumber = Number where it < 1_000_000_000_000_000_000
pub type PhoneId = Int where 0 <= it <= max_phones
pub type Serial = Int where 0 <= it <= max_serial
pub type Kg = Decimal(2)
pub type Weight = Kg where 0 <= it <= 999.99

// Fishers and species go by their positions in lists that every phone has.
pub type Fisher = Int where 0 <= it < max_fishers
pub type Species = Int where 0 <= it < max_species

// Phones know a slip by who landed it, and the serial number that it got there.
pub data Slip { phone: PhoneId, serial: Serial }
Slip is Ordered

pub data Catch { fisher: Fisher, species: Species, weight: Weight }
pub data Record { slip: Slip, landed: Catch }

// A field's base is how many values its digits can hold. Fishers and species use their limits.
const serial_base = max_serial + 1
const slip_base = (max_phones + 1) * serial_base
pub const weight_base = 100_000

pub type SlipDigits = Int where 0 <= it < slip_base

pub fn Slip.digits(self) -> SlipDigits { @phone * serial_base + @serial }

pub fn Slip.of(digits: SlipDigits) -> Slip {
  Slip { phone: digits / serial_base, serial: digits % serial_base }
}

// All of a landing's digits but its weight. A correction has them too.
pub type NamesDigits = Int where 0 <= it < slip_base * max_fishers * max_species

pub fn names_digits(slip: Slip, fisher: Fisher, species: Species) -> NamesDigits {
  (slip.digits() * max_fishers + fisher) * max_species + species
}

pub fn names_in(digits: NamesDigits) -> (Slip, Fisher, Species) {
  slip = Slip.of(digits / (max_fishers * max_species))
  (slip, digits / max_species % max_fishers, digits % max_species)
}

pub fn Record.number(self) -> LandingNumber {
  names_digits(@slip, @landed.fisher, @landed.species) * weight_base + @landed.weight.units
}

pub fn Record.of(number: LandingNumber) -> Record {
  (slip, fisher, species) = names_in(number / weight_base)
  Record { slip, landed: Catch { fisher, species, weight: Kg.units(number % weight_base) } }
}

// So no two records have the same number.
pub proof fn number_reads_back(record: Record) { claim Record.of(record.number()) == record }

test "the digits are laid out as the diagram shows" {
  landed = Catch { fisher: 42, species: 5, weight: 12.50 }
  expect Record { slip: Slip { phone: 3, serial: 17 }, landed }.number() == 3_00017_0042_05_01250
}
