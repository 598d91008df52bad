// The versions that a slip goes through, and the numbers that stand for them.
//
// A change says all there is to know about its slip, since a phone may get it without the landing.
// A correction doesn't fit below the prime, so it takes two numbers, and needs both:
//
//       03 00017 0042 05 12500    The landing, as record.stet lays it out.
//     1 03 00017 0042 05 00000    A correction's fisher and species, and its index.
//     20 03 00017 00000 01250     The same correction's index, and its weight.
//     21 0000000000 03 00017      The withdrawal.
import ./record { Catch, Fisher, Kg, Number, PhoneId, Record, Serial, Species, Weight }

pub const max_corrections = 100_000

const names_start = 1_000_000_000_000_000_000
const weights_start = 2_000_000_000_000_000_000
const withdrawals_start = 2_100_000_000_000_000_000

// Phones know a slip by who landed it, and the serial number that it got there.
pub data Slip { phone: PhoneId, serial: Serial }
Slip is Ordered

// How many corrections of the slip came before this one.
pub type Index = Int where 0 <= it < max_corrections

pub type Version = landing(Record) | correction(Record, Index) | withdrawal(Slip)

pub type Kind = landing | correction | withdrawal

// Of two versions of a slip, the one with the higher rank is the newer.
pub type Rank = Int where 0 <= it <= max_corrections + 1

// What one number says.
pub type Part =
  | landing(Record)
  | names(Slip, Index, Fisher, Species)
  | weight(Slip, Index, Weight)
  | withdrawal(Slip)

type SlipDigits = Int where 0 <= it < 10_000_000

fn Slip.digits(self) -> SlipDigits { @phone * 100_000 + @serial }

fn Slip.of(digits: SlipDigits) -> Slip {
  Slip { phone: digits / 100_000, serial: digits % 100_000 }
}

pub fn slip_of(record: Record) -> Slip { Slip { phone: record.phone, serial: record.serial } }

pub fn Version.kind(self) -> Kind {
  match self {
    :landing(_) => :landing
    :correction(_, _) => :correction
    :withdrawal(_) => :withdrawal
  }
}

pub fn Version.slip(self) -> Slip {
  match self {
    :landing(record) | :correction(record, _) => slip_of(record)
    :withdrawal(slip) => slip
  }
}

pub fn Version.rank(self) -> Rank {
  match self {
    :landing(_) => 0
    :correction(_, index) => index + 1
    :withdrawal(_) => max_corrections + 1
  }
}

// The catch that the slip stands for, in this version.
pub fn Version.landed(self) -> Catch? {
  match self {
    :landing(record) | :correction(record, _) => record.landed
    :withdrawal(_) => none
  }
}

fn Part.number(self) -> Number {
  match self {
    :landing(record) => record.number()
    :names(slip, index, fisher, species) =>
      names_start + ((slip.digits() * 10_000 + fisher) * 100 + species) * 100_000 + index
    :weight(slip, index, weight) =>
      weights_start + (slip.digits() * 100_000 + index) * 100_000 + weight.units
    :withdrawal(slip) => withdrawals_start + slip.digits()
  }
}

pub fn Part.of(number: Number) -> Part {
  if number < names_start { return :landing(Record.of(number)) }
  if number < weights_start {
    digits = number - names_start
    slip = Slip.of(digits / 100_000_000_000)
    return :names(slip, digits % 100_000, digits / 10_000_000 % 10_000, digits / 100_000 % 100)
  }

  if number < withdrawals_start {
    digits = number - weights_start
    slip = Slip.of(digits / 10_000_000_000)
    return :weight(slip, digits / 100_000 % 100_000, Kg.units(digits % 100_000))
  }

  :withdrawal(Slip.of(number - withdrawals_start))
}

pub fn Part.slip(self) -> Slip {
  match self {
    :landing(record) => slip_of(record)
    :names(slip, _, _, _) | :weight(slip, _, _) | :withdrawal(slip) => slip
  }
}

pub fn Part.rank(self) -> Rank {
  match self {
    :landing(_) => 0
    :names(_, index, _, _) | :weight(_, index, _) => index + 1
    :withdrawal(_) => max_corrections + 1
  }
}

pub fn Version.numbers(self) -> List<Number> {
  match self {
    :landing(record) => [Part.landing(record).number()]
    :correction(record, index) => [
      Part.names(slip_of(record), index, record.landed.fisher, record.landed.species).number(),
      Part.weight(slip_of(record), index, record.landed.weight).number(),
    ]
    :withdrawal(slip) => [Part.withdrawal(slip).number()]
  }
}

// Whether a phone with these numbers has got the version.
pub spec fn is_held(version: Version, numbers: [Number]) -> Bool {
  match version {
    :landing(record) => numbers.has(Part.landing(record).number())
    :correction(record, index) => {
      Catch { fisher, species, weight } = record.landed
      numbers.has(Part.names(slip_of(record), index, fisher, species).number())
        and numbers.has(Part.weight(slip_of(record), index, weight).number())
    }
    :withdrawal(slip) => numbers.has(Part.withdrawal(slip).number())
  }
}

// Whether it has got this version, and no newer one of the same slip.
pub spec fn is_newest(version: Version, numbers: [Number]) -> Bool {
  is_held(version, numbers) and every other: Version {
    if is_held(other, numbers) and other.slip() == version.slip() { other.rank() <= version.rank() }
  }
}

// The versions that these numbers stand for, whatever their order.
pub fn all_in(numbers: [Number]) -> List<Version> {
  var weights = Map<(Slip, Index), Weight>()
  for number in numbers {
    if Part.of(number) is :weight(slip, index, weight) { weights[(slip, index)] = weight }
  }

  numbers.filter_map(number => Part.of(number).version(weights))
}

// A correction is found from its names, so its weight stands for nothing by itself.
fn Part.version(self, weights: Map<(Slip, Index), Weight>) -> Version? {
  match self {
    :landing(record) => :landing(record)
    :names(slip, index, fisher, species) => {
      landed = Catch { fisher, species, weight: try weights.get((slip, index)) }
      :correction(Record { phone: slip.phone, serial: slip.serial, landed }, index)
    }
    :weight(_, _, _) => none
    :withdrawal(slip) => :withdrawal(slip)
  }
}

// The newest version of each slip. Only slips that have changed need an entry in the map.
pub fn newest_in(numbers: [Number]) -> List<Version> {
  var versions = all_in(numbers), newest = Map<Slip, Rank>()
  for version in versions {
    if version.rank() > (newest.get(version.slip()) else 0) {
      newest[version.slip()] = version.rank()
    }
  }

  versions.retain(version => version.rank() == (newest.get(version.slip()) else 0))
  versions
}
