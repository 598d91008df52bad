// The versions that a slip goes through, and the numbers that stand for them.
//
// A change says all there is to know about its slip, since a phone may get it without the landing.
// A correction doesn't fit below the prime, so it takes two numbers, and needs both:
//
//       03 00017 0042 05 12500    The landing, as record.stet lays it out.
//     1 03 00017 0042 05 00000    A correction's fisher and species, and its index.
//     20 03 00017 00000 01250     The same correction's index, and its weight.
//     21 0000000000 03 00017      The withdrawal.
import ./record { Catch, Fisher, Kg, Number, Record, Slip, Species, Weight, weight_base }

pub const max_corrections = 100_000

const names_start = 1_000_000_000_000_000_000
const weights_start = 2_000_000_000_000_000_000
const withdrawals_start = 2_100_000_000_000_000_000

// How many corrections of the slip came before this one.
pub type Index = Int where 0 <= it < max_corrections

pub type Version = landing(Record) | correction(Record, Index) | withdrawal(Slip)

pub type Kind = landing | correction | withdrawal

// Of two versions of a slip, the one with the higher rank is the newer.
pub type Rank = Int where 0 <= it <= max_corrections + 1

// What one number says.
pub type Part =
  | landing(Record)
  | names(Slip, Index, Fisher, Species)
  | weight(Slip, Index, Weight)
  | withdrawal(Slip)

pub fn Version.kind(self) -> Kind {
  match self {
    :landing(_) => :landing
    :correction(_, _) => :correction
    :withdrawal(_) => :withdrawal
  }
}

pub fn Version.slip(self) -> Slip {
  match self {
    :landing(record) | :correction(record, _) => record.slip
    :withdrawal(slip) => slip
  }
}

pub fn Version.rank(self) -> Rank {
  match self {
    :landing(_) => 0
    :correction(_, index) => index + 1
    :withdrawal(_) => max_corrections + 1
  }
}

// The catch that the slip stands for, in this version.
pub fn Version.landed(self) -> Catch? {
  match self {
    :landing(record) | :correction(record, _) => record.landed
    :withdrawal(_) => none
  }
}

fn Part.number(self) -> Number {
  match self {
    :landing(record) => record.number()
    :names(slip, index, fisher, species) =>
      names_start + record.names_digits(slip, fisher, species) * max_corrections + index
    :weight(slip, index, weight) =>
      weights_start + (slip.digits() * max_corrections + index) * weight_base + weight.units
    :withdrawal(slip) => withdrawals_start + slip.digits()
  }
}

pub fn Part.of(number: Number) -> Part {
  if number < names_start { return :landing(Record.of(number)) }
  if number < weights_start {
    digits = number - names_start
    (slip, fisher, species) = record.names_in(digits / max_corrections)
    return :names(slip, digits % max_corrections, fisher, species)
  }

  if number < withdrawals_start {
    digits = number - weights_start
    slip = Slip.of(digits / (max_corrections * weight_base))
    return :weight(slip, digits / weight_base % max_corrections, Kg.units(digits % weight_base))
  }

  :withdrawal(Slip.of(number - withdrawals_start))
}

// So no two parts have the same number, and no two numbers say the same thing.
pub proof fn part_reads_back(part: Part) { claim Part.of(part.number()) == part }
pub proof fn number_reads_back(number: Number) { claim Part.of(number).number() == number }

pub fn Part.slip(self) -> Slip {
  match self {
    :landing(record) => record.slip
    :names(slip, _, _, _) | :weight(slip, _, _) | :withdrawal(slip) => slip
  }
}

pub fn Part.rank(self) -> Rank {
  match self {
    :landing(_) => 0
    :names(_, index, _, _) | :weight(_, index, _) => index + 1
    :withdrawal(_) => max_corrections + 1
  }
}

pub fn Version.numbers(self) -> List<Number> {
  match self {
    :landing(record) => [Part.landing(record).number()]
    :correction(record, index) => [
      Part.names(record.slip, index, record.landed.fisher, record.landed.species).number(),
      Part.weight(record.slip, index, record.landed.weight).number(),
    ]
    :withdrawal(slip) => [Part.withdrawal(slip).number()]
  }
}

// Whether a phone with these numbers has got the version.
pub spec fn is_held(version: Version, numbers: [Number]) -> Bool {
  match version {
    :landing(record) => numbers.has(Part.landing(record).number())
    :correction(record, index) => {
      Catch { fisher, species, weight } = record.landed
      numbers.has(Part.names(record.slip, index, fisher, species).number())
        and numbers.has(Part.weight(record.slip, index, weight).number())
    }
    :withdrawal(slip) => numbers.has(Part.withdrawal(slip).number())
  }
}

// A correction's numbers can't complete any other version, unless half of one had its place.
pub proof fn correction_is_newest(record: Record, index: Index, before: [Number], after: [Number]) {
  spec made = Version.correction(record, index)

  require every number in before {
    if Part.of(number).slip() == made.slip() { Part.of(number).rank() < made.rank() }
  }

  require every number: Number {
    after.has(number) == (before.has(number) or made.numbers().has(number))
  }

  claim is_newest(made, after) and not is_held(made, before)
  claim every other: Version {
    if other != made { is_held(other, after) == is_held(other, before) }
  }

  prove every part: Part { Part.of(part.number()) == part } by { part_reads_back(part) }
}

// Whether it has got this version, and no newer one of the same slip.
pub spec fn is_newest(version: Version, numbers: [Number]) -> Bool {
  is_held(version, numbers) and every other: Version {
    if is_held(other, numbers) and other.slip() == version.slip() { other.rank() <= version.rank() }
  }
}

// Whether two versions compete for the same place in a slip's history. No phone makes two that do.
pub spec fn are_level(one: Version, other: Version) -> Bool {
  one.slip() == other.slip() and one.rank() == other.rank()
}

pub spec fn has_no_rivals(numbers: [Number]) -> Bool {
  every one: Version {
    every other: Version {
      if is_held(one, numbers) and is_held(other, numbers) and are_level(one, other) {
        one == other
      }
    }
  }
}

// The versions that these numbers stand for, whatever their order.
pub fn all_in(numbers: [Number]) -> List<Version> {
  claim every version in result { is_held(version, numbers) }
  claim every version: Version {
    if is_held(version, numbers) {
      any found in result {
        found == version or version is :correction(_, _) and are_level(found, version)
      }
    }
  }

  claim if numbers.all_distinct(number => number) { result.all_distinct(version => version) }

  weights = weights_in(numbers)
  proof found_once(numbers, weights)
  numbers.filter_map(number => Part.of(number).version(weights))
}

// Each version is found from just one of its numbers.
proof fn found_once(numbers: [Number], weights: Map<(Slip, Index), Weight>) {
  spec found = numbers.filter_map(number => Part.of(number).version(weights))
  claim if numbers.all_distinct(number => number) { found.all_distinct(version => version) }

  last = numbers.last() else return
  rest = numbers[..numbers.size - 1]
  found_once(rest, weights)
  prove every number in rest {
    if Part.of(number).version(weights) is some(version)
        and Part.of(last).version(weights) == version {
      number == last
    }
  } by {
    number_reads_back(last)  // Two numbers that say the same thing are the same number.
  }
}

fn weights_in(numbers: [Number]) -> Map<(Slip, Index), Weight> {
  claim every key, weight in result { numbers.has(Part.weight(key.0, key.1, weight).number()) }
  claim every number in numbers {
    if Part.of(number) is :weight(slip, index, _) { result.has((slip, index)) }
  }

  var weights = Map<(Slip, Index), Weight>()
  for number in numbers {
    if Part.of(number) is :weight(slip, index, weight) { weights[(slip, index)] = weight }
  }

  weights
}

// A correction is found from its names, so its weight stands for nothing by itself.
fn Part.version(self, weights: Map<(Slip, Index), Weight>) -> Version? {
  match self {
    :landing(record) => :landing(record)
    :names(slip, index, fisher, species) => {
      landed = Catch { fisher, species, weight: try weights.get((slip, index)) }
      :correction(Record { slip, landed }, index)
    }
    :weight(_, _, _) => none
    :withdrawal(slip) => :withdrawal(slip)
  }
}

// The newest version of each slip.
pub fn newest_in(numbers: [Number]) -> List<Version> {
  claim every version in result { is_newest(version, numbers) }
  claim every version: Version {
    if is_newest(version, numbers) {
      any found in result {
        found == version or version is :correction(_, _) and are_level(found, version)
      }
    }
  }

  claim if numbers.all_distinct(number => number) { result.all_distinct(version => version) }

  var versions = all_in(numbers)
  highest = highest_ranks(versions)
  versions.retain(version => version.rank() == (highest.get(version.slip()) else 0))
  versions
}

// Slips that have never changed are left out, which is most of them.
fn highest_ranks(versions: [Version]) -> Map<Slip, Rank> {
  claim every version in versions { version.rank() <= (result.get(version.slip()) else 0) }
  claim every slip, rank in result {
    any version in versions { version.slip() == slip and version.rank() == rank }
  }

  var highest = Map<Slip, Rank>()
  for version in versions {
    if version.rank() > (highest.get(version.slip()) else 0) {
      highest[version.slip()] = version.rank()
    }
  }

  highest
}
