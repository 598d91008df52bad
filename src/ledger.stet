// The catches and changes that one phone holds, in the order that it learned of them.
//
// The list only grows, so a size is enough to name a snapshot: snapshot 40 is always the first 40
// numbers. A phone can answer for any earlier snapshot without having kept a copy of it.
import ./record { Fisher, Number, Record, Slip, Species }
import ./tally { Tally }
import ./version { Part, Rank, Version }

pub type Ledger {
  pub readonly numbers: List<Number> = [],
  held: Set<Number> = Set(),
  ranks: Map<Slip, Rank> = Map(),  // Just for the slips that have changed.
}
  // No number is listed twice.
  claim every number: Number {
    @numbers.count(each => each == number) == Int(@held.has(number))
  }
  // A slip's rank is the highest that any number gives it.
  claim every number in @numbers {
    Part.of(number).rank() <= (@ranks.get(Part.of(number).slip()) else 0)
  }
  claim every slip, rank in @ranks {
    any number in @numbers {
      Part.of(number).slip() == slip and Part.of(number).rank() == rank
    }
  }

pub fn Ledger.new() -> Ledger { Ledger {} }

pub fn Ledger.size(self) -> Size { @numbers.size }

pub fn Ledger.has(self, number: Number) -> Bool {
  claim result == @numbers.has(number)

  @held.has(number)
}

// The highest rank that any number gives the slip, which is 0 if it has never been changed.
pub fn Ledger.rank(self, slip: Slip) -> Rank { @ranks.get(slip) else 0 }

// Returns whether the number was new.
pub fn Ledger.add(edit self, number: Number) -> ignorable Bool {
  claim result == not (old @numbers).has(number)
  claim @numbers == if result { old @numbers + [number] } else { old @numbers }

  if not @held.add(number) { return false }
  @numbers.push(number)
  part = Part.of(number)
  if part.rank() > (@ranks.get(part.slip()) else 0) { @ranks[part.slip()] = part.rank() }
  true
}

pub fn Ledger.add_all(edit self, numbers: [Number]) {
  claim @numbers.starts_with(old @numbers)
  claim every number: Number {
    @numbers.has(number) == ((old @numbers).has(number) or numbers.has(number))
  }

  for number in numbers { @add(number) }
}

// This reads the whole list, so that the order in which versions arrived can't matter.
fn Ledger.newest(self) -> List<Version> {
  // A slip never counts in an older version than the phone has got, or after its withdrawal.
  claim every each in result { version.is_newest(each, @numbers) }
  claim every each in result {
    if version.is_held(:withdrawal(each.slip()), @numbers) { each.landed() is none }
  }

  // Each slip is there exactly once, so long as nobody has forged a rival to one of its versions.
  claim if version.has_no_rivals(@numbers) {
    result.all_distinct(each => each.slip()) and every each: Version {
      if version.is_newest(each, @numbers) { result.has(each) }
    }
  }

  version.newest_in(@numbers)
}

pub fn Ledger.tally(self) -> Tally {
  claim every fisher: Fisher {
    result.total(fisher).units == tally.weight_of(fisher, @newest())
  }

  claim every key: (Fisher, Species) { tally.is_haul_of(result.hauls.get(key), key, @newest()) }

  Tally(@newest())
}

test "a repeated catch counts once, and an alike one counts again" {
  landed = record.Catch { fisher: 7, species: 0, weight: 2.25 }
  var ledger = Ledger()
  for serial in [1, 1, 2, 1, 2] {
    ledger.add(Record { slip: Slip { phone: 3, serial }, landed }.number())
  }

  expect ledger.size() == 2
  expect ledger.tally().total(7) == 4.50
  expect ledger.tally().total(8) == 0
}

test "a correction moves a catch to another fisher, and a withdrawal takes it out" {
  first = Record {
    slip: Slip { phone: 3, serial: 1 },
    landed: record.Catch { fisher: 7, species: 0, weight: 125 },
  }

  second = Record { ..first, landed: record.Catch { fisher: 8, species: 0, weight: 12.50 } }
  var ledger = Ledger()
  ledger.add_all(Version.landing(first).numbers() + Version.correction(second, 0).numbers())
  expect ledger.tally().total(7) == 0 and ledger.tally().total(8) == 12.50

  ledger.add_all(Version.withdrawal(first.slip).numbers())
  expect ledger.tally().total(7) == 0 and ledger.tally().total(8) == 0
}
