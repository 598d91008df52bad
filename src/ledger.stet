// The catches that one phone holds, in the order that it learned of them.
//
// The list only grows, so a size is enough to name a snapshot: snapshot 40 is always the first 40
// numbers. A phone can answer for any earlier snapshot without having kept a copy of it.
import ./record { Fisher, Kg, Number, Record }

pub type Ledger {
  pub readonly numbers: List<Number> = [],
  held: Set<Number> = Set(),
  totals: Map<Fisher, Int> = Map(),  // In hundredths of a kilogram.
}
  // No catch is listed twice, and a fisher's total is the sum of what's listed.
  claim every number: Number {
    @numbers.count(each => each == number) == Int(@held.has(number))
  }
  claim every fisher: Fisher { (@totals.get(fisher) else 0) == weight_of(fisher, @numbers) }

pub spec fn weight_of(fisher: Fisher, numbers: [Number]) -> Int {
  numbers.sum(number => {
    landed = Record.of(number).landed
    if landed.fisher == fisher { landed.weight.units } else { 0 }
  })
}

pub fn Ledger.new() -> Ledger { Ledger {} }

pub fn Ledger.size(self) -> Size { @numbers.size }

pub fn Ledger.has(self, number: Number) -> Bool {
  claim result == @numbers.has(number)

  @held.has(number)
}

// Returns whether the catch was new.
pub fn Ledger.add(edit self, number: Number) -> ignorable Bool {
  claim result == not (old @numbers).has(number)
  claim @numbers == if result { old @numbers + [number] } else { old @numbers }

  if not @held.add(number) { return false }
  @numbers.push(number)
  landed = Record.of(number).landed
  @totals.get_or_insert(landed.fisher, 0) += landed.weight.units
  true
}

pub fn Ledger.add_all(edit self, numbers: [Number]) {
  claim @numbers.starts_with(old @numbers)
  claim every number: Number {
    @numbers.has(number) == ((old @numbers).has(number) or numbers.has(number))
  }

  for number in numbers { @add(number) }
}

pub fn Ledger.total(self, fisher: Fisher) -> Kg {
  claim result.units == weight_of(fisher, @numbers)

  Kg.units(@totals.get(fisher) else 0)
}

test "a repeated catch counts once, and an alike one counts again" {
  landed = record.Catch { fisher: 7, species: 0, weight: 2.25 }
  var ledger = Ledger()
  for serial in [1, 1, 2, 1, 2] { ledger.add(Record { phone: 3, serial, landed }.number()) }
  expect ledger.size() == 2
  expect ledger.total(7) == 4.50
  expect ledger.total(8) == 0
}
