// Works out another phone's list from a few evaluations of its polynomial.
//
// A list's polynomial has the list's record numbers as its roots. If we divide theirs by ours, the
// shared roots cancel. What's left is a small fraction, with the numbers that we lack above the
// line and those that they lack below it, and a few evaluations are enough to find it.
import ./field { Element }
import ./polynomial { Sample }
import ./record { Number }

// This many evaluations are kept out of the solving, to check its answer.
pub const spare_count = 2

// Says where a polynomial is evaluated. Any points will do, in any order.
pub type Point = u32
pub type Evaluations = Map<Point, Element>

// Points count down from the prime, far above every record number, so that none is ever a root.
fn x_of(point: Point) -> Element { field.prime - 1 - Int(point) }

// A spare would check nothing if it fell on another point's x, or on a root.
pub proof fn points_are_apart(point: Point, other: Point, number: Number) {
  claim if point != other { x_of(point) != x_of(other) }
  claim x_of(point) != number
}

// The value of a list's polynomial at a point.
pub spec fn value_at(numbers: [Number], point: Point) -> Int {
  last = numbers.last() else return 1
  value_at(numbers[..numbers.size - 1], point) * (x_of(point) - last) % field.prime
}

pub fn evaluate(numbers: [Number], point: Point) -> Element {
  claim result == value_at(numbers, point)

  var value: Element = 1
  for number in numbers { value = field.multiply(value, x_of(point) - number) }

  value
}

// How many evaluations it takes to find this many differences, and to check them. A list's own size
// always counts as enough differences, since it can be compared with an empty list.
pub fn evaluations_for(differences: Size) -> Int { differences + 1 + spare_count }

// Returns their whole list, or none if these evaluations aren't enough to be sure of it.
pub fn solve(ours: [Number], their_size: Size, evaluations: Evaluations) -> List<Number>? {
  claim if result is some(theirs) {
    theirs.size == their_size
      and theirs.all_distinct(number => number)
      and evaluations.size > 2
      and every point, value in evaluations { value_at(theirs, point) == value }
  }

  // The answer is the only one that was tried, and it was found without seeing the last two
  // evaluations. These claims say 2, and not `spare_count`, so that lowering that breaks them.
  claim propose.calls.size <= 1
  claim if result is some(theirs) { last propose returned some(proposed) and proposed == theirs }
  claim before propose(known, size, seen) {
    (known.is_empty() or known == ours)
      and size == their_size
      and seen.size + 2 <= evaluations.size
      and every at, pair in seen {
        pair == (evaluations.entry_list()[at].key, evaluations.entry_list()[at].value)
      }
  }

  if evaluations.size <= spare_count { return none }
  without_spares =
    evaluations.map((point, value) => (point, value))[..evaluations.size - spare_count]
  known = if evaluations.size >= evaluations_for(their_size) { ours[..0] } else { ours }
  theirs = try propose(known, their_size, without_spares)
  if matches(theirs, their_size, evaluations) { theirs } else { none }
}

fn matches(numbers: [Number], size: Size, evaluations: Evaluations) -> Bool {
  numbers.size == size
    and Set.of(numbers).size == size
    and evaluations.all((point, value) => evaluate(numbers, point) == value)
}

// The answer may be wrong if the lists differ by more than these evaluations can tell.
fn propose(ours: [Number], their_size: Size, evaluations: [(Point, Element)]) -> List<Number>? {
  max_differences = evaluations.size - 1
  size_gap = their_size - ours.size
  if size_gap.abs() > max_differences { return none }

  samples = evaluations.map(((point, value)) => {
    Sample { x: x_of(point), y: field.divide(value, evaluate(ours, point)) }
  })

  fraction = polynomial.fit_fraction(samples, (max_differences + size_gap) / 2)
  we_lack = fraction.numerator
  they_lack = fraction.denominator

  // These turn away most wrong fractions before the slow search for roots.
  if we_lack.degree() < 0 or we_lack.degree() - they_lack.degree() != size_gap { return none }
  if we_lack.leading() != they_lack.leading() { return none }

  var theirs = ours.filter(number => they_lack.at(number) != 0)
  for root in try we_lack.roots() { theirs.push(try Number.of(root)) }
  theirs
}
