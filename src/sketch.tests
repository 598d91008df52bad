import random

type Holder = both | only_us | only_them
type Holders = List<Holder> where it.size <= 24

fn evaluated(numbers: [Number], count: Int, first: Point = 0) -> Evaluations {
  Map.of_pairs(List.filled_by(count, i => (first + u32(i), evaluate(numbers, first + u32(i)))))
}

fn numbers_from(low: Number, count: Size) -> List<Number> { List.filled_by(count, i => low + i) }

test "their list is found from any points, and too few never give a wrong one" (
  holders: Holders,
  seed: Int,
) {
  var rng = random.new(seed), ours = List<Number>(), theirs = List<Number>()
  for holder in holders {
    number = rng.below(2_100_000_000_010_000_000)
    if holder != :only_them { ours.push(number) }
    if holder != :only_us { theirs.push(number) }
  }

  needed = min(holders.count(holder => holder != :both), theirs.size) + 3
  var evaluations = Map<Point, Element>()
  while evaluations.size <= needed + 1 {
    expected = if evaluations.size >= needed { some(theirs.sorted()) } else { none }
    expect solve(ours, theirs.size, evaluations)?.sorted() == expected
    point = u32.wrap(rng.next())
    evaluations[point] = evaluate(theirs, point)
  }
}

test "the smallest and largest numbers are found at the farthest points" {
  theirs: List<Number> = [0, 5, 2_100_000_000_009_999_999]
  expect solve([5, 6], 3, evaluated(theirs, 6, first: 0xffff_fffa))?.sorted() == theirs
}

test "one wrong evaluation spoils the solution, even if it's a spare" {
  ours = numbers_from(100, 50)
  theirs = numbers_from(102, 50)
  var evaluations = evaluated(theirs, 7)
  expect solve(ours, 50, evaluations)?.sorted() == theirs

  evaluations[u32(each(0..7))] = each(0, 1)
  expect solve(ours, 50, evaluations) is none
}

test "the spares refuse a wrong list that fits all the other evaluations" {
  ours = numbers_from(100, 50)
  var evaluations = evaluated(ours + [7], 2)
  for point, value in evaluated(ours + [8], 2, first: 2) { evaluations[point] = value }

  expect propose(ours, 51, [(0, evaluations[0]), (1, evaluations[1])]) == ours + [7]
  expect solve(ours, 51, evaluations) is none
}

test "evaluations that are all zero are refused" {
  expect solve([1, 2], each(0..5), Map.of_pairs([(0, 0), (1, 0), (2, 0), (3, 0), (4, 0)])) is none
}
