import ./field

fn collected(batches: [Batch]) -> Collection {
  var collection = Collection()
  for batch in batches { collection.add(batch) }
  collection
}

fn with_evaluations(snapshot: Snapshot, count: Size) -> Collection {
  collected([Batch { snapshot, first: 0, values: List<field.Element>.filled(count, 1) }])
}

test "only the newest snapshot's evaluations are kept, in whatever order they come" {
  batches = [
    Batch { snapshot: 8, first: 0, values: [80, 81, 82] },
    Batch { snapshot: 9, first: 1, values: [91] },
    Batch { snapshot: 9, first: 5, values: [95, 96] },
  ]

  order = each([0, 1, 2], [0, 2, 1], [1, 0, 2], [2, 1, 0], [2, 0, 1, 2, 0])
  collection = collected(order.map(at => batches[at]))
  expect collection.snapshot == 9
  expect collection.evaluations == Map.of_pairs([(1, 91), (5, 95), (6, 96)])
  expect collection.request(9, per_text: 1)?.first == 7
}

test "a request covers what we're short by, or else half as many again, in whole texts" {
  expect with_evaluations(500, 13).request(400, per_text: 13)?.count == 91
  expect with_evaluations(500, 13).request(500, per_text: 13)?.count == 13
  expect with_evaluations(500, 13).request(900, per_text: 13)?.count == 13
  expect with_evaluations(500, 100).request(500, per_text: 13)?.count == 52
}

test "a short list never costs more than its own size" {
  expect with_evaluations(20, 13).request(0, per_text: 1)?.count == 10
  expect with_evaluations(20, 18).request(5000, per_text: 1)?.count == 5
  expect with_evaluations(20, 23).request(5000, per_text: 1) is none
}
