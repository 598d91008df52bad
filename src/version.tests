fn weighing(weight: Weight) -> Record {
  Record { slip: Slip { phone: 3, serial: 17 }, landed: Catch { fisher: 42, species: 5, weight } }
}

test "the digits are laid out as the diagram shows" {
  expect Version.landing(weighing(125)).numbers() == [3_00017_0042_05_12500]
  expect Version.correction(weighing(12.50), 0).numbers()
    == [1_03_00017_0042_05_00000, 20_03_00017_00000_01250]
  expect Version.withdrawal(Slip { phone: 3, serial: 17 }).numbers() == [21_0000000000_03_00017]
}

test "a version reads back from its numbers, in either order" (version: Version) {
  expect all_in(version.numbers()) == [version]
  expect all_in(version.numbers().reversed()) == [version]
}

test "half of a correction means nothing, even beside half of another" {
  first = Version.correction(weighing(1), 0).numbers()
  second = Version.correction(weighing(2), 1).numbers()
  expect all_in([first[0], second[1]]).is_empty() and all_in([first[1], second[0]]).is_empty()
  expect all_in([first[0], second[1], second[0], first[1]])
    == [:correction(weighing(1), 0), :correction(weighing(2), 1)]
}

test "the newest version stands, whichever others came and in whatever order" (arrivals: List<u8>) {
  history: List<Version> = [
    :landing(weighing(125)),
    :correction(weighing(21.50), 0),
    :correction(weighing(12.50), 1),
    :correction(weighing(125), max_corrections - 1),
    :withdrawal(weighing(125).slip),
  ]

  other_slip = Version.landing(Record { ..weighing(125), slip: Slip { phone: 4, serial: 17 } })
  var numbers = other_slip.numbers(), latest = 0
  for arrival in arrivals {
    at = Int(arrival) % history.size
    for number in history[at].numbers() { numbers.push_unique(number) }
    latest = max(latest, at)
    expect newest_in(numbers) == [other_slip, history[latest]]
  }
}
