fn numbered(n: Int) -> Sms { Sms { from: 2, to: 1, body: n.zero_pad(4) } }

test "texts are lost, repeated and reordered, and each arrives as often as its fate says" {
  var network = Network(Conditions { loss: 20, repeats: 10, max_delay: 10m }, random.new(1))
  var expected = List<Text>(), fates = List<Fate>()
  for n in 0..1000 {
    fate = network.send(numbered(n), 0s)
    fates.push(fate)
    if fate != :lost { expected.push(numbered(n).body) }
    if fate == :repeated { expected.push(numbered(n).body) }
  }

  expect 160 <= fates.count(fate => fate == :lost) <= 240
  expect 55 <= fates.count(fate => fate == :repeated) <= 105

  arrived = network.arrivals(10m, _ => true).map(sms => sms.body)
  expect not arrived.is_sorted() and arrived.sorted() == expected and network.is_empty()
}

test "delays are spread evenly up to the longest" {
  var network = Network(Conditions { loss: 0, repeats: 0, max_delay: 40m }, random.new(1))
  for n in 0..1000 { _ = network.send(numbered(n), 1h) }
  for quarter in 1..=4 {
    expect 200 <= network.arrivals(1h + 10m * quarter, _ => true).size <= 300
  }

  expect network.is_empty()
}

test "a text waits three hours for a phone that's off" {
  var network = Network(Conditions { loss: 0, repeats: 0, max_delay: 0s }, random.new(1))
  expect network.send(numbered(1), 0s) == :carried and network.send(numbered(2), 1h) == :carried
  expect network.arrivals(179m, _ => false).is_empty() and network.expired(179m).is_empty()
  expect network.expired(3h) == [numbered(1)]
  expect network.arrivals(3h, _ => true) == [numbered(2)]
}
