const shortest = Format { limit: 28 }

test values_per_text {
  Format { limit: 28 }              => 1
  Format { limit: 70 }              => 4
  Format { limit: 160 }             => 13
  Format { limit: Int.max_value() } => 92
}

// These were worked out with another language's base64 and CRC-32.
test "each kind of message is spelled as other phones expect" {
  expect encode(:values(Batch { snapshot: 9, first: 2, values: [5, field.prime - 1] }), shortest)
    == ["VgAAAAkAAAACAAAAAAAAAAX9xWzd", "VgAAAAkAAAADH/////////4qZZmT"]
  expect encode(:more(Request { snapshot: 9, first: 2, count: 13 }), shortest)
    == ["TQAAAAkAAAACAAAADV0HLtE"]
  expect encode(:holds(9), shortest) == ["SAAAAAnXfVwx"]
}

test "a request and a confirmation each read back from one text" (request: Request, limit: Limit) {
  message = each(Message.more(request), Message.holds(request.snapshot))
  expect encode(message, Format { limit }).map(text => decode(text)) == [some(message)]
}

test "a batch reads back from its texts, each value at its own point" (batch: Batch, extra: u8) {
  limit = 28 + Int(extra)
  var values = List<Element>()
  for text in encode(:values(batch), Format { limit }) {
    expect text.char_count() <= limit
    some(:values(part)) = decode(text) else panic("a batch's text didn't read as a batch")
    expect part.snapshot == batch.snapshot and part.first == batch.first +% u32(values.size)
    values.extend(part.values)
  }

  expect values == batch.values
}

test "a text that's changed or cut short is refused" {
  text =
    encode(:values(Batch { snapshot: 9, first: 2, values: [5, 6, 7] }), Format { limit: 160 })[0]
  for at in 0..text.size {
    other = if text[at] == 'A' { "B" } else { "A" }
    expect decode("{text[..at]}{other}{text[at + 1..]}") is none
    expect decode(text[..at]) is none
  }
}

test "a text that isn't ours is refused" {
  expect decode("Recharge Tk 50 today!") is none
  expect decode(seal([])) is none
  expect decode(seal(header('X', 1))) is none
  expect decode(seal(header('M', 1))) is none
  expect decode(seal(header('H', 1) + [0])) is none

  var too_large = header('V', 1)
  too_large.put_be32(0)
  too_large.put_be64(field.prime)
  expect decode(seal(too_large)) is none
}
