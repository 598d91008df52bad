const shortest = Format { limit: 28 }
const tags: List<Tag?> = [none, "7", "MeghnaFishers027"]

test values_per_text {
  Format { limit: 28 }                        => 1
  Format { limit: 70 }                        => 4
  Format { limit: 160 }                       => 13
  Format { limit: Int.max_value() }           => 92
  Format { limit: 34, tag: "PADMA" }          => 1
  Format { limit: 160, tag: "BFC" }           => 13
  Format { limit: 160, tag: "BFC1" }          => 12
  Format { limit: Int.max_value(), tag: "7" } => 91
}

// These were worked out with another language's base64 and CRC-32.
test "each kind of message is spelled as other phones expect" {
  expect encode(:values(Batch { snapshot: 9, first: 2, values: [5, field.prime - 1] }), shortest)
    == ["VgAAAAkAAAACAAAAAAAAAAX9xWzd", "VgAAAAkAAAADH/////////4qZZmT"]
  expect encode(:more(Request { snapshot: 9, first: 2, count: 13 }), shortest)
    == ["TQAAAAkAAAACAAAADV0HLtE"]
  expect encode(:holds(9), shortest) == ["SAAAAAnXfVwx"]
}

test "each kind of message begins with the tag, just as it was typed" {
  format = Format { limit: 35, tag: "Padma2" }
  expect encode(:values(Batch { snapshot: 9, first: 2, values: [5, field.prime - 1] }), format)
    == ["Padma2 VgAAAAkAAAACAAAAAAAAAAX9xWzd", "Padma2 VgAAAAkAAAADH/////////4qZZmT"]
  expect encode(:more(Request { snapshot: 9, first: 2, count: 13 }), format)
    == ["Padma2 TQAAAAkAAAACAAAADV0HLtE"]
  expect encode(:holds(9), format) == ["Padma2 SAAAAAnXfVwx"]
}

test "a tagged text is as full as the limit allows, and never over it or 1,000 characters" {
  tag = "MeghnaFishers027".first_bytes(each(1..=16))
  batch = Batch { snapshot: 9, first: 0, values: List.filled(100, 5) }
  for limit in tag.size + 29..=1030 {
    size = encode(:values(batch), Format { limit, tag })[0].size

    // One more evaluation would take 10 or 11 characters.
    expect size <= min(limit, 1000) < size + 11
  }
}

test "a request and a confirmation each read back from one text" (request: Request, limit: Limit) {
  tag = each(tags)
  format = Format { limit: max(limit, shortest_limit(tag)), tag }
  message = each(Message.more(request), Message.holds(request.snapshot))
  expect encode(message, format).map(text => decode(text, tag)) == [some(message)]
}

test "a batch reads back from its texts, each value at its own point" (batch: Batch, extra: u8) {
  tag = each(tags)
  limit = shortest_limit(tag) + Int(extra)
  var values = List<Element>()
  for text in encode(:values(batch), Format { limit, tag }) {
    expect text.char_count() <= limit
    some(:values(part)) = decode(text, tag) else panic("a batch's text didn't read as a batch")
    expect part.snapshot == batch.snapshot and part.first == batch.first +% u32(values.size)
    values.extend(part.values)
  }

  expect values == batch.values
}

test "a text that's changed or cut short is refused" {
  tag = each(tags)
  text = encode(:values(Batch { snapshot: 9, first: 2, values: [5, 6, 7] }), Format {
    limit: 160,
    tag,
  })[0]

  for at in 0..text.size {
    other = if text[at] == 'A' { "B" } else { "A" }
    expect decode("{text[..at]}{other}{text[at + 1..]}", tag) is none
    expect decode(text[..at], tag) is none
  }
}

test "a text that isn't ours is refused" {
  expect decode("Recharge Tk 50 today!", none) is none
  expect decode(seal([], none), none) is none
  expect decode(seal(header('X', 1), none), none) is none
  expect decode(seal(header('M', 1), none), none) is none
  expect decode(seal(header('H', 1) + [0], none), none) is none

  var too_large = header('V', 1)
  too_large.put_be32(0)
  too_large.put_be64(field.prime)
  expect decode(seal(too_large, none), none) is none
}

test "a text is only read with the tag that it was sent with" {
  expect decode("PADMA SAAAAAnXfVwx", "PADMA") == :holds(9)
  expect decode("PADMA SAAAAAnXfVwx", none) is none
  for start in ["", "PADMA", "PADMA  ", "Padma ", "PADMA2 ", "PADMA পদ্মা"] {
    expect decode("{start}SAAAAAnXfVwx", "PADMA") is none
  }
}
