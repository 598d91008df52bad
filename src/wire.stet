// What phones say to each other, and how that's written in texts.
//
// A text is a letter for its kind, the message's fields and a CRC-32, all in base64. Every
// character of base64 is in the basic SMS alphabet, where it counts as one. If the phones have a
// tag, that and a space come first.
import codec
import crc
import cursor
import ./field { Element }
import ./sketch { Point }

// The shortest limit leaves room for one evaluation.
pub type Limit = Int where it >= shortest_useful_text, "must be at least 28 characters"

// The word that marks a text as the cooperative's.
pub type Tag = Text
  where 1 <= it.size <= 16 and it.bytes.all(byte => byte is 'A'..='Z' | 'a'..='z' | '0'..='9'),
    "must be 1 to 16 characters, each from A to Z, a to z or 0 to 9"

// How a phone writes its texts. The limit is on the whole text, tag included.
pub data Format { limit: Limit, tag: Tag? = none } where limit >= shortest_limit(tag)

// The size that the sender's ledger had, which says exactly what it held.
pub type Snapshot = Int where 0 <= it <= 0xffff_ffff

// Both of these are about consecutive points, which go round to 0 after the last one.
pub data Batch { snapshot: Snapshot, first: Point, values: List<Element> }
pub data Request { snapshot: Snapshot, first: Point, count: u32 }

pub type Message =
  | values(Batch)    // Here are evaluations of my snapshot.
  | more(Request)    // I need more evaluations of your snapshot.
  | holds(Snapshot)  // I have every catch in your snapshot.

const base64 = codec.Base64Options { url: false, padded: false }
const checksum_bytes = 4
const batch_overhead_bytes = 9 + checksum_bytes

const shortest_useful_text = 28

// Spare room in a text is free, but the arithmetic to fill it isn't.
const longest_useful_text = 1000

fn prefix(tag: Tag?) -> Text {
  if tag is some(word) { word + " " } else { "" }
}

pub fn shortest_limit(tag: Tag?) -> Limit { prefix(tag).size + shortest_useful_text }

pub fn values_per_text(format: Format) -> Size {
  characters = min(format.limit, longest_useful_text) - prefix(format.tag).size
  (characters * 3 / 4 - batch_overhead_bytes) / 8
}

// The format, as the writers and the readers are proved to follow it.
spec fn bytes_of(message: Message) -> List<u8> {
  match message {
    :values(batch) => batch_bytes(batch.snapshot, batch.first, batch.values)
    :more(request) => ['M']
      + big_endian_bytes(request.snapshot, 4)
      + big_endian_bytes(Int(request.first), 4)
      + big_endian_bytes(Int(request.count), 4)
    :holds(snapshot) => ['H'] + big_endian_bytes(snapshot, 4)
  }
}

spec fn batch_bytes(snapshot: Snapshot, first: Point, values: [Element]) -> List<u8> {
  ['V'] + big_endian_bytes(snapshot, 4) + big_endian_bytes(Int(first), 4) + values_bytes(values)
}

spec fn values_bytes(values: [Element]) -> List<u8> {
  values.flat_map(value => big_endian_bytes(value, 8))
}

// Whether the text is any tag, and then these bytes and their checksum in base64.
spec fn carries(text: Str, tag: Tag?, bytes: [u8]) -> Bool {
  text.strip_prefix(prefix(tag)) is some(rest)
    and codec.base64_decoded_strict(rest, base64)
      == some(bytes + big_endian_bytes(Int(crc.crc32_of(0, bytes)), 4))
}

// This spells the rule out and doesn't call `prefix`, so that a slip there can't hide.
pub spec fn begins_with_tag(text: Str, tag: Tag?) -> Bool {
  if tag is some(word) { text.starts_with(word) and text.get(word.size) == ' ' } else { true }
}

// Whether `part` is the batch's values from `start` on, as many as fit, each at its own point.
pub spec fn is_part_of(part: Batch, batch: Batch, start: Int, room: Int) -> Bool {
  0 <= start < batch.values.size
    and room > 0
    and part.snapshot == batch.snapshot
    and part.first == batch.first +% u32.wrap(start)
    and part.values == batch.values[start..min(start + room, batch.values.size)]
}

// A long batch is split into texts that each make sense alone, since any of them may be lost.
pub fn encode(message: Message, format: Format) -> List<Text> {
  spec room = values_per_text(format)
  claim every text in result { text.size <= format.limit and text.size <= 1000 }
  claim every text in result { begins_with_tag(text, format.tag) }

  // Every text reads back as it was meant, and none of a batch is left out.
  claim if message is not :values(_) {
    result.size == 1 and decode(result[0], format.tag) == message
  }

  claim if message is :values(batch) {
    result.size * room >= batch.values.size and every at, text in result {
      decode(text, format.tag) is some(:values(part)) and is_part_of(part, batch, at * room, room)
    }
  }

  match message {
    :values(batch) => encode_batch(batch, format)
    :more(request) => {
      var bytes = header('M', request.snapshot)
      bytes.put_be32(request.first)
      bytes.put_be32(request.count)
      [seal(bytes, format.tag)]
    }
    :holds(snapshot) => [seal(header('H', snapshot), format.tag)]
  }
}

fn encode_batch(batch: Batch, format: Format) -> List<Text> {
  spec room = values_per_text(format)
  claim every text in result { text.size <= format.limit and text.size <= 1000 }
  claim every text in result { begins_with_tag(text, format.tag) }
  claim result.size * room >= batch.values.size
  claim every at, text in result {
    decode(text, format.tag) is some(:values(part)) and is_part_of(part, batch, at * room, room)
  }

  split(batch, values_per_text(format)).map(part => encode_part(part, format.tag))
}

fn split(batch: Batch, room: Size) -> List<Batch> {
  require room > 0

  claim result.size * room >= batch.values.size
  claim every at, part in result { is_part_of(part, batch, at * room, room) }

  List.filled_by(batch.values.size.ceil_div(room), at => {
    start = at * room
    values = batch.values[start..].first_items(room)
    Batch { snapshot: batch.snapshot, first: batch.first +% u32.wrap(start), values }
  })
}

fn encode_part(part: Batch, tag: Tag?) -> Text {
  claim (result.size - prefix(tag).size) * 3
    <= (batch_overhead_bytes + 8 * part.values.size) * 4 + 2
  claim carries(result, tag, bytes_of(:values(part)))

  var bytes = header('V', part.snapshot)
  bytes.put_be32(part.first)
  for at, value in part.values {
    invariant bytes.size == 9 + 8 * at
    invariant bytes == batch_bytes(part.snapshot, part.first, part.values[..at])

    bytes.put_be64(u64(value))
  }

  seal(bytes, tag)
}

fn header(kind: u8, snapshot: Snapshot) -> List<u8> {
  var bytes: List<u8> = [kind]
  bytes.put_be32(u32(snapshot))
  bytes
}

fn seal(take bytes: List<u8>, tag: Tag?) -> Text {
  claim carries(result, tag, old bytes)
  claim (result.size - prefix(tag).size) * 3 <= (old bytes.size + checksum_bytes) * 4 + 2

  bytes.put_be32(crc.crc32(0, bytes))
  prefix(tag) + codec.base64_with(bytes, base64)
}

// Returns none for a damaged text, or one that isn't ours.
pub fn decode(text: Str, tag: Tag?) -> Message? {
  claim never panics
  claim terminates
  claim every message: Message {
    if carries(text, tag, bytes_of(message)) { result == message }
  }

  bytes = try codec.from_base64_exact(try text.strip_prefix(prefix(tag)), base64)
  end = try Size.of(bytes.size - checksum_bytes)
  if bytes.be32(end) != crc.crc32(0, bytes[..end]) { return none }

  var fields = cursor.new(bytes[..end])
  message = read_message(edit fields) catch cursor.Error(_) { return none }
  if fields.is_at_end() { message } else { none }
}

fn read_message(edit fields: cursor.Cursor) -> Message? {
  claim every message: Message {
    if old fields.rest == bytes_of(message) {
      succeeds and result == message and fields.rest.is_empty()
    }
  }

  kind = fields.u8()
  snapshot = Int(fields.be32())
  match kind {
    'V' => :values(Batch { snapshot, first: fields.be32(), values: try read_values(edit fields) })
    'M' => :more(Request { snapshot, first: fields.be32(), count: fields.be32() })
    'H' => :holds(snapshot)
    else => none
  }
}

fn read_values(edit fields: cursor.Cursor) -> List<Element>? {
  claim every sent: List<Element> {
    if old fields.rest == values_bytes(sent) {
      succeeds and result == sent and fields.rest.is_empty()
    }
  }

  var values = List<Element>()
  while not fields.is_at_end() {
    invariant every sent: List<Element> {
      if old fields.rest == values_bytes(sent) {
        sent.starts_with(values) and fields.rest == values_bytes(sent[values.size..])
      }
    }

    values.push(try Element.of(fields.be64()))
  }

  values
}
