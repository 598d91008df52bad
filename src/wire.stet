// What phones say to each other, and how that's written in texts.
//
// A text is a letter for its kind, the message's fields and a CRC-32, all in base64. Every
// character of base64 is in the basic SMS alphabet, where it counts as one.
import codec
import crc
import cursor
import ./field { Element }
import ./sketch { Point }

// The shortest limit leaves room for one evaluation.
pub type Limit = Int where it >= 28, "must be at least 28 characters"

// The size that the sender's ledger had, which says exactly what it held.
pub type Snapshot = Int where 0 <= it <= 0xffff_ffff

// Both of these are about consecutive points, which go round to 0 after the last one.
pub data Batch { snapshot: Snapshot, first: Point, values: List<Element> }
pub data Request { snapshot: Snapshot, first: Point, count: u32 }

pub type Message =
  | values(Batch)    // Here are evaluations of my snapshot.
  | more(Request)    // I need more evaluations of your snapshot.
  | holds(Snapshot)  // I have every catch in your snapshot.

const base64 = codec.Base64Options { url: false, padded: false }
const checksum_bytes = 4
const batch_overhead_bytes = 9 + checksum_bytes

// Spare room in a text is free, but the arithmetic to fill it isn't.
const longest_useful_text = 1000

pub fn values_per_text(limit: Limit) -> Size {
  (min(limit, longest_useful_text) * 3 / 4 - batch_overhead_bytes) / 8
}

// A long batch is split into texts that each make sense alone, since any of them may be lost.
pub fn encode(message: Message, limit: Limit) -> List<Text> {
  claim every text in result { text.size <= limit }

  match message {
    :values(batch) => encode_batch(batch, limit)
    :more(request) => {
      var bytes = header('M', request.snapshot)
      bytes.put_be32(request.first)
      bytes.put_be32(request.count)
      [seal(bytes)]
    }
    :holds(snapshot) => [seal(header('H', snapshot))]
  }
}

fn encode_batch(batch: Batch, limit: Limit) -> List<Text> {
  claim every text in result { text.size <= limit }

  var texts = List<Text>(), first = batch.first
  for values in batch.values.chunks(values_per_text(limit)) {
    var bytes = header('V', batch.snapshot)
    bytes.put_be32(first)
    for at, value in values {
      invariant bytes.size == 9 + 8 * at

      bytes.put_be64(u64(value))
    }

    texts.push(seal(bytes))
    first = first +% u32(values.size)
  }

  texts
}

fn header(kind: u8, snapshot: Snapshot) -> List<u8> {
  var bytes: List<u8> = [kind]
  bytes.put_be32(u32(snapshot))
  bytes
}

fn seal(take bytes: List<u8>) -> Text {
  bytes.put_be32(crc.crc32(0, bytes))
  codec.base64_with(bytes, base64)
}

// Returns none for a damaged text, or one that isn't ours.
pub fn decode(text: Str) -> Message? {
  bytes = try codec.from_base64_exact(text, base64)
  end = try Size.of(bytes.size - checksum_bytes)
  if bytes.be32(end) != crc.crc32(0, bytes[..end]) { return none }

  var fields = cursor.new(bytes[..end])
  message = read_message(edit fields) catch cursor.Error(_) { return none }
  if fields.is_at_end() { message } else { none }
}

fn read_message(edit fields: cursor.Cursor) -> Message? {
  kind = fields.u8()
  snapshot = Int(fields.be32())
  match kind {
    'V' => {
      var batch = Batch { snapshot, first: fields.be32(), values: [] }
      while not fields.is_at_end() { batch.values.push(try Element.of(fields.be64())) }
      :values(batch)
    }
    'M' => :more(Request { snapshot, first: fields.be32(), count: fields.be32() })
    'H' => :holds(snapshot)
    else => none
  }
}
