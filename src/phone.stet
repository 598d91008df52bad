// One node: a ledger, a link to each partner, and the texts that go in and out.
//
// A phone knows nothing of the simulation. Its caller tells it the time, hands it each text that
// arrives, calls `tick` every minute or so, and sends the texts that it returns.
import ./ledger { Ledger }
import ./link { Link }
import ./record { Catch, Number, PhoneId, Record, Serial, Slip }
import ./version { Index, Version }
import ./wire { Format, Message, Tag }

pub data Sms { from: PhoneId, to: PhoneId, body: Text }

pub type Phone {
  pub readonly id: PhoneId,
  pub readonly format: Format,
  pub readonly ledger: Ledger = Ledger(),
  last_serial: Serial = 0,
  changed_at: Duration = 0s,
  links: Map<PhoneId, Link>,
}
  // A catch is never dropped or moved, so a snapshot always means the same catches.
  claim every method { @ledger.numbers.starts_with(old @ledger.numbers) }
  claim every method { @id == old @id and @format == old @format }
  // Only landings use up serial numbers, and not even a dead battery frees one to be used again.
  claim every method except [record] { @last_serial == old @last_serial }
  // What's collected from a partner describes one snapshot of its ledger. `receive` says the same.
  claim every method except [receive] {
    every partner: PhoneId {
      every theirs: List<Number> {
        if (old self).has_one_snapshot(partner, theirs) { @has_one_snapshot(partner, theirs) }
      }
    }
  }

// Whether all the evaluations collected from this partner are of a single snapshot of `theirs`.
spec fn Phone.has_one_snapshot(self, partner: PhoneId, theirs: [Number]) -> Bool {
  if @links.get(partner) is some(link) { link.collection.is_true_of(theirs) } else { true }
}

// Whether the text can be read, and any evaluations in it are true of the snapshot that it names.
spec fn is_text_true_of(body: Str, tag: Tag?, numbers: [Number]) -> Bool {
  wire.decode(body, tag) is some(message) and link.is_true_of(message, numbers)
}

// Whether the phone now counts this version, and has got no other since it held `before`.
spec fn Phone.has_added(self, added: Version, before: [Number]) -> Bool {
  version.is_newest(added, @ledger.numbers)
    and not version.is_held(added, before)
    and every other: Version {
      if other != added {
        version.is_held(other, @ledger.numbers) == version.is_held(other, before)
      }
    }
}

pub fn Phone.new(id: PhoneId, partners: [PhoneId], format: Format) -> Phone {
  claim result.id == id and result.format == format and result.ledger.numbers.is_empty()
  claim result.last_serial == 0
  claim every partner: PhoneId { result.has_one_snapshot(partner, []) }

  links = Map.of(partners, partner => (partner, Link(format, link.pause_for(id, partner))))
  Phone { id, format, links }
}

// The slip that has this serial number here.
pub fn Phone.slip(self, serial: Serial) -> Slip {
  // Other claims call this, so they'd share any mistake in it.
  claim result.phone == @id and result.serial == serial

  Slip { phone: @id, serial }
}

// Records a catch that was landed here. Returns none if the serial numbers have run out.
// `Slips.play`, in book.stet, relies on their counting up from 1 if no other phone had this id.
pub fn Phone.record(edit self, landed: Catch, now: Duration) -> Number? {
  claim if result is none {
    @last_serial == 99_999 and @ledger.numbers == old @ledger.numbers
  }

  // No earlier landing has this number, on this phone or on one with another id.
  claim if result is some(number) {
    @last_serial > old @last_serial
      and number == Record { slip: @slip(@last_serial), landed }.number()
      and @ledger.numbers == old @ledger.numbers + [number]
  }

  // No serial number is passed over that this catch could have had.
  claim every serial: Serial {
    if old @last_serial < serial <= @last_serial {
      @ledger.numbers.has(Record { slip: @slip(serial), landed }.number())
        or @ledger.rank(@slip(serial)) > 0
    }
  }

  // So the catch counts, however like an earlier one it is, and whatever the ledger held.
  claim if result is not none {
    @has_added(:landing(Record { slip: @slip(@last_serial), landed }), old @ledger.numbers)
  }

  // An earlier phone that had this id may have listed the next number, or changed its slip.
  loop {
    @last_serial = try Serial.of(@last_serial + 1)
    slip = @slip(@last_serial)
    number = Record { slip, landed }.number()
    if not @ledger.has(number) and @ledger.rank(slip) == 0 {
      @keep(number, now)
      return number
    }
  }
}

// Replaces the catch on a slip that was landed here. Returns none if the slip has been withdrawn,
// or has had all the corrections that there's room for.
pub fn Phone.correct(edit self, serial: Serial, landed: Catch, now: Duration) -> Version? {
  require 1 <= serial <= @last_serial

  claim if result is some(made) {
    made is :correction(record, _)
      and record == Record { slip: @slip(serial), landed }
      and @has_added(made, old @ledger.numbers)
  } else {
    (old @ledger).rank(@slip(serial)) >= 100_000 and @ledger.numbers == old @ledger.numbers
  }

  // No earlier version of the slip still counts beside it.
  claim every earlier: Version {
    if result is some(made) and earlier != made and earlier.slip() == made.slip() {
      not version.is_newest(earlier, @ledger.numbers)
    }
  }

  corrected = Record { slip: @slip(serial), landed }
  index = try Index.of(@ledger.rank(corrected.slip))
  correction = Version.correction(corrected, index)
  @keep_all(correction.numbers(), now)
  proof version.correction_is_newest(corrected, index, old @ledger.numbers, @ledger.numbers)
  correction
}

// Takes a slip that was landed here out of the totals, for good.
pub fn Phone.withdraw(edit self, serial: Serial, now: Duration) -> Version {
  require 1 <= serial <= @last_serial

  claim result == :withdrawal(@slip(serial))
  claim version.is_newest(result, @ledger.numbers)

  withdrawal = Version.withdrawal(@slip(serial))
  @keep_all(withdrawal.numbers(), now)
  withdrawal
}

// Keeps a version's numbers. They go in together, so that no snapshot has half of a correction.
pub fn Phone.keep_all(edit self, numbers: [Number], now: Duration) {
  claim every other: Number {
    @ledger.numbers.has(other) == (numbers.has(other) or (old @ledger.numbers).has(other))
  }

  for number in numbers { @keep(number, now) }
}

// Keeps a number that arrived without a text.
pub fn Phone.keep(edit self, number: Number, now: Duration) {
  claim every other: Number {
    @ledger.numbers.has(other) == (other == number or (old @ledger.numbers).has(other))
  }

  if @ledger.add(number) { @changed_at = now }
}

// A phone forgets when its offers and answers were due, so those waits start again. All else is in
// storage and survives, including that it owes an answer, and how long its news has waited.
pub fn Phone.lose_power(edit self) {
  for _, edit link in @links { link.lose_memory() }
}

// Whether every partner has confirmed the whole ledger, and none is waiting for an answer.
pub fn Phone.is_idle(self) -> Bool { @links.all((_, link) => link.is_idle(@ledger)) }

// A text is ignored if it's damaged, has the wrong tag or is from a stranger.
pub fn Phone.receive(edit self, from: PhoneId, body: Str, now: Duration) -> List<Sms> {
  claim every sms in result { sms.body.size <= @format.limit }
  claim every sms in result { wire.begins_with_tag(sms.body, @format.tag) }
  claim every sms in result {
    sms.from == @id and is_text_true_of(sms.body, @format.tag, @ledger.numbers)
  }

  claim @ledger.numbers == old @ledger.numbers

  // A partner's text that can be read is never passed over.
  claim if wire.decode(body, @format.tag) is some(sent) and (old @links).has(from) {
    Link.receive(message: sent) called
  }

  // However late or often a partner's text comes, it's never mixed with another snapshot's
  // evaluations, or with another partner's.
  claim every partner: PhoneId {
    every theirs: List<Number> {
      if (old self).has_one_snapshot(partner, theirs)
          and (partner != from
            or wire.decode(body, @format.tag) is none
            or is_text_true_of(body, @format.tag, theirs)) {
        @has_one_snapshot(partner, theirs)
      }
    }
  }

  message = wire.decode(body, @format.tag) else return []
  edit link = @links.get(from) else return []
  reply = link.receive(message, @ledger, now)
  texts_for(reply, @id, from, @format)
}

// Does whatever has come due.
pub fn Phone.tick(edit self, now: Duration) -> List<Sms> {
  claim every sms in result { sms.body.size <= @format.limit }
  claim every sms in result { wire.begins_with_tag(sms.body, @format.tag) }
  claim every sms in result {
    sms.from == @id and is_text_true_of(sms.body, @format.tag, @ledger.numbers)
  }

  claim never uses Ledger.add except [Link.answer]

  var texts = List<Sms>()
  for partner, edit link in @links {
    size_before = @ledger.size()
    texts.append(texts_for(link.answer(edit @ledger, now), @id, partner, @format))
    if @ledger.size() > size_before { @changed_at = now }
    texts.append(texts_for(link.offer(@ledger, @changed_at, now), @id, partner, @format))
  }

  texts
}

fn texts_for(message: Message?, from: PhoneId, to: PhoneId, format: Format) -> List<Sms> {
  claim every sms in result {
    sms.body.size <= format.limit and sms.from == from and sms.to == to
  }

  claim every sms in result { wire.begins_with_tag(sms.body, format.tag) }
  claim if message is none { result.is_empty() }
  claim every numbers: List<Number> {
    if message is some(whole) and link.is_true_of(whole, numbers) {
      every sms in result { is_text_true_of(sms.body, format.tag, numbers) }
    }
  }

  wire.encode(message else return [], format).map(body => Sms { from, to, body })
}
