// One node: a ledger, a link to each partner, and the texts that go in and out.
//
// A phone knows nothing of the simulation. Its caller tells it the time, hands it each text that
// arrives, calls `tick` every minute or so, and sends the texts that it returns.
import ./ledger { Ledger }
import ./link { Link }
import ./record { Catch, Number, PhoneId, Record, Serial }
import ./wire { Limit, Message }

pub data Sms { from: PhoneId, to: PhoneId, body: Text }

pub type Phone {
  pub readonly id: PhoneId,
  pub readonly limit: Limit,
  pub readonly ledger: Ledger = Ledger(),
  last_serial: Serial = 0,
  changed_at: Duration = 0s,
  links: Map<PhoneId, Link>,
}
  // A catch is never dropped or moved, so a snapshot always means the same catches.
  claim every method { @ledger.numbers.starts_with(old @ledger.numbers) }

pub fn Phone.new(id: PhoneId, partners: [PhoneId], limit: Limit) -> Phone {
  // The lower number waits longer. That keeps two offers from crossing, and lets the office hear
  // from everyone before it passes the news on.
  links = Map.of(partners, partner => (partner, Link(limit, if id < partner { 2h } else { 1h })))
  Phone { id, limit, links }
}

// Records a catch that was landed here. Returns none if the serial numbers have run out.
pub fn Phone.record(edit self, landed: Catch, now: Duration) -> Number? {
  @last_serial = try Serial.of(@last_serial + 1)
  number = Record { phone: @id, serial: @last_serial, landed }.number()
  @keep(number, now)
  number
}

// Keeps a catch that arrived without a text, as a copy made at the landing does.
pub fn Phone.keep(edit self, number: Number, now: Duration) {
  if @ledger.add(number) { @changed_at = now }
}

// A phone forgets what it was waiting to do. The ledger, the serial number, the evaluations that
// have arrived and what each partner has confirmed are in storage, and survive.
pub fn Phone.lose_power(edit self) {
  for _, edit link in @links { link.lose_memory() }
}

// Whether every partner has confirmed the whole ledger, and none is waiting for an answer.
pub fn Phone.is_idle(self) -> Bool { @links.all((_, link) => link.is_idle(@ledger)) }

// A damaged text, or one from a stranger, is ignored.
pub fn Phone.receive(edit self, from: PhoneId, body: Str, now: Duration) -> List<Sms> {
  claim every sms in result { sms.body.size <= @limit }
  claim @ledger.numbers == old @ledger.numbers

  message = wire.decode(body) else return []
  edit link = @links.get(from) else return []
  reply = link.receive(message, @ledger, now)
  texts_for(reply, @id, from, @limit)
}

// Does whatever has come due.
pub fn Phone.tick(edit self, now: Duration) -> List<Sms> {
  claim every sms in result { sms.body.size <= @limit }
  claim never uses Ledger.add except [Link.answer]

  var texts = List<Sms>()
  for partner, edit link in @links {
    size_before = @ledger.size()
    texts.append(texts_for(link.answer(edit @ledger, now), @id, partner, @limit))
    if @ledger.size() > size_before { @changed_at = now }
    texts.append(texts_for(link.offer(@ledger, @changed_at, now), @id, partner, @limit))
  }

  texts
}

fn texts_for(message: Message?, from: PhoneId, to: PhoneId, limit: Limit) -> List<Sms> {
  claim every sms in result { sms.body.size <= limit }

  wire.encode(message else return [], limit).map(body => Sms { from, to, body })
}
