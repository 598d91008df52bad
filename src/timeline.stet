// Tells a run's story, with a line for each text and each battery.
import ./phone { Sms }
import ./report { numbers_text, time_text }
import ./simulation { Event, Happening }
import ./wire { Tag }

pub fn line(event: Event, tag: Tag?) -> Text {
  "{time_text(event.at)}  {describe(event.what, tag)}"
}

fn describe(what: Happening, tag: Tag?) -> Text {
  match what {
    :sent(sms, :carried) => describe_text(sms, tag)
    :sent(sms, :lost) => "{describe_text(sms, tag)}, lost"
    :sent(sms, :repeated) => "{describe_text(sms, tag)}, repeated"
    :expired(sms) => "{describe_text(sms, tag)}, expired while the phone was off"
    :recovered(id, numbers) => "phone {id} recovers {numbers_text(numbers)}"
    :died(id) => "phone {id}'s battery dies"
    :recharged(id) => "phone {id} is back on"
  }
}

fn describe_text(sms: Sms, tag: Tag?) -> Text {
  message = wire.decode(sms.body, tag) else panic("a phone sent a text that can't be read")
  meaning = match message {
    :values(batch) => "{batch.values.size.with_noun("evaluation")} of snapshot {batch.snapshot}"
    :more(request) => "asks for {request.count} more of snapshot {request.snapshot}"
    :holds(snapshot) => "confirms snapshot {snapshot}"
  }

  "{sms.from} -> {sms.to}: {meaning} ({sms.body.char_count()} characters)"
}

test "a recovered correction is told as one, though it has two numbers" {
  expect describe(
    :recovered(1, [17_0042_05_12500, 1_03_00017_0042_05_00000, 20_03_00017_00000_01250]),
    tag: none,
  ) == "phone 1 recovers 1 catch and 1 correction"
}

test "each kind of text is put into words, with what became of it" {
  messages: List<wire.Message> = [
    :values(wire.Batch { snapshot: 9, first: 0, values: [5] }),
    :more(wire.Request { snapshot: 9, first: 1, count: 13 }),
    :holds(9),
  ]

  format = wire.Format { limit: 160 }
  texts = messages.map(message => Sms { from: 2, to: 1, body: wire.encode(message, format)[0] })
  expect line(Event { at: 7h, what: :sent(texts[0], :carried) }, tag: none)
    == "day 1 07:00  2 -> 1: 1 evaluation of snapshot 9 (28 characters)"
  expect describe(:sent(texts[1], :lost), tag: none)
    == "2 -> 1: asks for 13 more of snapshot 9 (23 characters), lost"
  expect describe(:sent(texts[2], :repeated), tag: none)
    == "2 -> 1: confirms snapshot 9 (12 characters), repeated"
  expect describe(:expired(texts[2]), tag: none)
    == "2 -> 1: confirms snapshot 9 (12 characters), expired while the phone was off"
}

test "a text's length counts its tag, which isn't shown" {
  sms = Sms { from: 2, to: 1, body: "PADMA SAAAAAnXfVwx" }
  expect describe_text(sms, "PADMA") == "2 -> 1: confirms snapshot 9 (18 characters)"
}
