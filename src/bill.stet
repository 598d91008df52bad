// What the cooperative pays for a run. The sender pays once for each text, even if the network
// loses it or delivers it twice.
import ./phone { Sms }
import ./record { PhoneId }
import ./simulation { Event }
import ./wire { Format }

pub type Taka = Decimal(2)
pub type Price = Taka where 0 <= it <= 1_000_000

pub data Usage { texts: Int = 0, lost: Int = 0, longest: Size = 0 }

pub fn usage(events: [Event], is_sender: fn(PhoneId) -> Bool) -> Usage {
  var total = Usage {}
  for event in events {
    if event.what is :sent(sms, fate) and is_sender(sms.from) {
      total.texts += 1
      total.longest = max(total.longest, sms.body.char_count())
      if fate == :lost { total.lost += 1 }
    }
  }

  total
}

// For comparison: the texts that it takes to send every record number once over each link.
pub fn texts_for_whole_lists(catches: Size, links: Size, format: Format) -> Int {
  links * catches.ceil_div(wire.values_per_text(format))
}

test "a lost text is paid for, and a repeated one is paid for once" {
  sms = Sms { from: 2, to: 1, body: "abc" }
  happenings: List<simulation.Happening> = [
    :sent(sms, :lost),
    :sent(sms, :repeated),
    :sent(Sms { from: 1, to: 2, body: "abcde" }, :carried),
    :died(2),
  ]

  events = happenings.map(what => Event { at: 0s, what })
  expect usage(events, id => id == 2) == Usage { texts: 2, lost: 1, longest: 3 }
  expect usage(events, _ => true) == Usage { texts: 3, lost: 1, longest: 5 }
}

test texts_for_whole_lists {
  0, 3, Format { limit: 160 }                => 0
  13, 3, Format { limit: 160 }               => 3
  14, 3, Format { limit: 160 }               => 6
  13, 3, Format { limit: 160, tag: "PADMA" } => 6
}
