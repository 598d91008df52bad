// A simulated mobile network, which loses, repeats, delays and reorders texts.
import random
import ./phone { Sms }
import ./record { PhoneId }

pub type Percent = Int where 0 <= it <= 100
pub type Wait = Duration where it >= 0s, "can't be negative"

// A text for a phone that's off is kept this long, so old texts can turn up after newer ones.
const storage_time = 3h

pub data Conditions { loss: Percent, repeats: Percent, max_delay: Wait }

pub type Fate = lost | carried | repeated

type Pending { sms: Sms, due: Duration }

pub type Network { conditions: Conditions, rng: random.Rng, pending: List<Pending> = [] }

pub fn Network.new(conditions: Conditions, rng: random.Rng) -> Network {
  Network { conditions, rng }
}

pub fn Network.is_empty(self) -> Bool { @pending.is_empty() }

pub fn Network.send(edit self, sms: Sms, now: Duration) -> Fate {
  if @rng.below(100) < @conditions.loss { return :lost }
  @carry(sms, now)
  if @rng.below(100) >= @conditions.repeats { return :carried }
  @carry(sms, now)
  :repeated
}

fn Network.carry(edit self, sms: Sms, now: Duration) {
  delay = Duration.from_seconds(@rng.between(0, @conditions.max_delay.seconds()))
  @pending.push(Pending { sms, due: now + delay })
}

// Removes and returns the texts that reach their phones now.
pub fn Network.arrivals(edit self, now: Duration, is_on: fn(PhoneId) -> Bool) -> List<Sms> {
  @remove_where(pending => pending.due <= now and is_on(pending.sms.to))
}

// Removes and returns the texts that have waited too long for a phone to come back on.
pub fn Network.expired(edit self, now: Duration) -> List<Sms> {
  @remove_where(pending => pending.due + storage_time <= now)
}

fn Network.remove_where(edit self, is_chosen: fn(Pending) -> Bool) -> List<Sms> {
  chosen = @pending.filter(is_chosen)
  @pending.retain(pending => not is_chosen(pending))
  chosen.sorted_by(pending => pending.due).map(pending => pending.sms)
}
