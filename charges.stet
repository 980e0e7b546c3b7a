// Keeps the attention that each target has gathered.
import ./tuning { Span }

// Attention drains faster than it gathers, so glancing between two targets never chooses either.
const drain_rate = 2

// A look that singles a target out works toward activating it. One that can't tell it from a
// neighbor only works toward magnifying them.
pub type Purpose = activate | magnify

pub data Charge { id: Text, purpose: Purpose, attention: Span }

// It only has the targets with some attention, so it stays short on a screen of any size.
pub type Charges { pub readonly entries: List<Charge> = [] }

pub fn Charges.new() -> Charges { Charges {} }

// Returns the attention that the target now has for that purpose.
pub fn Charges.add(edit self, id: Str, purpose: Purpose, time: Span) -> Span {
  for edit charge in @entries {
    if charge.id == id and charge.purpose == purpose {
      charge.attention += time
      return charge.attention
    }
  }

  @entries.push(Charge { id, purpose, attention: time })
  time
}

pub fn Charges.drain(edit self, time: Span, is_spared: fn(Str) -> Bool) {
  for edit charge in @entries {
    if not is_spared(charge.id) {
      charge.attention = max(charge.attention - time * drain_rate, 0s)
    }
  }

  @entries.retain(charge => charge.attention > 0s)
}

pub fn Charges.retain(edit self, keep: fn(Str) -> Bool) {
  @entries.retain(charge => keep(charge.id))
}
