// Keeps the attention that each target has gathered.
import ./tuning { Span }

// Attention drains faster than it gathers, so glancing between two targets never chooses either.
const drain_rate = 2

pub data Charge { id: Text, attention: Span }

// It only has the targets with some attention, so it stays short on a screen of any size.
pub type Charges { pub readonly entries: List<Charge> = [] }

pub fn Charges.new() -> Charges { Charges {} }

pub fn Charges.attention(self, id: Str) -> Span {
  @entries.first_where(charge => charge.id == id)?.attention else 0s
}

pub fn Charges.add(edit self, id: Str, time: Span) {
  if edit @entries.first_where(charge => charge.id == id) is some(charge) {
    charge.attention += time
  } else if time > 0s {
    @entries.push(Charge { id, attention: time })
  }
}

pub fn Charges.drain(edit self, time: Span, is_spared: fn(Str) -> Bool) {
  for edit charge in @entries {
    if not is_spared(charge.id) {
      charge.attention = max(charge.attention - time * drain_rate, 0s)
    }
  }

  @entries.retain(charge => charge.attention > 0s)
}

pub fn Charges.retain(edit self, keep: fn(Str) -> Bool) {
  @entries.retain(charge => keep(charge.id))
}
