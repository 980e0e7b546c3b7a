// Keeps the attention that each target has gathered.
import ./targets { Target }
import ./tuning { Span }

// Attention drains faster than it gathers, so glancing between two targets never chooses either.
const drain_rate = 2

// A look that singles a target out works toward activating it. One that can't tell it from a
// neighbor only works toward magnifying them. A pressed target works toward its next repeat, which
// isn't kept here, since that time doesn't drain.
pub type Purpose = activate | magnify | repeat

pub data Charge { id: Text, purpose: Purpose, attention: Span }

// It only has the targets with some attention, so it stays short on a screen of any size.
pub type Charges { pub readonly entries: List<Charge> = [] }

pub fn Charges.new() -> Charges { Charges {} }

pub fn Charges.add(edit self, watched: [Target], purpose: Purpose, time: Span) {
  claim @grew_by_at_most(old self, time)
  claim every charge in @entries {
    (any target in watched { target.id == charge.id }) or old @entries.has(charge)
  }

  claim every target in watched {
    @has_at_least(target.id, purpose, time) and @has_gained(old self, target.id, purpose, time)
  }

  for edit charge in @entries {
    if charge.purpose == purpose and watched.any(target => target.id == charge.id) {
      charge.attention += time
    }
  }

  for target in watched {
    invariant every charge in @entries {
      if charge.purpose == purpose and any one in watched { one.id == charge.id } {
        charge.attention >= time
      }
    }

    if not @has_reached(target.id, purpose, 0s) {
      @entries.push(Charge { id: target.id, purpose, attention: time })
    }
  }
}

pub fn Charges.has_reached(self, id: Str, purpose: Purpose, level: Duration) -> Bool {
  @entries.any(
    charge => charge.id == id and charge.purpose == purpose and charge.attention >= level
  )
}

// Takes attention from every target but those that are watched.
pub fn Charges.drain(edit self, watched: [Target], time: Span) {
  claim @grew_by_at_most(old self, 0s)
  claim @is_drained(old self, watched, time)
  claim @entries.size <= old @entries.size
  claim if time == 0s { @keeps(old self) }
  claim every charge in old @entries {
    if charge.attention > 0s and any target in watched { target.id == charge.id } {
      @entries.has(charge)
    }
  }

  for edit charge in @entries {
    if not watched.any(target => target.id == charge.id) {
      charge.attention = max(charge.attention - time * drain_rate, 0s)
    }
  }

  @entries.retain(charge => charge.attention > 0s)
}

pub fn Charges.retain(edit self, keep: fn(Str) -> Bool) {
  claim @grew_by_at_most(old self, 0s)

  @entries.retain(charge => keep(charge.id))
}

// Whether the target would have this much attention, if it were given that much more time.
pub spec fn Charges.could_reach(
  self,
  id: Str,
  purpose: Purpose,
  level: Duration,
  time: Duration,
) -> Bool {
  level <= time or any charge in @entries {
    charge.id == id and charge.purpose == purpose and level <= charge.attention + time
  }
}

pub spec fn Charges.grew_by_at_most(self, before: Charges, time: Duration) -> Bool {
  every charge in @entries {
    before.could_reach(charge.id, charge.purpose, charge.attention, time)
  }
}

pub spec fn Charges.has_at_least(self, id: Str, purpose: Purpose, level: Duration) -> Bool {
  any charge in @entries {
    charge.id == id and charge.purpose == purpose and level <= charge.attention
  }
}

// Whether the target has all the attention that it had, and this much more.
pub spec fn Charges.has_gained(
  self,
  before: Charges,
  id: Str,
  purpose: Purpose,
  time: Duration,
) -> Bool {
  every earlier in before.entries {
    if earlier.id == id and earlier.purpose == purpose {
      @has_at_least(id, purpose, earlier.attention + time)
    }
  }
}

// Whether no target has less attention than it had.
pub spec fn Charges.keeps(self, before: Charges) -> Bool {
  every charge in before.entries {
    @could_reach(charge.id, charge.purpose, charge.attention, 0s)
  }
}

// Whether each target but these has lost twice this much time, or all that it had.
pub spec fn Charges.is_drained(self, before: Charges, watched: [Target], time: Duration) -> Bool {
  every charge in @entries {
    (any target in watched { target.id == charge.id }) or any earlier in before.entries {
      earlier.id == charge.id
        and earlier.purpose == charge.purpose
        and charge.attention <= earlier.attention - time * 2
    }
  }
}
