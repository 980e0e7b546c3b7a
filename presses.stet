// Follows a repeater from its press to its release.
import ./targets { Target }
import ./tuning { Dwell, Settings, Span }

pub data Press {
  target: Target,       // As the latest layout has it.
  last_gain: Duration,  // The time of the press, or of the latest sample that brought it time.
  repeats: Int = 0,
  gathered: Span = 0s,    // Toward the next repeat.
  is_over: Bool = false,  // Only its release is still to come.
}

// Whether a steady look with these candidates brings it time.
pub fn Press.is_watched(self, watched: [Target]) -> Bool {
  not @is_over and watched is [only] and only.id == @target.id
}

// Adds the time that the sample at `now` brought. Returns true if that makes a repeat.
pub fn Press.gather(edit self, time: Span, now: Duration, settings: Settings) -> Bool {
  @last_gain = now
  @gathered += time
  full = @needed(settings)
  if @gathered < full { return false }

  // A backlog would come out as a burst of repeats, so it's dropped.
  left_over = @gathered - full
  @repeats += 1
  @gathered = if left_over < @needed(settings) { left_over } else { 0s }
  @end_at_limit()
  true
}

// All the time that the next repeat takes.
pub fn Press.needed(self, settings: Settings) -> Dwell {
  if @repeats == 0 { return settings.repeat_delay }
  @target.repeat_interval else settings.repeat_interval
}

pub fn Press.should_release(self, now: Duration, settings: Settings) -> Bool {
  @is_over or now - @last_gain > settings.longest_blink
}

pub fn Press.follow_layout(edit self, layout: [Target]) {
  if layout.first_where(target => target.id == @target.id) is some(moved)
      and moved.role is :repeater {
    @target = moved
    @end_at_limit()
  } else {
    @is_over = true
  }
}

fn Press.end_at_limit(edit self) {
  if @target.repeat_limit is some(limit) and @repeats >= limit { @is_over = true }
}

// The claims in dwell.stet are written in terms of these definitions, which are never compiled.

pub spec fn Press.is_new(self, now: Duration) -> Bool {
  @last_gain == now and @repeats == 0 and @gathered == 0s and not @is_over
}
