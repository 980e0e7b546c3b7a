// Keeps track of a repeater from its press to its release.
import ./targets { Target }
import ./tuning { Dwell, Settings, Span }

pub data Press {
  target: Target,       // As the latest layout has it.
  last_gain: Duration,  // The time of the press, or of the latest sample that brought it time.
  repeats: Int = 0,
  gathered: Span = 0s,    // Toward the next repeat.
  is_over: Bool = false,  // Only its release is still to come.
}

// Whether a steady look with these candidates brings it time.
pub fn Press.is_watched(self, watched: [Target]) -> Bool {
  not @is_over and watched is [only] and only.id == @target.id
}

// Adds the time that the sample at `now` brought. Returns true if that makes a repeat.
pub fn Press.gather(edit self, time: Span, now: Duration, settings: Settings) -> Bool {
  @last_gain = now
  @gathered += time
  full = @needed(settings)
  if @gathered < full { return false }

  // A backlog would come out as a burst of repeats, so it's dropped.
  left_over = @gathered - full
  @repeats += 1
  @gathered = if left_over < @needed(settings) { left_over } else { 0s }
  @end_at_limit()
  true
}

// All the time that the next repeat takes.
pub fn Press.needed(self, settings: Settings) -> Dwell {
  if @repeats == 0 { return settings.repeat_delay }
  @target.repeat_interval else settings.repeat_interval
}

pub fn Press.should_release(self, now: Duration, settings: Settings) -> Bool {
  @is_over or now - @last_gain > settings.longest_blink
}

pub fn Press.note_layout(edit self, layout: [Target]) {
  if layout.first_where(target => target.id == @target.id) is some(moved)
      and moved.role is :repeater {
    @target = moved
    @end_at_limit()
  } else {
    @is_over = true
  }
}

fn Press.end_at_limit(edit self) {
  if @target.repeat_limit is some(limit) and @repeats >= limit { @is_over = true }
}

// The rules in rules.stet are written in terms of these definitions, which are never compiled.

pub spec fn Press.is_new(self, now: Duration) -> Bool {
  @last_gain == now and @repeats == 0 and @gathered == 0s and not @is_over
}

// Only a repeater with repeats to spare can go on being pressed.
pub spec fn Press.is_within_limit(self) -> Bool {
  @repeats >= 0 and (@is_over or can_repeat(@target, @repeats))
}

spec fn can_repeat(target: Target, repeats: Int) -> Bool {
  target.role is :repeater and not (target.repeat_limit is some(limit) and limit <= repeats)
}

pub spec fn Press.is_alone_in(self, watched: [Target]) -> Bool {
  watched.size == 1 and watched[0].id == @target.id and not @is_over
}

spec fn Press.interval(self, settings: Settings) -> Duration {
  if @target.repeat_interval is some(own) { own } else { settings.repeat_interval }
}

// What would be left over from the next repeat after this much more time, or less than zero.
spec fn Press.surplus(self, time: Duration, settings: Settings) -> Duration {
  @gathered + time - if @repeats > 0 { @interval(settings) } else { settings.repeat_delay }
}

pub spec fn Press.is_due(self, time: Duration, settings: Settings) -> Bool {
  @surplus(time, settings) >= 0s
}

// Whether it has had just this much more time, and one more repeat if that made one due.
pub spec fn Press.has_gained(
  self,
  before: Press,
  time: Duration,
  now: Duration,
  settings: Settings,
) -> Bool {
  surplus = before.surplus(time, settings)
  identical(@target, before.target)
    and @last_gain == now
    and @is_over == not can_repeat(@target, @repeats)
    and if before.is_due(time, settings) {
      @repeats == before.repeats + 1
        and @gathered == if surplus >= @interval(settings) { 0s } else { surplus }
    } else {
      @repeats == before.repeats and @gathered == before.gathered + time
    }
}

// Whether it has kept its count and its time, and goes on just if this layout lets it repeat.
pub spec fn Press.is_updated_from(self, before: Press, layout: [Target]) -> Bool {
  identical(self, Press { ..before, target: @target, is_over: @is_over })
    and @target.id == before.target.id
    and if @is_over {
      before.is_over or every target in layout {
        not (target.id == @target.id and can_repeat(target, @repeats))
      }
    } else {
      not before.is_over and any target in layout { identical(target, @target) }
    }
}
