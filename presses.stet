// Follows a repeater from its press to its release.
import ./targets { Target }
import ./tuning { Settings }

pub data Press {
  target: Target,         // As the latest layout has it.
  last_gain: Duration,    // The time of the press, or of the latest sample that brought it time.
  is_over: Bool = false,  // Only its release is still to come.
}

// Whether a steady look with these candidates brings it time.
pub fn Press.is_watched(self, watched: [Target]) -> Bool {
  not @is_over and watched is [only] and only.id == @target.id
}

pub fn Press.should_release(self, now: Duration, settings: Settings) -> Bool {
  @is_over or now - @last_gain > settings.longest_blink
}

pub fn Press.follow_layout(edit self, layout: [Target]) {
  if layout.first_where(target => target.id == @target.id) is some(moved)
      and moved.role is :repeater {
    @target = moved
  } else {
    @is_over = true
  }
}
