// Says what can be chosen, and when.
import ./geometry { Rect }
import ./tuning { Dwell, Limit, Settings }

pub type Role =
  | button
  | draggable  // One dwell picks it up. Another, after looking away, puts it back.
  | drop_zone
  | rest      // Starts rest mode.
  | wake      // Ends it.
  | repeater  // One dwell presses it, like a key that's kept down.

// A drag holds the id of the item that was picked up.
pub type Mode = pointing | dragging(Text) | resting

// Something on the screen that can be chosen. Its id names it from one layout to the next.
pub data Target {
  id: Text,
  bounds: Rect,
  role: Role = :button,
  dwell: Dwell? = none,            // If it's given, it replaces the dwell in the settings.
  repeat_interval: Dwell? = none,  // So does this. Only a repeater uses it, or the limit.
  repeat_limit: Limit? = none,     // The most repeats that one press may give.
}

// A target that isn't live is ignored altogether, so it neither rivals nor covers one that is.
pub fn Target.is_live(self, mode: Mode) -> Bool {
  match @role {
    :button => mode is :pointing
    :draggable => mode is :pointing or (mode is :dragging(item) and item == @id)
    :drop_zone => mode is :dragging(_)
    :rest | :repeater => mode is not :resting
    :wake => mode is :resting
  }
}

pub fn Target.dwell_time(self, settings: Settings) -> Dwell {
  claim if @dwell is some(own) { result == own }
  claim if @dwell is none and @role is :wake { result == settings.wake_dwell }
  claim if @dwell is none and @role is not :wake { result == settings.dwell }

  @dwell else (if @role is :wake { settings.wake_dwell } else { settings.dwell })
}
