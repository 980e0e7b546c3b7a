// Says what can be chosen, and when.
import ./geometry { Rect }
import ./tuning { Dwell, Settings }

pub type Role =
  | button
  | rest  // Starts rest mode.
  | wake  // Ends it.

pub type Mode = pointing | resting

// Something on the screen that can be chosen. Its id names it from one layout to the next.
pub data Target {
  id: Text,
  bounds: Rect,
  role: Role = :button,
  dwell: Dwell? = none,  // If it's given, it replaces the dwell in the settings.
}

// A target that isn't live is ignored altogether, so it neither rivals nor covers one that is.
pub fn Target.is_live(self, mode: Mode) -> Bool {
  match @role {
    :button | :rest => mode is :pointing
    :wake => mode is :resting
  }
}

pub fn Target.dwell_time(self, settings: Settings) -> Dwell {
  @dwell else (if @role is :wake { settings.wake_dwell } else { settings.dwell })
}
