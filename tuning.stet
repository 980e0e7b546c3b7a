pub type Distance = F64 where it > 0.0 and it.is_finite()
pub type Span = Duration where it >= 0s
pub type Dwell = Duration where it > 0s
pub type Limit = Int where it >= 1
pub type Fraction = F64 where 0.0 <= it <= 1.0

// The defaults suit a consumer eye tracker on a desktop screen, with distances in pixels.
pub data Settings {
  // How much steady attention activates a target. It starts to gather once a look has settled.
  dwell: Dwell = 600ms,
  // The same for the wake target. It's longer because a resting user isn't minding their gaze.
  wake_dwell: Dwell = 1500ms,
  // How much more steady attention a pressed target needs for its first repeat.
  repeat_delay: Dwell = 600ms,
  // The same for each repeat after that.
  repeat_interval: Dwell = 200ms,
  // How far a sample may be from the center of a look and still belong to it. Make it about three
  // times the tracker's jitter.
  look_radius: Distance = 40.0,
  // How much farther than `look_radius` a stare may stray after it has acted, and still come back
  // as the same look. Nothing that lies under the action can fire until the gaze goes beyond that.
  wander: Distance = 40.0,
  // How long samples have to stay together to make a steady look.
  settle: Span = 100ms,
  // Roughly how much of a look's past the cursor averages. More is calmer, and lags more.
  smoothing: Span = 200ms,
  // Tracking may be lost for this long without ending a look or clearing its progress.
  longest_blink: Span = 500ms,
  // A longer silence between two samples is lost tracking. It has to exceed the tracker's period.
  longest_gap: Span = 100ms,
  // A look this far outside a target still counts as watching it.
  reach: Distance = 30.0,
  // A target has to be nearer than every other by at least this to be told apart from them.
  separation: Distance = 10.0,
  // How much of the remaining aiming error one confirmed choice corrects. Zero turns learning off.
  learning_rate: Fraction = 0.25,
  // The correction never exceeds this on either axis.
  largest_offset: Distance = 40.0,
  // Along a side that's longer than this, a target says too little about where the user aimed.
  largest_guide: Distance = 150.0,
}
