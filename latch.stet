// Remembers a look that has acted, so that it can't act again until the user has looked away.
import ./geometry { Point }
import ./targets { Target }
import ./tuning { Settings }

// The spot protects whatever appears under a still gaze, and the target protects a large one that
// the gaze wanders over. A look that asked for magnification has no target.
pub data Latch { spot: Point, target: Target? }

// Whether a steady look at this point, with these candidates, has left both behind.
pub fn Latch.is_released_by(self, point: Point, watched: [Target], settings: Settings) -> Bool {
  if @spot.distance_to(point) <= settings.look_radius { return false }
  target = @target else return true
  if watched.is_empty() { return target.bounds.distance_to(point) > settings.reach }

  // To the user, a target that takes another's exact place is the same button.
  not watched.any(other => other.id == target.id or other.bounds == target.bounds)
}

// Keeps up with a target that moves. One that's gone is remembered where it last was.
pub fn Latch.follow_layout(edit self, targets: [Target]) {
  id = @target?.id else return
  if targets.first_where(target => target.id == id) is some(moved) { @target = moved }
}
