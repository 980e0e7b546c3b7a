// Remembers a look that has acted, so that it can't act again until the user has looked away.
import ./geometry { Point }
import ./targets { Target }
import ./tuning { Settings }

// The spot protects whatever appears under a still gaze, and the target protects a large one that
// the gaze wanders over. Each is forgotten once the user has left it, the spot first.
pub data Latch { spot: Point? = none, target: Target? = none }

pub fn Latch.is_closed(self) -> Bool { @spot is not none or @target is not none }

// Takes note of a steady look and its candidates. The spot is compared with the uncorrected gaze,
// or a change of offset could pass for looking away.
pub fn Latch.follow_look(
  edit self,
  gaze: Point,
  cursor: Point,
  watched: [Target],
  settings: Settings,
) {
  if @spot is some(spot) and spot.distance_to(gaze) <= settings.look_radius { return }
  @spot = none
  if @target is some(target) and has_left(target, cursor, watched, settings) { @target = none }
}

fn has_left(target: Target, cursor: Point, watched: [Target], settings: Settings) -> Bool {
  if watched.is_empty() { return target.bounds.distance_to(cursor) > settings.reach }

  // To the user, a target that takes another's exact place is the same button.
  not watched.any(other => other.id == target.id or other.bounds == target.bounds)
}

// Keeps up with a target that moves. One that's gone is remembered where it last was.
pub fn Latch.follow_layout(edit self, layout: [Target]) {
  id = @target?.id else return
  if layout.first_where(target => target.id == id) is some(moved) { @target = moved }
}
