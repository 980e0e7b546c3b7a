// Decides which targets a look could be meant for.
import ./geometry { Point, Rect }
import ./tuning { Dwell, Settings }

// Something on the screen that can be chosen. Its id names it from one layout to the next.
pub data Target {
  id: Text,
  bounds: Rect,
  dwell: Dwell? = none,  // If it's given, it replaces the dwell in the settings.
}

pub fn Target.dwell_time(self, settings: Settings) -> Dwell { @dwell else settings.dwell }

// Returns the targets that a look at this point can't tell apart, so it's only clear if there's
// exactly one. Where targets overlap, a later one is on top.
pub fn candidates(targets: [Target], point: Point, settings: Settings) -> List<Target> {
  nearest = targets.min_by(target => target.bounds.distance_to(point)) else return []
  distance = nearest.bounds.distance_to(point)
  if distance > settings.reach { return [] }

  close = targets.filter(other => other.bounds.distance_to(point) - distance < settings.separation)
  window = Rect.around(point, distance + settings.separation)
  var visible = List<Target>()
  for index, target in close {
    part = target.bounds.clipped_to(window)
    if not close[index + 1..].any(upper => upper.bounds.contains(part)) { visible.push(target) }
  }

  visible
}
