// Decides which targets a look could be meant for.
import ./geometry { Point, Rect }
import ./targets { Mode, Target }
import ./tuning { Settings }

// Returns the live targets that a look at this point can't tell apart, so it's only clear if
// there's exactly one. Where targets overlap, a later one is on top.
pub fn candidates(layout: [Target], mode: Mode, point: Point, settings: Settings) -> List<Target> {
  claim every target in result {
    target.is_live(mode) and any given in layout { identical(given, target) }
  }

  claim result.size <= layout.count(target => target.is_live(mode))

  var nearest = F64.infinity()
  for target in layout {
    if target.is_live(mode) { nearest = min(nearest, target.bounds.distance_to(point)) }
  }

  if nearest > settings.reach { return [] }

  close = layout.filter(
    target => target.is_live(mode)
      and target.bounds.distance_to(point) - nearest < settings.separation
  )
  window = Rect.around(point, nearest + settings.separation)
  var visible = List<Target>()
  for index, target in close {
    part = target.bounds.clipped_to(window)
    if not close[index + 1..].any(upper => upper.bounds.contains(part)) { visible.push(target) }
  }

  visible
}
