// Decides which targets a look could be meant for.
import ./geometry { Point, Rect }
import ./targets { Mode, Target }
import ./tuning { Settings }

// A steady look, and the targets that it could be meant for.
pub data Look {
  gaze: Point,    // Where the tracker places it.
  cursor: Point,  // The same, with the aiming offset.
  candidates: List<Target>,
}

// Returns the live targets that a look at this point can't tell apart, so it's only clear if
// there's exactly one. Where targets overlap, a later one is on top.
pub fn candidates(layout: [Target], mode: Mode, point: Point, settings: Settings) -> List<Target> {
  claim every target in result {
    target.is_live(mode) and any given in layout { identical(given, target) }
  }

  claim result.size <= layout.count(target => target.is_live(mode))

  // Each candidate is about as near as the nearest target, which is within reach. And no target
  // that's about as near is left out, unless one on top covers the part that's that near.
  claim every first in layout {
    if is_nearest(first, layout, mode, point) {
      distance = first.bounds.distance_to(point)
      if distance > settings.reach {
        result.size == 0
      } else {
        result.size > 0
          and result.all(
            target => target.bounds.distance_to(point) - distance < settings.separation
          )
          and leaves_none_out(result, layout, mode, point, distance, settings.separation)
      }
    }
  }

  nearest = nearest_distance(layout, mode, point)
  if nearest > settings.reach { return [] }

  close = layout.filter(target => is_close(target, mode, point, nearest, settings.separation))
  visible = uncovered(close, Rect.around(point, nearest + settings.separation))
  prove leaves_none_out(visible, layout, mode, point, nearest, settings.separation) by {
    keeps_order(layout, target => is_close(target, mode, point, nearest, settings.separation))
  }

  visible
}

// The nearest live target that's no farther than the limit, or the top one of several.
pub fn nearest_target(layout: [Target], mode: Mode, point: Point, limit: F64) -> Target? {
  nearest = nearest_distance(layout, mode, point)
  if nearest > limit { return none }
  layout.last_where(target => target.is_live(mode) and target.bounds.distance_to(point) == nearest)
}

// Whether the point lies on a live target with another id. Where they overlap, it's on the top one.
pub fn is_on_another(layout: [Target], mode: Mode, point: Point, id: Str) -> Bool {
  claim result == shows_another(layout, mode, point, id)

  layout.last_where(target => target.is_live(mode) and target.bounds.has(point)) is some(top)
    and top.id != id
}

// Whether a later live target hides part of this one. A sliver, such as a shared border, doesn't
// count.
pub fn is_partly_covered(target: Target, layout: [Target], mode: Mode, settings: Settings) -> Bool {
  for upper in reverse layout {
    if upper.id == target.id { break }
    hidden = target.bounds.clipped_to(upper.bounds)
    if upper.is_live(mode) and min(hidden.width(), hidden.height()) > settings.separation {
      return true
    }
  }

  false
}

fn nearest_distance(layout: [Target], mode: Mode, point: Point) -> F64 {
  claim every first in layout {
    if is_nearest(first, layout, mode, point) { identical(result, first.bounds.distance_to(point)) }
  }

  var nearest = F64.infinity()
  for at, target in layout {
    invariant identical(nearest, F64.infinity()) or any done in layout[..at] {
      done.is_live(mode) and identical(nearest, done.bounds.distance_to(point))
    }

    invariant every done in layout[..at] {
      not (done.is_live(mode) and done.bounds.distance_to(point) < nearest)
    }

    if target.is_live(mode) { nearest = min(nearest, target.bounds.distance_to(point)) }
  }

  nearest
}

fn is_close(target: Target, mode: Mode, point: Point, nearest: F64, separation: F64) -> Bool {
  target.is_live(mode) and target.bounds.distance_to(point) - nearest < separation
}

// Leaves out each target whose part in the window is all under a later one.
fn uncovered(targets: [Target], window: Rect) -> List<Target> {
  claim min(targets.size, 1) <= result.size <= targets.size
  claim every target in result {
    any given in targets { identical(given, target) }
  }

  claim every at, target in targets {
    (any one in result { identical(one, target) })
      or any upper in targets[at + 1..] { upper.bounds.contains(target.bounds.clipped_to(window)) }
  }

  var visible = List<Target>()
  for index, target in targets {
    part = target.bounds.clipped_to(window)
    if not targets[index + 1..].any(upper => upper.bounds.contains(part)) { visible.push(target) }
  }

  visible
}

// Whether the live target that shows at this point, if there is one, has another id.
pub spec fn shows_another(layout: [Target], mode: Mode, point: Point, id: Str) -> Bool {
  any at, target in layout {
    target.id != id
      and is_live_at(target, mode, point)
      and every upper in layout[at + 1..] { not is_live_at(upper, mode, point) }
  }
}

spec fn is_live_at(target: Target, mode: Mode, point: Point) -> Bool {
  target.is_live(mode)
    and target.bounds.left <= point.x <= target.bounds.right
    and target.bounds.top <= point.y <= target.bounds.bottom
}

spec fn is_nearest(target: Target, layout: [Target], mode: Mode, point: Point) -> Bool {
  target.is_live(mode) and every other in layout {
    if other.is_live(mode) {
      target.bounds.distance_to(point) <= other.bounds.distance_to(point)
    }
  }
}

spec fn leaves_none_out(
  found: [Target],
  layout: [Target],
  mode: Mode,
  point: Point,
  nearest: F64,
  separation: F64,
) -> Bool {
  window = Rect.around(point, nearest + separation)
  every at, target in layout {
    if target.is_live(mode) and target.bounds.distance_to(point) - nearest < separation {
      (any one in found { identical(one, target) }) or any upper in layout[at + 1..] {
        upper.is_live(mode) and upper.bounds.contains(target.bounds.clipped_to(window))
      }
    }
  }
}

// What follows a target in a filtered layout is what followed it before, filtered.
proof fn keeps_order(layout: [Target], keep: fn(Target) -> Bool) {
  spec kept = layout.filter(keep)
  claim every at, target in layout {
    index = layout[..at].filter(keep).size
    if keep(target) {
      index < kept.size
        and identical(kept[index], target)
        and identical(kept[index + 1..], layout[at + 1..].filter(keep))
    }
  } by {
    // Cut the layout just before the target, and again just after it.
    filter_join(layout[..at], layout[at..], keep)
    filter_join(layout[at..at + 1], layout[at + 1..], keep)
  }
}
