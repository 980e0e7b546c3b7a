// Describes the part of the screen to enlarge, and lays out its targets once it's enlarged.
import ./geometry { Point, Rect }
import ./targets { Target }
import ./tuning { Settings }

pub data Magnification {
  between: List<Text>,  // The targets that the look couldn't tell apart.
  area: Rect,           // A square around the look, which shows a good part of each of them.
}

internal fn request(neighbors: [Target], cursor: Point, settings: Settings) -> Magnification {
  extent = settings.reach + settings.separation + settings.look_radius
  Magnification { between: neighbors.map(target => target.id), area: Rect.around(cursor, extent) }
}

// The layout to use while the area is drawn stretched over the view. It has the part of each target
// that's in the area, under the same id.
pub fn Magnification.layout(self, targets: [Target], view: Rect) -> List<Target> {
  require view.has_area()

  // A target only changes its bounds, and each one that shows in the view is there.
  claim every shown in result {
    shown.bounds.has_area() and any target in targets { is_same_but_for_bounds(shown, target) }
  }

  claim every target in targets {
    if @stretch(target.bounds.clipped_to(@area), view).has_area() {
      any shown in result { is_same_but_for_bounds(shown, target) }
    }
  }

  targets.filter_map(target => {
    bounds = @stretch(target.bounds.clipped_to(@area), view)
    if bounds.has_area() { some(Target { ..target, bounds }) } else { none }
  })
}

// The place on the screen that a point in the view shows, such as the position of a drop.
pub fn Magnification.on_screen(self, point: Point, view: Rect) -> Point {
  require view.has_area()

  Point(
    @area.left + (point.x - view.left) / view.width() * @area.width(),
    @area.top + (point.y - view.top) / view.height() * @area.height(),
  )
}

// A request that's made inside another's view has its area in that view. This returns the same
// request with its area on the screen, to use in place of the outer one.
pub fn Magnification.within(self, outer: Magnification, view: Rect) -> Magnification {
  require view.has_area()

  first = outer.on_screen(Point(@area.left, @area.top), view)
  last = outer.on_screen(Point(@area.right, @area.bottom), view)
  area = Rect { left: first.x, top: first.y, right: last.x, bottom: last.y }
  Magnification { between: @between, area }
}

fn Magnification.stretch(self, part: Rect, view: Rect) -> Rect {
  across = view.width() / @area.width()
  down = view.height() / @area.height()
  Rect {
    left: view.left + (part.left - @area.left) * across,
    top: view.top + (part.top - @area.top) * down,
    right: view.left + (part.right - @area.left) * across,
    bottom: view.top + (part.bottom - @area.top) * down,
  }
}

spec fn is_same_but_for_bounds(shown: Target, target: Target) -> Bool {
  identical(shown, Target { ..target, bounds: shown.bounds })
}

// Whether it names exactly these targets, and its area is the square around this cursor.
pub spec fn Magnification.is_about(
  self,
  watched: [Target],
  cursor: Point,
  settings: Settings,
) -> Bool {
  extent = settings.reach + settings.separation + settings.look_radius
  @between.size == watched.size
    and (every at, target in watched { @between[at] == target.id })
    and identical((@area.left, @area.right), (cursor.x - extent, cursor.x + extent))
    and identical((@area.top, @area.bottom), (cursor.y - extent, cursor.y + extent))
}
