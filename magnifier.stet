// Describes the part of the screen to enlarge, and lays out its targets once it's enlarged.
import ./geometry { Point, Rect }
import ./targets { Target }
import ./tuning { Settings }

pub data Magnification {
  between: List<Text>,  // The targets that the look couldn't tell apart.
  area: Rect,           // A square around the look, which shows a good part of each of them.
}

internal fn request(neighbors: [Target], cursor: Point, settings: Settings) -> Magnification {
  extent = settings.reach + settings.separation + settings.look_radius
  Magnification { between: neighbors.map(target => target.id), area: Rect.around(cursor, extent) }
}

// The layout to use while the area is drawn stretched over the view. It has the part of each target
// that's in the area, under the same id.
pub fn Magnification.layout(self, targets: [Target], view: Rect) -> List<Target> {
  require view.has_area()

  targets.filter_map(target => {
    bounds = @stretch(target.bounds.clipped_to(@area), view)
    if bounds.has_area() { some(Target { ..target, bounds }) } else { none }
  })
}

// The place on the screen that a point in the view shows, such as the position of a drop.
pub fn Magnification.on_screen(self, point: Point, view: Rect) -> Point {
  require view.has_area()

  Point(
    @area.left + (point.x - view.left) / view.width() * @area.width(),
    @area.top + (point.y - view.top) / view.height() * @area.height(),
  )
}

fn Magnification.stretch(self, part: Rect, view: Rect) -> Rect {
  across = view.width() / @area.width()
  down = view.height() / @area.height()
  Rect {
    left: view.left + (part.left - @area.left) * across,
    top: view.top + (part.top - @area.top) * down,
    right: view.left + (part.right - @area.left) * across,
    bottom: view.top + (part.bottom - @area.top) * down,
  }
}
