// Positions are in pixels, or in any other unit that the settings use too.

pub data Point { x: F64, y: F64 }

pub fn Point.new(x: F64, y: F64) -> Point { Point { x, y } }

pub fn Point.is_finite(self) -> Bool { @x.is_finite() and @y.is_finite() }

pub fn Point.distance_to(self, other: Point) -> F64 {
  across = other.x - @x
  down = other.y - @y
  (across * across + down * down).sqrt()
}

internal fn Point.plus(self, shift: Point) -> Point { Point(@x + shift.x, @y + shift.y) }

// The point that's the given fraction of the way from this one to the goal.
pub fn Point.toward(self, goal: Point, fraction: F64) -> Point {
  Point(@x + (goal.x - @x) * fraction, @y + (goal.y - @y) * fraction)
}

pub data Rect { left: F64, top: F64, right: F64, bottom: F64 }

pub fn Rect.new(x: F64, y: F64, width: F64, height: F64) -> Rect {
  Rect { left: x, top: y, right: x + width, bottom: y + height }
}

// The square that extends this far on each side of a point.
pub fn Rect.around(center: Point, extent: F64) -> Rect {
  Rect {
    left: center.x - extent,
    top: center.y - extent,
    right: center.x + extent,
    bottom: center.y + extent,
  }
}

pub fn Rect.width(self) -> F64 { @right - @left }

pub fn Rect.height(self) -> F64 { @bottom - @top }

pub fn Rect.center(self) -> Point { Point(@left + @width() / 2.0, @top + @height() / 2.0) }

// Whether its width and height are both positive and finite.
pub fn Rect.has_area(self) -> Bool {
  0.0 < @width() < F64.infinity() and 0.0 < @height() < F64.infinity()
}

pub fn Rect.nearest_to(self, point: Point) -> Point {
  Point(min(max(point.x, @left), @right), min(max(point.y, @top), @bottom))
}

// It's zero for a point inside the rectangle.
pub fn Rect.distance_to(self, point: Point) -> F64 { point.distance_to(@nearest_to(point)) }

// A point on an edge counts.
pub fn Rect.has(self, point: Point) -> Bool {
  @left <= point.x <= @right and @top <= point.y <= @bottom
}

pub fn Rect.contains(self, other: Rect) -> Bool {
  @left <= other.left and @top <= other.top and other.right <= @right and other.bottom <= @bottom
}

// How far a place on the rectangle goes, as the rectangle moves and stretches into the other.
internal fn Rect.shift_at(self, place: Point, other: Rect) -> Point {
  across = (place.x - @left) / @width()
  down = (place.y - @top) / @height()
  Point(
    other.left - @left + across * (other.width() - @width()),
    other.top - @top + down * (other.height() - @height()),
  )
}

// The part that's inside the window. It has no area if they don't overlap.
pub fn Rect.clipped_to(self, window: Rect) -> Rect {
  Rect {
    left: max(@left, window.left),
    top: max(@top, window.top),
    right: min(@right, window.right),
    bottom: min(@bottom, window.bottom),
  }
}
