// Positions are in pixels, or in any other unit that the settings use too.

pub data Point { x: F64, y: F64 }

pub fn Point.new(x: F64, y: F64) -> Point { Point { x, y } }

pub fn Point.is_finite(self) -> Bool { @x.is_finite() and @y.is_finite() }

pub fn Point.distance_to(self, other: Point) -> F64 {
  across = other.x - @x
  down = other.y - @y
  (across * across + down * down).sqrt()
}

// The point that's the given fraction of the way from this one to the goal.
pub fn Point.toward(self, goal: Point, fraction: F64) -> Point {
  Point(@x + (goal.x - @x) * fraction, @y + (goal.y - @y) * fraction)
}
