import ./user { tile }

fn aimed_at(targets: [Target], x: Int, y: Int) -> Text {
  candidates(targets, :pointing, Point(F64(x), F64(y)), Settings {})
    .map(target => target.id)
    .join(" ")
}

// a and b touch, and there's a gap of 40 between b and c.
fn in_a_row(x: Int, y: Int) -> Text {
  aimed_at([tile("a", 0, 0), tile("b", 100, 0), tile("c", 240, 0)], x, y)
}

test in_a_row {
  50, 50   => "a"
  90, 50   => "a"
  91, 50   => "a b"
  100, 50  => "a b"
  109, 50  => "a b"
  110, 50  => "b"
  214, 50  => "b"
  220, 50  => "b c"
  226, 50  => "c"
  50, 130  => "a"
  50, 131  => ""
  -18, -24 => "a"
  -19, -24 => ""
  100, 120 => "a b"
}

fn button_on_panel(x: Int, y: Int) -> Text {
  aimed_at([tile("panel", 0, 0, 500), tile("button", 100, 100, 60)], x, y)
}

test button_on_panel {
  130, 130 => "button"
  105, 130 => "panel button"
  95, 130  => "panel button"
  80, 130  => "panel"
}

test "a covered target is never a candidate" {
  targets = [tile("under", 0, 0, 50), tile("over", 0, 0, each(50, 500))]
  expect aimed_at(targets, each(-20, 0, 25, 50, 70), 25) == "over"
}

test "from outside, a lower target is a rival only if it shows near the look" {
  expect aimed_at([tile("under", 0, 0), tile("over", 0, 30, 40)], -20, 50) == "under over"
  expect aimed_at([tile("under", 0, 0), tile("over", 0, 20, 60)], -20, 50) == "over"
}

test "nothing is aimed at on an empty screen" { expect aimed_at([], 0, 0) == "" }

type Near = Int where -60 <= it <= 60
type Side = Int where 1 <= it <= 60

test "a target is singled out only if all that don't overlap it are clearly farther" (
  squares: List<(Near, Near, Side)>,
) {
  var targets = List<Target>()
  for (x, y, side) in squares {
    target = tile("{targets.size}", x, y, side)
    if targets.all(other => not other.bounds.clipped_to(target.bounds).has_area()) {
      targets.push(target)
    }
  }

  origin = Point(0.0, 0.0)
  found = candidates(targets, :pointing, origin, Settings {})
  expect found.is_empty() == targets.all(target => target.bounds.distance_to(origin) > 30.0)
  if found is [only] {
    limit = only.bounds.distance_to(origin) + 10.0
    expect targets.all(other => other.id == only.id or other.bounds.distance_to(origin) >= limit)
  }
}
