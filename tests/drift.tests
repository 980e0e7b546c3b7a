// Confirms choices, and checks what the offset learns and where it applies.
import dwell { Point, Rect, Role, Settings, Target }
import ../user { User, card_dropped_at, desk, tile, two_buttons }

// Clicks a target at the origin with a look at this point, and confirms it, 40 times over.
fn trained(width: F64, height: F64, x: Int, y: Int) -> User {
  var user = User([Target { id: "guide", bounds: Rect(0.0, 0.0, width, height) }])
  for _ in 0..40 {
    expect user.look(2000, 2000, 200ms) + user.look(x, y, 1s) == [:click("guide")]
    expect user.pointer.confirm("guide")
  }

  user
}

// A user whose tracker is known to aim 30 pixels left and 20 low.
fn corrected() -> User {
  var user = User([tile("guide", 0, 0)], Settings { learning_rate: 1.0 })
  expect user.look(20, 70, 1s) + user.look(2000, 2000, 200ms) == [:click("guide")]
  expect user.pointer.confirm("guide") and user.pointer.offset() == Point(30.0, -20.0)
  user
}

test "a confirmed choice moves the offset part of the way, once" {
  var user = two_buttons()
  expect not user.pointer.confirm("a")
  expect user.look(70, 10, 1s) == [:click("a")] and user.pointer.offset() == Point(0.0, 0.0)
  expect not user.pointer.confirm("b")
  expect user.pointer.confirm("a") and not user.pointer.confirm("a")
  expect user.pointer.offset() == Point(-5.0, 10.0)
  expect user.look(70, 10, 10ms) == [] and user.frame?.cursor == Point(65.0, 20.0)
  user.pointer.forget_offset()
  expect user.pointer.offset() == Point(0.0, 0.0)
}

test "a steady drift is learned, and then the right neighbor is chosen" {
  var user = trained(40.0, 40.0, 55, 20)
  expect user.pointer.offset().distance_to(Point(-35.0, 0.0)) < 0.01
  user.pointer.set_targets([
    Target { id: "meant", bounds: Rect(500.0, 0.0, 40.0, 40.0) },
    Target { id: "next", bounds: Rect(540.0, 0.0, 40.0, 40.0) },
  ])

  expect user.look(555, 20, 1s) == [:click("meant")]
}

test "the offset stays small" {
  expect trained(140.0, 140.0, 0, 140).pointer.offset() == Point(40.0, -40.0)
}

test "a long row only teaches the offset across it" {
  offset = trained(600.0, 40.0, 30, 30).pointer.offset()
  expect offset.x == 0.0 and (offset.y + 10.0).abs() < 0.01
}

test "choosing the lowest of a fan of cards doesn't spoil a perfect tracker's aim" {
  var user = User([tile("low", 0, 0, 140), tile("middle", 50, 0, 140), tile("top", 100, 0, 140)])
  for _ in 0..5 {
    expect user.look(900, 900, 200ms) + user.look(25, 70, 1s) == [:click("low")]
    expect user.pointer.confirm("low")
  }

  expect user.pointer.offset() == Point(0.0, 0.0)
}

// Whether a confirmed choice teaches the offset, with another target over this much of its width.
fn teaches_under(overlap: Int, role: Role, is_on_top: Bool) -> Bool {
  chosen = tile("a", 0, 0)
  other = Target { ..tile("other", 100 - overlap, 0), role }
  var user = User(if is_on_top { [chosen, other] } else { [other, chosen] })
  expect user.look(30, 50, 1s) == [:click("a")] and user.pointer.confirm("a")
  user.pointer.offset() != Point(0.0, 0.0)
}

test teaches_under {
  10, :button, true    => true
  11, :button, true    => false
  50, :button, false   => true
  50, :drop_zone, true => true
}

test "a target that's partly off the screen teaches the offset from its whole bounds" {
  var user = User([Target { id: "row", bounds: Rect(0.0, -100.0, 300.0, 140.0) }])
  expect user.timed(150, 20, 1s) == [(710ms, :click("row"))]
  expect user.pointer.confirm("row") and user.pointer.offset() == Point(0.0, -12.5)
}

type Strip = Int where 30 <= it <= 200
type Edge = left | top | right | bottom

test "a perfect tracker stays accurate, however much of the chosen target shows" (
  shown: Strip,
  edge: Edge,
) {
  shift = F64(shown)
  middle = min(shift, 140.0) / 2.0
  (cover, aim) = match edge {
    :left => (Rect(shift, 0.0, 140.0, 140.0), Point(middle, 70.0))
    :top => (Rect(0.0, shift, 140.0, 140.0), Point(70.0, middle))
    :right => (Rect(-shift, 0.0, 140.0, 140.0), Point(140.0 - middle, 70.0))
    :bottom => (Rect(0.0, -shift, 140.0, 140.0), Point(70.0, 140.0 - middle))
  }

  layout: List<Target> = [tile("card", 0, 0, 140), Target { id: "cover", bounds: cover }]
  var user = User(layout, Settings { learning_rate: 1.0 })
  expect user.hold(aim, 1s) == [:click("card")] and user.pointer.confirm("card")
  expect user.pointer.offset().distance_to(Point(0.0, 0.0)) <= 5.0
}

test "changing the offset doesn't count as looking away" {
  var user = User([tile("a", 0, 0)], Settings { learning_rate: 1.0 })
  expect user.look(10, 10, 1s) == [:click("a")] and user.pointer.confirm("a")
  user.pointer.set_targets([tile("b", 20, 20)])
  expect user.look(10, 10, 3s) == []
}

test "only the latest choice can be confirmed, whatever its role" {
  var user = User([tile("a", 0, 0), Target { ..tile("card", 300, 0), role: :draggable }])
  expect user.look(70, 10, 1s) + user.look(330, 70, 1s) == [:click("a"), :pick_up("card")]
  expect not user.pointer.confirm("a") and user.pointer.offset() == Point(0.0, 0.0)
  expect user.pointer.confirm("card") and user.pointer.offset() == Point(5.0, -5.0)
}

test "a choice from before a new calibration can't be confirmed" {
  var user = two_buttons()
  expect user.look(70, 10, 1s) == [:click("a")]
  user.pointer.forget_offset()
  expect not user.pointer.confirm("a")
}

// The offset after a further confirmed look at (10, 10), in a target of this size.
fn taught_by(width: F64, height: F64) -> Point {
  var user = corrected()
  user.pointer.set_targets([
    Target { id: "a", bounds: Rect(10.0 - width / 2.0, 10.0 - height / 2.0, width, height) },
  ])
  expect user.look(10, 10, 1s) == [:click("a")] and user.pointer.confirm("a")
  user.pointer.offset()
}

test taught_by {
  150.0, 150.0 => Point(0.0, 0.0)
  151.0, 150.0 => Point(30.0, 0.0)
  150.0, 151.0 => Point(0.0, -20.0)
}

test "the cursor is corrected in a jump, in a blink and after a restart" {
  var user = corrected()
  _ = user.blink(500ms)
  expect user.frame?.motion == :blinking and user.frame?.cursor == Point(2030.0, 1980.0)
  _ = user.blink(10ms)
  expect user.frame?.motion == :lost and user.frame?.cursor is none
  user.pointer.restart_tracking()
  _ = user.look(500, 500, 10ms)
  expect user.frame?.motion == :jumping and user.frame?.cursor == Point(530.0, 480.0)
}

test "a drop lands at the corrected cursor" {
  var user = corrected()
  user.pointer.set_targets(desk().pointer.targets)
  expect user.look(20, 70, 1s) == [:pick_up("card")]
  expect user.look(370, 320, 710ms) == card_dropped_at(400.0, 300.0)
}

test "a corrected look that's still within reach of a vanished target hasn't left it" {
  var user = corrected()
  user.pointer.set_targets([tile("a", 0, 0, 300)])
  expect user.look(200, 150, 1s) == [:click("a")]
  user.pointer.set_targets([])
  expect user.look(-60, 150, 1s) == []
  user.pointer.set_targets([tile("a", 0, 0, 300)])
  expect user.look(-60, 150, 2s) == []
}

test "a hold is on what lay under the corrected cursor, and outlasts the correction" {
  var user = corrected()
  user.pointer.set_targets([tile("next", 120, 120, 60)])
  expect user.look(120, 170, 1s) == [:click("next")]
  user.pointer.set_targets([Target { id: "erase", bounds: Rect(140.0, 0.0, 300.0, 160.0) }])
  expect user.look(200, 170, 3s) == []
  user.pointer.forget_offset()
  expect user.look(200, 170, 3s) == []
  expect user.look(250, 150, 1s) == [:click("erase")]
}
