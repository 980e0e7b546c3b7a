// Checks that nothing under the last action fires until the gaze has clearly left.
import dwell { Drop, Point, Rect, Target }
import ../user { User, tile }

// Clicks Next at (150, 150), and goes on staring while a large Erase replaces it.
fn staring_at_erase() -> User {
  var user = User([tile("next", 120, 120, 60)])
  expect user.timed(150, 150, 1s) == [(710ms, :click("next"))]
  user.pointer.set_targets([tile("erase", 0, 0, 300)])
  user
}

test "a target that appears under a stare is held until the gaze has clearly left" {
  var user = staring_at_erase()
  expect user.look(200, 150, 5s) == [] and user.frame?.is_spent == true and user.rings() == ""
  expect user.look(150, 280, 200ms) == []
  expect user.timed(200, 150, 1s) == [(6820ms, :click("erase"))]
}

test "a hold ends more than 80 pixels from the action, even within the target" {
  var near = staring_at_erase(), far = staring_at_erase()
  expect near.look(230, 150, 5s) == []
  expect far.timed(231, 150, 5s) == [(1710ms, :click("erase"))]
}

test "a menu item that opens beside its button isn't held" {
  menu = tile("menu", 120, 120, 60)
  var user = User([menu])
  expect user.look(150, 150, 1s) == [:click("menu")]
  user.pointer.set_targets([menu, Target { id: "item", bounds: Rect(180.0, 120.0, 200.0, 60.0) }])
  expect user.timed(210, 150, 1s) == [(1710ms, :click("item"))]
}

test "an item that was just picked up isn't dropped in the zone around it" {
  var user = User([
    Target { ..tile("board", 0, 0, 600), role: :drop_zone },
    Target { ..tile("pin", 135, 135, 30), role: :draggable },
  ])

  expect user.look(150, 150, 1s) == [:pick_up("pin")]
  expect user.look(210, 150, 5s) + user.look(400, 150, 200ms) == []
  drop = Drop { item: "pin", zone: "board", at: Point(210.0, 150.0) }
  expect user.timed(210, 150, 1s) == [(6910ms, :drop(drop))]
}

test "the page that was already under a clicked button is held" {
  var user = User([tile("page", 0, 0, 600), tile("ok", 120, 120, 60)])
  expect user.look(150, 150, 1s) == [:click("ok")]
  expect user.look(210, 150, 5s) == []
  expect user.timed(400, 150, 1s) == [(6710ms, :click("page"))]
}

// Whether a target with these edges is held, for a look this far from a click at (150, 150).
fn is_held(left: F64, top: F64, right: F64, bottom: F64, across: Int, down: Int) -> Bool {
  var user = staring_at_erase()
  user.pointer.set_targets([Target { id: "new", bounds: Rect { left, top, right, bottom } }])
  user.look(150 + across, 150 + down, 2s) == []
}

test is_held {
  150.0, 0.0, 300.0, 300.0, 60, 0 => true
  150.5, 0.0, 300.0, 300.0, 60, 0 => false
  0.0, 150.0, 300.0, 300.0, 0, 60 => true
  0.0, 150.5, 300.0, 300.0, 0, 60 => false
  0.0, 0.0, 150.0, 300.0, -60, 0  => true
  0.0, 0.0, 149.5, 300.0, -60, 0  => false
  0.0, 0.0, 300.0, 150.0, 0, -60  => true
  0.0, 0.0, 300.0, 149.5, 0, -60  => false
}

test "a target is only held while it lies under the action" {
  var user = staring_at_erase()
  beside = Target { id: "erase", bounds: Rect(180.0, 0.0, 300.0, 300.0) }
  user.pointer.set_targets([beside])
  expect user.look(210, 150, 700ms) == [] and user.rings() == "erase 98"
  user.pointer.set_targets([tile("erase", 0, 0, 300)])
  expect user.look(210, 150, 5s) == [] and user.rings() == ""
  user.pointer.set_targets([beside])
  expect user.look(210, 150, 1s) == [:click("erase")]
}

test "no wait, loss, restart, rest or burst of noise ends a hold" {
  var user = staring_at_erase()
  match each(0..6) {
    0 => _ = user.look(200, 150, 10m)
    1 => _ = user.blink(5s)
    2 => user.pointer.restart_tracking()
    3 => _ = user.pointer.rest() + user.pointer.wake()
    4 => _ = user.look(500, 150, 90ms)
    else => for step in 0..50 { _ = user.look(400 + step * 50, 700, 10ms) }
  }

  expect user.look(200, 150, 3s) + user.look(150, 150, 3s) == []
}

test "the next action replaces a hold with its own" {
  var user = staring_at_erase()
  left = Target { id: "left", bounds: Rect(0.0, 0.0, 160.0, 300.0) }
  user.pointer.set_targets([left, Target { id: "item", bounds: Rect(180.0, 120.0, 60.0, 60.0) }])
  expect user.look(210, 150, 1s) == [:click("item")]
  user.pointer.set_targets([left, Target { id: "right", bounds: Rect(180.0, 0.0, 300.0, 300.0) }])
  expect user.look(270, 150, 3s) == []
  expect user.look(150, 150, 1s) == [:click("left")]
}

test "asking for magnification holds what appears under it" {
  var user = User([tile("a", 0, 0), tile("b", 100, 0)])
  expect user.look(100, 50, 1s) is [:magnify(_)]
  user.pointer.set_targets([tile("a", 0, 0, 300)])
  expect user.look(160, 50, 5s) == []
  expect user.look(210, 50, 710ms) == [:click("a")]
}

test "a look between a held target and another still asks for magnification" {
  var user = staring_at_erase()
  user.pointer.set_targets([tile("erase", 0, 0, 210), tile("other", 210, 100)])
  expect user.timed(210, 150, 5s) is [(at, :magnify(request))]
    and at == 1710ms
    and request.between == ["erase", "other"]
}

test "a look at a held target counts as a look away from the one that fired" {
  var user = User([tile("page", 0, 0, 600), tile("ok", 120, 120, 60)])
  expect user.look(150, 150, 1s) + user.look(210, 150, 1s) == [:click("ok")]
  expect user.look(255, 150, 110ms) + user.look(150, 150, 710ms) == [:click("ok")]
}
