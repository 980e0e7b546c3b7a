// Checks that one look acts once, and what it takes to look away. holds.tests has what lies under
// the action.
import dwell { Distance, Rect, Settings, Target }
import ../user { User, tile, two_buttons }

test "a stare clicks once, and looking away and back clicks again" {
  var user = two_buttons()
  expect user.look(50, 50, 10s) == [:click("a")] and user.frame?.is_spent == true
  expect user.look(each(200, 350), 50, 150ms) == [] and user.frame?.is_spent == false
  expect user.look(50, 50, 10s) == [:click("a")]
}

test "no blink, loss, restart or burst of noise turns a stare into two clicks" {
  var user = two_buttons()
  expect user.look(50, 50, 1s) == [:click("a")]
  match each(0..5) {
    0 => _ = user.blink(200ms)
    1 => _ = user.blink(5s)
    2 => user.pointer.restart_tracking()
    3 => _ = user.look(350, 50, 90ms)
    else => for step in 0..50 { _ = user.look(200 + step * 50, 700, 10ms) }
  }

  expect user.look(50, 50, 3s) == []
}

test "wandering over a large target clicks it once" {
  var user = User([Target { id: "page", bounds: Rect(0.0, 0.0, 800.0, 600.0) }])
  expect user.look(50, 50, 1s) == [:click("page")]
  expect user.look(700, 500, 1s) + user.look(820, 100, 1s) + user.look(50, 50, 1s) == []
}

test "what appears under a look that has clicked isn't clicked too" {
  var user = User([tile("next", 0, 0)])
  expect user.look(20, 20, 1s) == [:click("next")]
  user.pointer.set_targets([tile("erase", 5, 5)])
  expect user.look(20, 20, 3s) == []
  user.pointer.set_targets([tile("erase", 0, 0)])
  expect user.look(80, 80, 3s) == []
}

test "a target that vanishes for a moment isn't clicked again" {
  var user = User([tile("a", 0, 0)])
  expect user.look(20, 20, 1s) == [:click("a")]
  user.pointer.set_targets([])
  expect user.look(80, 80, 1s) == []
  user.pointer.set_targets([tile("a", 0, 0)])
  expect user.look(80, 80, 3s) == []
}

test "a live tip that comes and goes under a stare counts as a look away" {
  send = Target { id: "send", bounds: Rect(0.0, 0.0, 300.0, 60.0) }
  var user = User([send])
  expect user.timed(50, 30, 1s) + user.timed(150, 30, 1s) == [(710ms, :click("send"))]
  user.pointer.set_targets([send, tile("tip", 120, 0, 60)])
  expect user.look(150, 30, 600ms) == []
  user.pointer.set_targets([send])
  expect user.timed(150, 30, 2s) == [(3200ms, :click("send"))]
}

test "the user can come back to where they clicked, for something new" {
  page = Target { id: "page", bounds: Rect(0.0, 0.0, 800.0, 600.0) }
  var user = User([page])
  expect user.look(50, 50, 1s) == [:click("page")]
  user.pointer.set_targets([page, tile("popup", 0, 0)])
  expect user.look(50, 50, 2s) + user.look(500, 500, 1s) == []
  expect user.look(50, 50, 1s) == [:click("popup")]
}

test "a head that turns slowly to the next target clicks that one too" {
  var user = User([tile("a", 0, 0), tile("b", 100, 0)])
  var actions = user.look(50, 50, 1s)
  for x in 50..150 { actions += user.look(x, 50, 20ms) }
  expect actions + user.look(150, 50, 1s) == [:click("a"), :click("b")]
}

// Clicks at (30, y), glances this far to the right, and comes back. A glance settles in 110 ms.
// A y of 30 is on the target's edge, which holds it, and 31 is just outside.
fn clicks_again_after(y: Int, distance: Int, glance: Duration) -> Bool {
  var user = User([tile("a", 15, 0, 30)])
  expect user.look(30, y, 1s) == [:click("a")]
  expect user.look(30 + distance, y, glance) == []
  user.look(30, y, 3s) == [:click("a")]
}

test clicks_again_after {
  30, 45, 5s    => false
  30, 46, 700ms => false
  30, 46, 710ms => false
  30, 80, 700ms => false
  30, 80, 710ms => false
  30, 81, 100ms => false
  30, 81, 110ms => true
  31, 44, 5s    => false
  31, 46, 700ms => false
  31, 46, 710ms => true
  31, 80, 700ms => false
  31, 80, 710ms => true
  31, 81, 100ms => false
  31, 81, 110ms => true
}

test "a stare that slips onto the next key and back, however often, doesn't click again" {
  var user = User([tile("a", 0, 0, 60), tile("b", 60, 0, 60)])
  expect user.look(30, 30, 1s) == [:click("a")]
  for _ in 0..10 {
    expect user.look(75, 30, 410ms) == [] and user.rings() == "b 50"
    expect user.frame?.is_spent == false
    expect user.look(30, 30, 1s) == [] and user.rings() == "" and user.frame?.is_spent == true
  }
}

test "moving on to the next key takes no longer than a first look, and frees the first key" {
  var user = User([tile("a", 0, 0, 60), tile("b", 60, 0, 60)])
  expect user.look(30, 30, 710ms) == [:click("a")]
  expect user.look(90, 30, 710ms) == [:click("b")]
  expect user.look(30, 30, 710ms) == [:click("a")]
}

test "slipping off a large target, far from where it was clicked, doesn't click it again" {
  var user = User([tile("page", 0, 0, 600), tile("b", 600, 0)])
  expect user.look(50, 50, 1s) == [:click("page")]
  for _ in 0..10 {
    expect user.look(570, 50, 1s) + user.look(630, 50, 400ms) == []
  }

  expect user.look(570, 50, 1s) + user.look(660, 50, 200ms) == []
  expect user.look(570, 50, 1s) == [:click("page")]
}

test "a stare that slips away and back doesn't click what appeared under it" {
  var user = User([tile("next", 0, 0)])
  expect user.look(20, 20, 1s) == [:click("next")]
  user.pointer.set_targets([tile("erase", 0, 0, 50)])
  for _ in 0..10 {
    expect user.look(20, 90, 400ms) + user.look(20, 20, 1s) == []
  }
}

test "the slips of a stare don't add up to a click on a large target that appeared under it" {
  var user = User([tile("next", 0, 0)])
  expect user.look(50, 50, 1s) == [:click("next")]
  user.pointer.set_targets([tile("erase", 0, 0, 200)])
  for _ in 0..10 {
    expect user.look(95, 50, 250ms) + user.look(50, 50, 10s) == []
  }
}

// Clicks one of two touching buttons, and then stares at the center of the other.
fn clicks_the_next_button(side: Int, look_radius: Distance) -> Bool {
  var user = User([tile("a", 0, 0, side), tile("b", side, 0, side)], Settings { look_radius })
  expect user.look(side / 2, side / 2, 1s) == [:click("a")]
  actions = user.look(side + side / 2, side / 2, 5s)
  expect user.frame?.is_spent == true and (actions == [] or actions == [:click("b")])
  actions != []
}

// A move of no more than the look radius can't be told from a stare that wanders.
test clicks_the_next_button {
  30, 40.0 => false
  40, 40.0 => false
  42, 40.0 => true
  30, 25.0 => true
}

test "a button that's too near the last click can be clicked after a glance away" {
  var user = User([tile("a", 0, 0, 30), tile("b", 30, 0, 30)])
  expect user.look(15, 15, 1s) + user.look(45, 15, 5s) == [:click("a")]
  expect user.rings() == ""
  expect user.look(15, 100, 110ms) + user.look(45, 15, 710ms) == [:click("b")]
}

test "a look between the target that fired and its neighbor does nothing until the user has left" {
  var user = User([tile("a", 0, 0), tile("b", 100, 0)])
  expect user.look(20, 50, 1s) + user.look(100, 50, 5s) == [:click("a")]
  expect user.frame?.is_spent == true
  expect user.look(100, 200, 110ms) + user.look(100, 50, 710ms) is [:magnify(_)]
}

test "passing over a small button doesn't let the page under it be clicked again" {
  var user = User([tile("page", 0, 0, 1000), tile("close", 900, 0, 18)])
  expect user.look(100, 100, 1s) + user.look(909, 9, 600ms) + user.look(100, 100, 5s)
    == [:click("page")]
}
