// Tests a plain dwell, its progress and the calls that are refused. Each other subject, such as
// blinks, drags or rest, has a file of that name in tests/.
import ./user { User, carrying_the_card, tile, two_buttons }

test "a steady look fills a ring and then clicks" {
  var user = two_buttons()
  expect user.look(40, 60, 410ms) == []
  ring = Ring { target: "a", purpose: :activate, center: Point(50.0, 50.0), progress: 0.5 }
  expect user.frame?.rings == [ring]
  expect user.frame?.cursor == Point(40.0, 60.0)
  expect user.look(40, 60, 290ms) == []
  expect user.look(40, 60, 10ms) == [:click("a")] and user.rings() == ""
}

test "looking at nothing does nothing" {
  var user = two_buttons()
  expect user.look(200, 50, 3s) == [] and user.rings() == ""
}

test "a target can have its own dwell" {
  var user = User([Target { ..tile("erase", 0, 0), dwell: 2s }])
  expect user.look(50, 50, 2100ms) == []
  expect user.look(50, 50, 10ms) == [:click("erase")]
}

test "a glance away drains some of the progress" {
  var user = two_buttons()
  _ = user.look(50, 50, 650ms)
  expect user.rings() == "a 90"
  expect user.look(350, 50, 220ms) == [] and user.rings() == "a 50, b 18"
}

test "progress drains while the gaze is jumping" {
  var user = two_buttons()
  _ = user.look(50, 50, 650ms)
  for step in 0..10 { _ = user.look(1000 + step * 100, 700, 10ms) }
  expect user.frame?.motion == :wavering and user.rings() == "a 90"
  for step in 10..25 { _ = user.look(1000 + step * 100, 700, 10ms) }
  expect user.frame?.motion == :jumping and user.rings() == "a 40"
}

test "short visits with searching in between never add up to a click" {
  var user = two_buttons()
  for _ in 0..20 {
    expect user.look(50, 50, 400ms) == []
    for step in 0..50 { expect user.look(1000 + step * 100, 700, 10ms) == [] }
  }
}

test "glancing between two targets chooses neither" {
  var user = two_buttons()
  glance = each(150ms, 300ms, 600ms)
  for _ in 0..30 {
    expect user.look(50, 50, glance) + user.look(350, 50, glance) == []
  }
}

test "progress follows a target through a new layout, and goes when the target does" {
  var user = two_buttons()
  _ = user.look(50, 50, 400ms)
  user.pointer.set_targets([tile("b", 300, 0), tile("a", 10, 10)])
  expect user.look(50, 50, 10ms) == [] and user.rings() == "a 50"
  user.pointer.set_targets([tile("c", 10, 10)])
  expect user.look(50, 50, 60ms) == [] and user.rings() == "c 10"
}

test "progress isn't carried over to a target's new role" {
  var user = two_buttons()
  _ = user.look(50, 50, 700ms)
  user.pointer.set_targets([Target { ..tile("a", 0, 0), role: :rest }])
  expect user.look(50, 50, 60ms) == [] and user.rings() == "a 10"
}

test "a ring is no more than full when a new layout shortens its dwell" {
  var user = two_buttons()
  _ = user.look(50, 50, 650ms)
  user.pointer.set_targets([Target { ..tile("a", 0, 0), dwell: 100ms }])
  expect user.blink(10ms) == [] and user.rings() == "a 100"
  expect user.look(50, 50, 20ms) == [:click("a")]
}

test "a bad layout is refused" {
  var pointer = Pointer()
  expect pointer.set_targets([tile("a", 0, 0), tile("a", 300, 0)]) fails :duplicate_id("a")
  bounds = Rect(0.0, 0.0, each(0.0, -1.0, 0.0 / 0.0, F64.infinity()), 10.0)
  expect pointer.set_targets([Target { id: "flat", bounds }]) fails :no_area("flat")
}

test "time can only go back if tracking is restarted" {
  var user = two_buttons()
  _ = user.look(50, 50, 700ms)
  user.now = 0s
  expect user.look(50, 50, 10ms) fails OutOfOrder { at: 10ms, previous: 700ms }
  user.pointer.restart_tracking()
  expect user.look(50, 50, 700ms) == []
  expect user.look(50, 50, 10ms) == [:click("a")]
}

// These two read a Pointer's private fields, which only this file can.

test "restarting the tracker clears all progress" {
  var user = two_buttons()
  _ = user.look(50, 50, 700ms)
  user.pointer.restart_tracking()
  expect user.pointer.charges.entries == []
  expect user.look(50, 50, 10ms) == [] and user.rings() == ""
}

test "lone samples end neither a drag, nor rest mode, nor a hold" {
  var user = carrying_the_card()
  if each(true, false) { _ = user.pointer.rest() }
  before = (user.pointer.mode, user.pointer.latch)
  for _ in 0..20 {
    user.now += 140ms
    expect user.look(50, 50, 10ms) == [] and user.frame?.cursor == Point(50.0, 50.0)
  }

  expect (user.pointer.mode, user.pointer.latch) == before
}
