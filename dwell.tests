import ./user { User, carrying_the_card, tile, two_buttons }

test "a steady look fills a ring and then clicks" {
  var user = two_buttons()
  expect user.look(40, 60, 410ms) == []
  ring = Ring { target: "a", purpose: :activate, center: Point(50.0, 50.0), progress: 0.5 }
  expect user.frame?.rings == [ring]
  expect user.frame?.cursor == Point(40.0, 60.0)
  expect user.look(40, 60, 290ms) == []
  expect user.look(40, 60, 10ms) == [:click("a")] and user.rings() == ""
}

test "looking at nothing does nothing" {
  var user = two_buttons()
  expect user.look(200, 50, 3s) == [] and user.rings() == ""
}

test "a target can have its own dwell" {
  var user = User([Target { ..tile("erase", 0, 0), dwell: 2s }])
  expect user.look(50, 50, 2100ms) == []
  expect user.look(50, 50, 10ms) == [:click("erase")]
}

test "a glance away drains some of the progress" {
  var user = two_buttons()
  _ = user.look(50, 50, 650ms)
  expect user.rings() == "a 90"
  expect user.look(350, 50, 220ms) == [] and user.rings() == "a 50, b 18"
}

test "progress drains while the gaze is jumping" {
  var user = two_buttons()
  _ = user.look(50, 50, 650ms)
  for step in 0..10 { _ = user.look(1000 + step * 100, 700, 10ms) }
  expect user.frame?.motion == :wavering and user.rings() == "a 90"
  for step in 10..25 { _ = user.look(1000 + step * 100, 700, 10ms) }
  expect user.frame?.motion == :jumping and user.rings() == "a 40"
}

test "short visits with searching in between never add up to a click" {
  var user = two_buttons()
  for _ in 0..20 {
    expect user.look(50, 50, 400ms) == []
    for step in 0..50 { expect user.look(1000 + step * 100, 700, 10ms) == [] }
  }
}

test "glancing between two targets chooses neither" {
  var user = two_buttons()
  glance = each(150ms, 300ms, 600ms)
  for _ in 0..30 {
    expect user.look(50, 50, glance) + user.look(350, 50, glance) == []
  }
}

test "progress follows a target through a new layout, and goes when the target does" {
  var user = two_buttons()
  _ = user.look(50, 50, 400ms)
  user.pointer.set_targets([tile("b", 300, 0), tile("a", 10, 10)])
  expect user.look(50, 50, 10ms) == [] and user.rings() == "a 50"
  user.pointer.set_targets([tile("c", 10, 10)])
  expect user.look(50, 50, 60ms) == [] and user.rings() == "c 10"
}

test "a ring is no more than full when a new layout shortens its dwell" {
  var user = two_buttons()
  _ = user.look(50, 50, 650ms)
  user.pointer.set_targets([Target { ..tile("a", 0, 0), dwell: 100ms }])
  expect user.blink(10ms) == [] and user.rings() == "a 100"
  expect user.look(50, 50, 20ms) == [:click("a")]
}

test "a bad layout is refused" {
  var pointer = Pointer()
  expect pointer.set_targets([tile("a", 0, 0), tile("a", 300, 0)]) fails :duplicate_id("a")
  bounds = Rect(0.0, 0.0, each(0.0, -1.0, 0.0 / 0.0, F64.infinity()), 10.0)
  expect pointer.set_targets([Target { id: "flat", bounds }]) fails :no_area("flat")
}

test "time can only go back if tracking is restarted" {
  var user = two_buttons()
  _ = user.look(50, 50, 700ms)
  user.now = 0s
  expect user.look(50, 50, 10ms) fails OutOfOrder { at: 10ms, previous: 700ms }
  user.pointer.restart_tracking()
  expect user.look(50, 50, 700ms) == []
  expect user.look(50, 50, 10ms) == [:click("a")]
}

test "restarting the tracker clears all progress" {
  var user = two_buttons()
  _ = user.look(50, 50, 700ms)
  user.pointer.restart_tracking()
  expect user.pointer.charges.entries == []
  expect user.look(50, 50, 10ms) == [] and user.rings() == ""
}

test "following a moving target clicks it once" {
  var user = User([]), actions = List<Action>()
  for x in 0..500 {
    user.pointer.set_targets([tile("duck", x, 0)])
    actions += user.look(x + 50, 50, 10ms)
  }

  expect actions == [:click("duck")]
}

test "a target that fired and then moved is remembered where it went" {
  var user = User([tile("a", 0, 0)])
  expect user.look(50, 50, 1s) == [:click("a")]
  user.pointer.set_targets([tile("a", 500, 0)])
  expect user.look(550, 50, 1s) == []

  // It's replaced where it now stands, or vanishes for a while.
  user.pointer.set_targets(each([tile("twin", 500, 0)], []))
  expect user.look(550, 50, 2s) == []
  user.pointer.set_targets([tile("a", 500, 0)])
  expect user.look(550, 50, 2s) == []
}

test "what takes the old place of a target that fired and moved is a new target" {
  var user = User([tile("a", 0, 0, 300)])
  expect user.look(50, 50, 1s) == [:click("a")]
  user.pointer.set_targets([tile("a", 500, 0, 300), tile("b", 0, 0, 300)])
  expect user.look(250, 250, 710ms) == [:click("b")]
}

fn with_rest_button() -> User {
  User([
    tile("a", 0, 0),
    tile("b", 100, 0),
    Target { ..tile("rest", 0, 300), role: :rest },
    Target { ..tile("wake", 300, 300), role: :wake },
    tile("beside wake", 400, 300),
  ])
}

test "in rest mode only the wake target fires, after a longer dwell" {
  var user = with_rest_button()
  expect user.look(350, 350, 3s) == []
  expect user.look(50, 350, 1s) == [:rest] and user.pointer.mode == :resting
  for (x, y) in [(50, 50), (100, 50), (50, 350), (470, 350)] {
    expect user.look(x, y, 3s) == [] and user.rings() == ""
  }

  expect user.look(350, 350, 1600ms) == []
  expect user.look(350, 350, 10ms) == [:wake] and user.pointer.mode == :pointing
  expect user.look(50, 50, 1s) == [:click("a")]
}

test "a neighbor doesn't get in the way of waking" {
  var user = with_rest_button()
  _ = user.pointer.rest()
  expect user.look(400, 350, 2s) == [:wake]
}

test "rest and wake can share a place, and a stare doesn't flip between them" {
  rest = Target { ..tile("rest", 0, 0), role: :rest }
  var user = User([rest, Target { ..rest, id: "wake", role: :wake }])
  expect user.look(20, 20, 5s) + user.look(80, 80, 5s) == [:rest]
  expect user.look(500, 500, 200ms) + user.look(20, 20, 5s) + user.look(80, 80, 5s) == [:wake]
}

test "the caller can rest and wake, which drops any progress" {
  var user = with_rest_button()
  _ = user.look(50, 50, 700ms)
  expect user.pointer.rest() == [:rest] and user.pointer.rest() == []
  expect user.pointer.wake() == [:wake] and user.pointer.wake() == []
  expect user.look(50, 50, 60ms) == [] and user.rings() == "a 10"
}

test "progress isn't carried over to a target's new role" {
  var user = two_buttons()
  _ = user.look(50, 50, 700ms)
  user.pointer.set_targets([Target { ..tile("a", 0, 0), role: :rest }])
  expect user.look(50, 50, 60ms) == [] and user.rings() == "a 10"
}

test "there can only be one wake target" {
  wake = Target { ..tile("wake", 0, 0), role: :wake }
  var pointer = Pointer()
  expect pointer.set_targets([wake, Target { ..wake, id: "too" }]) fails :second_wake_target("too")
}

test "lone samples end neither a drag, nor rest mode, nor a hold" {
  var user = carrying_the_card()
  if each(true, false) { _ = user.pointer.rest() }
  before = (user.pointer.mode, user.pointer.latch)
  for _ in 0..20 {
    user.now += 140ms
    expect user.look(50, 50, 10ms) == [] and user.frame?.cursor == Point(50.0, 50.0)
  }

  expect (user.pointer.mode, user.pointer.latch) == before
}
