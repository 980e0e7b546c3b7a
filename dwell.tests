import ./user { User, card_dropped_at, carrying_the_card, desk, tile, two_buttons }

test "a steady look fills a ring and then clicks" {
  var user = two_buttons()
  expect user.look(40, 60, 410ms) == []
  ring = Ring { target: "a", purpose: :activate, center: Point(50.0, 50.0), progress: 0.5 }
  expect user.frame?.rings == [ring]
  expect user.frame?.cursor == Point(40.0, 60.0)
  expect user.look(40, 60, 290ms) == []
  expect user.look(40, 60, 10ms) == [:click("a")] and user.rings() == ""
}

test "looking at nothing does nothing" {
  var user = two_buttons()
  expect user.look(200, 50, 3s) == [] and user.rings() == ""
}

test "a target can have its own dwell" {
  var user = User([Target { ..tile("erase", 0, 0), dwell: 2s }])
  expect user.look(50, 50, 2100ms) == []
  expect user.look(50, 50, 10ms) == [:click("erase")]
}

test "a glance away drains some of the progress" {
  var user = two_buttons()
  _ = user.look(50, 50, 650ms)
  expect user.rings() == "a 90"
  expect user.look(350, 50, 220ms) == [] and user.rings() == "a 50, b 18"
}

test "progress drains while the gaze is jumping" {
  var user = two_buttons()
  _ = user.look(50, 50, 650ms)
  for step in 0..10 { _ = user.look(1000 + step * 100, 700, 10ms) }
  expect user.frame?.motion == :wavering and user.rings() == "a 90"
  for step in 10..25 { _ = user.look(1000 + step * 100, 700, 10ms) }
  expect user.frame?.motion == :jumping and user.rings() == "a 40"
}

test "short visits with searching in between never add up to a click" {
  var user = two_buttons()
  for _ in 0..20 {
    expect user.look(50, 50, 400ms) == []
    for step in 0..50 { expect user.look(1000 + step * 100, 700, 10ms) == [] }
  }
}

test "glancing between two targets chooses neither" {
  var user = two_buttons()
  glance = each(150ms, 300ms, 600ms)
  for _ in 0..30 {
    expect user.look(50, 50, glance) + user.look(350, 50, glance) == []
  }
}

test "progress follows a target through a new layout, and goes when the target does" {
  var user = two_buttons()
  _ = user.look(50, 50, 400ms)
  user.pointer.set_targets([tile("b", 300, 0), tile("a", 10, 10)])
  expect user.look(50, 50, 10ms) == [] and user.rings() == "a 50"
  user.pointer.set_targets([tile("c", 10, 10)])
  expect user.look(50, 50, 60ms) == [] and user.rings() == "c 10"
}

test "a ring is no more than full when a new layout shortens its dwell" {
  var user = two_buttons()
  _ = user.look(50, 50, 650ms)
  user.pointer.set_targets([Target { ..tile("a", 0, 0), dwell: 100ms }])
  expect user.blink(10ms) == [] and user.rings() == "a 100"
  expect user.look(50, 50, 20ms) == [:click("a")]
}

test "a bad layout is refused" {
  var pointer = Pointer()
  expect pointer.set_targets([tile("a", 0, 0), tile("a", 300, 0)]) fails :duplicate_id("a")
  bounds = Rect(0.0, 0.0, each(0.0, -1.0, 0.0 / 0.0, F64.infinity()), 10.0)
  expect pointer.set_targets([Target { id: "flat", bounds }]) fails :no_area("flat")
}

test "time can only go back if tracking is restarted" {
  var user = two_buttons()
  _ = user.look(50, 50, 700ms)
  user.now = 0s
  expect user.look(50, 50, 10ms) fails OutOfOrder { at: 10ms, previous: 700ms }
  user.pointer.restart_tracking()
  expect user.look(50, 50, 700ms) == []
  expect user.look(50, 50, 10ms) == [:click("a")]
}

test "restarting the tracker clears all progress" {
  var user = two_buttons()
  _ = user.look(50, 50, 700ms)
  user.pointer.restart_tracking()
  expect user.pointer.charges.entries == []
  expect user.look(50, 50, 10ms) == [] and user.rings() == ""
}

test "following a moving target clicks it once" {
  var user = User([]), actions = List<Action>()
  for x in 0..500 {
    user.pointer.set_targets([tile("duck", x, 0)])
    actions += user.look(x + 50, 50, 10ms)
  }

  expect actions == [:click("duck")]
}

test "a target that fired and then moved is remembered where it went" {
  var user = User([tile("a", 0, 0)])
  expect user.look(50, 50, 1s) == [:click("a")]
  user.pointer.set_targets([tile("a", 500, 0)])
  expect user.look(550, 50, 1s) == []

  // It's replaced where it now stands, or vanishes for a while.
  user.pointer.set_targets(each([tile("twin", 500, 0)], []))
  expect user.look(550, 50, 2s) == []
  user.pointer.set_targets([tile("a", 500, 0)])
  expect user.look(550, 50, 2s) == []
}

test "what takes the old place of a target that fired and moved is a new target" {
  var user = User([tile("a", 0, 0, 300)])
  expect user.look(50, 50, 1s) == [:click("a")]
  user.pointer.set_targets([tile("a", 500, 0, 300), tile("b", 0, 0, 300)])
  expect user.look(250, 250, 710ms) == [:click("b")]
}

test "a small button on a page that was clicked can still be magnified" {
  var user = User([tile("page", 0, 0, 1000), tile("close", 900, 0, 18)])
  expect user.look(100, 100, 1s) + user.look(500, 900, 5s) == [:click("page")]
  expect user.look(909, 9, 710ms) is [:magnify(request)] and request.between == ["page", "close"]
}

// Clicks a page this far to the left of its small button, and then stares at that button.
fn magnifies_from(distance: Int) -> Bool {
  var user = User([tile("page", 0, 0, 1000), tile("close", 900, 0, 18)])
  expect user.look(909 - distance, 9, 1s) == [:click("page")]
  user.look(909, 9, 5s) is [:magnify(_)]
}

test magnifies_from {
  80 => false
  81 => true
}

fn two_neighbors() -> User {
  User([tile("a", 0, 0), tile("b", 100, 0), tile("far", 900, 0)])
}

test "a look between two neighbors asks once for magnification" {
  var user = two_neighbors()
  expect user.look(100, 50, 410ms) == [] and user.rings() == "a 50?, b 50?"
  area = Rect(20.0, -30.0, 160.0, 160.0)
  expect user.look(100, 50, 10s) == [:magnify(Magnification { between: ["a", "b"], area })]
}

test "the magnified layout lets the user choose" {
  var user = two_neighbors()
  [:magnify(request)] = user.look(100, 50, 1s) else panic("it should ask")
  layout = request.layout(user.pointer.targets, Rect(0.0, 0.0, 480.0, 480.0))
  expect layout == [
    Target { id: "a", bounds: Rect(0.0, 90.0, 240.0, 300.0) },
    Target { id: "b", bounds: Rect(240.0, 90.0, 240.0, 300.0) },
  ]

  // The look that asked is now well within reach of a, and mustn't choose it.
  user.pointer.set_targets(layout)
  expect user.look(100, 70, 2s) == []
  expect user.look(360, 240, 1s) == [:click("b")]
}

test "a look at a corner names all four neighbors" {
  var user = User([tile("a", 0, 0), tile("b", 100, 0), tile("c", 0, 100), tile("d", 100, 100)])
  expect user.look(100, 100, 410ms) == [] and user.rings() == "a 50?, b 50?, c 50?, d 50?"
  expect user.look(100, 100, 1s) is [:magnify(request)] and request.between == ["a", "b", "c", "d"]
}

test "the magnified area is around the cursor, after its correction" {
  var user = User([tile("a", 0, 0), tile("b", 100, 0)], Settings { learning_rate: 1.0 })
  expect user.look(20, 70, 1s) == [:click("a")] and user.pointer.confirm("a")
  area = Rect(20.0, -30.0, 160.0, 160.0)
  expect user.look(500, 500, 200ms) == []
  expect user.look(70, 70, 1s) == [:magnify(Magnification { between: ["a", "b"], area })]
}

test "a target's own dwell neither delays nor hastens magnification" {
  dwell: Dwell = each(100ms, 2s)
  var user = User([Target { ..tile("a", 0, 0), dwell }, Target { ..tile("b", 100, 0), dwell }])
  expect user.look(100, 50, 410ms) == [] and user.rings() == "a 50?, b 50?"
  expect user.look(100, 50, 290ms) == []
  expect user.look(100, 50, 10ms) is [:magnify(_)]
}

test "a magnified target keeps its role, and its own dwell, interval and limit" {
  request = Magnification { between: ["a", "b"], area: Rect(20.0, -30.0, 160.0, 160.0) }
  target = Target {
    ..tile("a", 0, 0),
    role: each(Role.all),
    dwell: 2s,
    repeat_interval: 50ms,
    repeat_limit: 3,
  }

  expect request.layout([target], Rect(100.0, 200.0, 480.0, 320.0))
    == [Target { ..target, bounds: Rect(100.0, 260.0, 240.0, 200.0) }]
}

test "time between two neighbors doesn't count toward clicking either" {
  var user = two_neighbors()
  expect user.look(100, 50, 600ms) + user.look(40, 50, 700ms) == []
  expect user.look(40, 50, 10ms) == [:click("a")]
}

test "a look that hovers on the edge of being clear still gets an answer" {
  var user = two_neighbors(), actions = List<Action>()
  for _ in 0..10 {
    actions += user.look(80, 50, 100ms) + user.look(100, 50, 100ms)
  }

  expect actions.size == 1
}

fn with_rest_button() -> User {
  User([
    tile("a", 0, 0),
    tile("b", 100, 0),
    Target { ..tile("rest", 0, 300), role: :rest },
    Target { ..tile("wake", 300, 300), role: :wake },
    tile("beside wake", 400, 300),
  ])
}

test "in rest mode only the wake target fires, after a longer dwell" {
  var user = with_rest_button()
  expect user.look(350, 350, 3s) == []
  expect user.look(50, 350, 1s) == [:rest] and user.pointer.mode == :resting
  for (x, y) in [(50, 50), (100, 50), (50, 350), (470, 350)] {
    expect user.look(x, y, 3s) == [] and user.rings() == ""
  }

  expect user.look(350, 350, 1600ms) == []
  expect user.look(350, 350, 10ms) == [:wake] and user.pointer.mode == :pointing
  expect user.look(50, 50, 1s) == [:click("a")]
}

test "a neighbor doesn't get in the way of waking" {
  var user = with_rest_button()
  _ = user.pointer.rest()
  expect user.look(400, 350, 2s) == [:wake]
}

test "rest and wake can share a place, and a stare doesn't flip between them" {
  rest = Target { ..tile("rest", 0, 0), role: :rest }
  var user = User([rest, Target { ..rest, id: "wake", role: :wake }])
  expect user.look(20, 20, 5s) + user.look(80, 80, 5s) == [:rest]
  expect user.look(500, 500, 200ms) + user.look(20, 20, 5s) + user.look(80, 80, 5s) == [:wake]
}

test "the caller can rest and wake, which drops any progress" {
  var user = with_rest_button()
  _ = user.look(50, 50, 700ms)
  expect user.pointer.rest() == [:rest] and user.pointer.rest() == []
  expect user.pointer.wake() == [:wake] and user.pointer.wake() == []
  expect user.look(50, 50, 60ms) == [] and user.rings() == "a 10"
}

test "progress isn't carried over to a target's new role" {
  var user = two_buttons()
  _ = user.look(50, 50, 700ms)
  user.pointer.set_targets([Target { ..tile("a", 0, 0), role: :rest }])
  expect user.look(50, 50, 60ms) == [] and user.rings() == "a 10"
}

test "there can only be one wake target" {
  wake = Target { ..tile("wake", 0, 0), role: :wake }
  var pointer = Pointer()
  expect pointer.set_targets([wake, Target { ..wake, id: "too" }]) fails :second_wake_target("too")
}

test "lone samples end neither a drag, nor rest mode, nor a hold" {
  var user = carrying_the_card()
  if each(true, false) { _ = user.pointer.rest() }
  before = (user.pointer.mode, user.pointer.latch)
  for _ in 0..20 {
    user.now += 140ms
    expect user.look(50, 50, 10ms) == [] and user.frame?.cursor == Point(50.0, 50.0)
  }

  expect (user.pointer.mode, user.pointer.latch) == before
}

test "an item is dropped on one of two zones through the magnifier" {
  var user = carrying_the_card()
  zones =
    [tile("left", 300, 0), tile("right", 400, 0)].map(zone => Target { ..zone, role: :drop_zone })
  user.pointer.set_targets(zones)
  [:magnify(request)] = user.look(400, 50, 1s) else panic("it should ask")
  view = Rect(0.0, 200.0, 480.0, 480.0)
  user.pointer.set_targets(request.layout(zones, view))
  [:drop(drop)] = user.look(360, 440, 1s) else panic("it should drop")
  expect drop.item == "card" and drop.zone == "right"
  expect request.on_screen(drop.at, view) == Point(440.0, 50.0)
}

test "a drop in a magnified view maps back to the screen" {
  request = Magnification { between: ["a", "b"], area: Rect(20.0, -30.0, 160.0, 160.0) }
  view = Rect(100.0, 100.0, 480.0, 320.0)
  expect request.on_screen(Point(400.0, 260.0), view) == Point(120.0, 50.0)
  cropped = Magnification { ..request, area: Rect(20.0, 0.0, 160.0, 80.0) }
  expect cropped.on_screen(Point(400.0, 260.0), view) == Point(120.0, 40.0)
}

test "a request from inside a magnified view maps back to the screen" {
  outer = Magnification { between: ["a", "b", "c"], area: Rect(20.0, -30.0, 160.0, 160.0) }
  inner = Magnification { between: ["a", "b"], area: Rect(260.0, 180.0, 160.0, 160.0) }
  expect inner.within(outer, Rect(100.0, 100.0, 640.0, 320.0))
    == Magnification { between: ["a", "b"], area: Rect(60.0, 10.0, 40.0, 80.0) }
}

test "a confirmed choice moves the offset part of the way, once" {
  var user = two_buttons()
  expect not user.pointer.confirm("a")
  expect user.look(70, 10, 1s) == [:click("a")] and user.pointer.offset() == Point(0.0, 0.0)
  expect not user.pointer.confirm("b")
  expect user.pointer.confirm("a") and not user.pointer.confirm("a")
  expect user.pointer.offset() == Point(-5.0, 10.0)
  expect user.look(70, 10, 10ms) == [] and user.frame?.cursor == Point(65.0, 20.0)
  user.pointer.forget_offset()
  expect user.pointer.offset() == Point(0.0, 0.0)
}

// Clicks a target at the origin with a look at this point, and confirms it, 40 times over.
fn trained(width: F64, height: F64, x: Int, y: Int) -> User {
  var user = User([Target { id: "guide", bounds: Rect(0.0, 0.0, width, height) }])
  for _ in 0..40 {
    expect user.look(2000, 2000, 200ms) + user.look(x, y, 1s) == [:click("guide")]
    expect user.pointer.confirm("guide")
  }

  user
}

test "a steady drift is learned, and then the right neighbor is chosen" {
  var user = trained(40.0, 40.0, 55, 20)
  expect user.pointer.offset().distance_to(Point(-35.0, 0.0)) < 0.01
  user.pointer.set_targets([
    Target { id: "meant", bounds: Rect(500.0, 0.0, 40.0, 40.0) },
    Target { id: "next", bounds: Rect(540.0, 0.0, 40.0, 40.0) },
  ])

  expect user.look(555, 20, 1s) == [:click("meant")]
}

test "the offset stays small" {
  expect trained(140.0, 140.0, 0, 140).pointer.offset() == Point(40.0, -40.0)
}

test "a long row only teaches the offset across it" {
  offset = trained(600.0, 40.0, 30, 30).pointer.offset()
  expect offset.x == 0.0 and (offset.y + 10.0).abs() < 0.01
}

test "choosing the lowest of a fan of cards doesn't spoil a perfect tracker's aim" {
  var user = User([tile("low", 0, 0, 140), tile("middle", 50, 0, 140), tile("top", 100, 0, 140)])
  for _ in 0..5 {
    expect user.look(900, 900, 200ms) + user.look(25, 70, 1s) == [:click("low")]
    expect user.pointer.confirm("low")
  }

  expect user.pointer.offset() == Point(0.0, 0.0)
}

// Whether a confirmed choice teaches the offset, with another target over this much of its width.
fn teaches_under(overlap: Int, role: Role, is_on_top: Bool) -> Bool {
  chosen = tile("a", 0, 0)
  other = Target { ..tile("other", 100 - overlap, 0), role }
  var user = User(if is_on_top { [chosen, other] } else { [other, chosen] })
  expect user.look(30, 50, 1s) == [:click("a")] and user.pointer.confirm("a")
  user.pointer.offset() != Point(0.0, 0.0)
}

test teaches_under {
  10, :button, true    => true
  11, :button, true    => false
  50, :button, false   => true
  50, :drop_zone, true => true
}

test "a target that's partly off the screen teaches the offset from its whole bounds" {
  var user = User([Target { id: "row", bounds: Rect(0.0, -100.0, 300.0, 140.0) }])
  expect user.timed(150, 20, 1s) == [(710ms, :click("row"))]
  expect user.pointer.confirm("row") and user.pointer.offset() == Point(0.0, -12.5)
}

type Strip = Int where 30 <= it <= 200
type Edge = left | top | right | bottom

test "a perfect tracker stays accurate, however much of the chosen target shows" (
  shown: Strip,
  edge: Edge,
) {
  shift = F64(shown)
  middle = min(shift, 140.0) / 2.0
  (cover, aim) = match edge {
    :left => (Rect(shift, 0.0, 140.0, 140.0), Point(middle, 70.0))
    :top => (Rect(0.0, shift, 140.0, 140.0), Point(70.0, middle))
    :right => (Rect(-shift, 0.0, 140.0, 140.0), Point(140.0 - middle, 70.0))
    :bottom => (Rect(0.0, -shift, 140.0, 140.0), Point(70.0, 140.0 - middle))
  }

  layout: List<Target> = [tile("card", 0, 0, 140), Target { id: "cover", bounds: cover }]
  var user = User(layout, Settings { learning_rate: 1.0 })
  expect user.hold(aim, 1s) == [:click("card")] and user.pointer.confirm("card")
  expect user.pointer.offset().distance_to(Point(0.0, 0.0)) <= 5.0
}

test "changing the offset doesn't count as looking away" {
  var user = User([tile("a", 0, 0)], Settings { learning_rate: 1.0 })
  expect user.look(10, 10, 1s) == [:click("a")] and user.pointer.confirm("a")
  user.pointer.set_targets([tile("b", 20, 20)])
  expect user.look(10, 10, 3s) == []
}

test "only the latest choice can be confirmed, whatever its role" {
  var user = User([tile("a", 0, 0), Target { ..tile("card", 300, 0), role: :draggable }])
  expect user.look(70, 10, 1s) + user.look(330, 70, 1s) == [:click("a"), :pick_up("card")]
  expect not user.pointer.confirm("a") and user.pointer.offset() == Point(0.0, 0.0)
  expect user.pointer.confirm("card") and user.pointer.offset() == Point(5.0, -5.0)
}

test "a choice from before a new calibration can't be confirmed" {
  var user = two_buttons()
  expect user.look(70, 10, 1s) == [:click("a")]
  user.pointer.forget_offset()
  expect not user.pointer.confirm("a")
}

// A user whose tracker is known to aim 30 pixels left and 20 low.
fn corrected() -> User {
  var user = User([tile("guide", 0, 0)], Settings { learning_rate: 1.0 })
  expect user.look(20, 70, 1s) + user.look(2000, 2000, 200ms) == [:click("guide")]
  expect user.pointer.confirm("guide") and user.pointer.offset() == Point(30.0, -20.0)
  user
}

// The offset after a further confirmed look at (10, 10), in a target of this size.
fn taught_by(width: F64, height: F64) -> Point {
  var user = corrected()
  user.pointer.set_targets([
    Target { id: "a", bounds: Rect(10.0 - width / 2.0, 10.0 - height / 2.0, width, height) },
  ])
  expect user.look(10, 10, 1s) == [:click("a")] and user.pointer.confirm("a")
  user.pointer.offset()
}

test taught_by {
  150.0, 150.0 => Point(0.0, 0.0)
  151.0, 150.0 => Point(30.0, 0.0)
  150.0, 151.0 => Point(0.0, -20.0)
}

test "the cursor is corrected in a jump, in a blink and after a restart" {
  var user = corrected()
  _ = user.blink(500ms)
  expect user.frame?.motion == :blinking and user.frame?.cursor == Point(2030.0, 1980.0)
  _ = user.blink(10ms)
  expect user.frame?.motion == :lost and user.frame?.cursor is none
  user.pointer.restart_tracking()
  _ = user.look(500, 500, 10ms)
  expect user.frame?.motion == :jumping and user.frame?.cursor == Point(530.0, 480.0)
}

test "a drop lands at the corrected cursor" {
  var user = corrected()
  user.pointer.set_targets(desk().pointer.targets)
  expect user.look(20, 70, 1s) == [:pick_up("card")]
  expect user.look(370, 320, 710ms) == card_dropped_at(400.0, 300.0)
}

test "a corrected look that's still within reach of a vanished target hasn't left it" {
  var user = corrected()
  user.pointer.set_targets([tile("a", 0, 0, 300)])
  expect user.look(200, 150, 1s) == [:click("a")]
  user.pointer.set_targets([])
  expect user.look(-60, 150, 1s) == []
  user.pointer.set_targets([tile("a", 0, 0, 300)])
  expect user.look(-60, 150, 2s) == []
}

test "a hold is on what lay under the corrected cursor, and outlasts the correction" {
  var user = corrected()
  user.pointer.set_targets([tile("next", 120, 120, 60)])
  expect user.look(120, 170, 1s) == [:click("next")]
  user.pointer.set_targets([Target { id: "erase", bounds: Rect(140.0, 0.0, 300.0, 160.0) }])
  expect user.look(200, 170, 3s) == []
  user.pointer.forget_offset()
  expect user.look(200, 170, 3s) == []
  expect user.look(250, 150, 1s) == [:click("erase")]
}
