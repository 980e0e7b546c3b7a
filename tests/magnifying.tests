// Looks between neighbors, and chooses in the magnified view.
import dwell { Action, Dwell, Magnification, Point, Rect, Role, Settings, Target }
import ../user { User, carrying_the_card, tile }

fn two_neighbors() -> User {
  User([tile("a", 0, 0), tile("b", 100, 0), tile("far", 900, 0)])
}

test "a look between two neighbors asks once for magnification" {
  var user = two_neighbors()
  expect user.look(100, 50, 410ms) == [] and user.rings() == "a 50?, b 50?"
  area = Rect(20.0, -30.0, 160.0, 160.0)
  expect user.look(100, 50, 10s) == [:magnify(Magnification { between: ["a", "b"], area })]
}

test "the magnified layout lets the user choose" {
  var user = two_neighbors()
  [:magnify(request)] = user.look(100, 50, 1s) else panic("it should ask")
  layout = request.layout(user.pointer.targets, Rect(0.0, 0.0, 480.0, 480.0))
  expect layout == [
    Target { id: "a", bounds: Rect(0.0, 90.0, 240.0, 300.0) },
    Target { id: "b", bounds: Rect(240.0, 90.0, 240.0, 300.0) },
  ]

  // The look that asked is now well within reach of a, and mustn't choose it.
  user.pointer.set_targets(layout)
  expect user.look(100, 70, 2s) == []
  expect user.look(360, 240, 1s) == [:click("b")]
}

test "a look at a corner names all four neighbors" {
  var user = User([tile("a", 0, 0), tile("b", 100, 0), tile("c", 0, 100), tile("d", 100, 100)])
  expect user.look(100, 100, 410ms) == [] and user.rings() == "a 50?, b 50?, c 50?, d 50?"
  expect user.look(100, 100, 1s) is [:magnify(request)] and request.between == ["a", "b", "c", "d"]
}

test "the magnified area is around the cursor, after its correction" {
  var user = User([tile("a", 0, 0), tile("b", 100, 0)], Settings { learning_rate: 1.0 })
  expect user.look(20, 70, 1s) == [:click("a")] and user.pointer.confirm("a")
  area = Rect(20.0, -30.0, 160.0, 160.0)
  expect user.look(500, 500, 200ms) == []
  expect user.look(70, 70, 1s) == [:magnify(Magnification { between: ["a", "b"], area })]
}

test "a target's own dwell neither delays nor hastens magnification" {
  dwell: Dwell = each(100ms, 2s)
  var user = User([Target { ..tile("a", 0, 0), dwell }, Target { ..tile("b", 100, 0), dwell }])
  expect user.look(100, 50, 410ms) == [] and user.rings() == "a 50?, b 50?"
  expect user.look(100, 50, 290ms) == []
  expect user.look(100, 50, 10ms) is [:magnify(_)]
}

test "a magnified target keeps its role, and its own dwell, interval and limit" {
  request = Magnification { between: ["a", "b"], area: Rect(20.0, -30.0, 160.0, 160.0) }
  target = Target {
    ..tile("a", 0, 0),
    role: each(Role.all),
    dwell: 2s,
    repeat_interval: 50ms,
    repeat_limit: 3,
  }

  expect request.layout([target], Rect(100.0, 200.0, 480.0, 320.0))
    == [Target { ..target, bounds: Rect(100.0, 260.0, 240.0, 200.0) }]
}

test "time between two neighbors doesn't count toward clicking either" {
  var user = two_neighbors()
  expect user.look(100, 50, 600ms) + user.look(40, 50, 700ms) == []
  expect user.look(40, 50, 10ms) == [:click("a")]
}

test "a look that hovers on the edge of being clear still gets an answer" {
  var user = two_neighbors(), actions = List<Action>()
  for _ in 0..10 {
    actions += user.look(80, 50, 100ms) + user.look(100, 50, 100ms)
  }

  expect actions.size == 1
}

test "a small button on a page that was clicked can still be magnified" {
  var user = User([tile("page", 0, 0, 1000), tile("close", 900, 0, 18)])
  expect user.look(100, 100, 1s) + user.look(500, 900, 5s) == [:click("page")]
  expect user.look(909, 9, 710ms) is [:magnify(request)] and request.between == ["page", "close"]
}

// Clicks a page this far to the left of its small button, and then stares at that button.
fn magnifies_from(distance: Int) -> Bool {
  var user = User([tile("page", 0, 0, 1000), tile("close", 900, 0, 18)])
  expect user.look(909 - distance, 9, 1s) == [:click("page")]
  user.look(909, 9, 5s) is [:magnify(_)]
}

test magnifies_from {
  80 => false
  81 => true
}

test "an item is dropped on one of two zones through the magnifier" {
  var user = carrying_the_card()
  zones =
    [tile("left", 300, 0), tile("right", 400, 0)].map(zone => Target { ..zone, role: :drop_zone })
  user.pointer.set_targets(zones)
  [:magnify(request)] = user.look(400, 50, 1s) else panic("it should ask")
  view = Rect(0.0, 200.0, 480.0, 480.0)
  user.pointer.set_targets(request.layout(zones, view))
  [:drop(drop)] = user.look(360, 440, 1s) else panic("it should drop")
  expect drop.item == "card" and drop.zone == "right"
  expect request.on_screen(drop.at, view) == Point(440.0, 50.0)
}

test "a drop in a magnified view maps back to the screen" {
  request = Magnification { between: ["a", "b"], area: Rect(20.0, -30.0, 160.0, 160.0) }
  view = Rect(100.0, 100.0, 480.0, 320.0)
  expect request.on_screen(Point(400.0, 260.0), view) == Point(120.0, 50.0)
  cropped = Magnification { ..request, area: Rect(20.0, 0.0, 160.0, 80.0) }
  expect cropped.on_screen(Point(400.0, 260.0), view) == Point(120.0, 40.0)
}

test "a request from inside a magnified view maps back to the screen" {
  outer = Magnification { between: ["a", "b", "c"], area: Rect(20.0, -30.0, 160.0, 160.0) }
  inner = Magnification { between: ["a", "b"], area: Rect(260.0, 180.0, 160.0, 160.0) }
  expect inner.within(outer, Rect(100.0, 100.0, 640.0, 320.0))
    == Magnification { between: ["a", "b"], area: Rect(60.0, 10.0, 40.0, 80.0) }
}
