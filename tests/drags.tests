// Picks items up, and drops them or puts them back.
import dwell { Action, Drop, Point, Target }
import ../user { User, card_dropped_at, carrying_the_card, desk, tile }

test "one dwell picks up, and a second drops" {
  var user = carrying_the_card()
  expect user.look(400, 300, 5s) == card_dropped_at(400.0, 300.0)
  expect user.pointer.mode == :pointing
}

test "a drop takes no longer if the layout is set on every frame" {
  var user = carrying_the_card(), actions = List<Action>()
  for _ in 0..71 {
    user.pointer.set_targets(desk().pointer.targets)
    actions += user.look(400, 300, 10ms)
  }

  expect actions == card_dropped_at(400.0, 300.0)
}

test "a drop just outside its zone lands inside it" {
  var user = carrying_the_card()
  expect user.look(820, 300, 1s) == card_dropped_at(800.0, 300.0)
}

test "searching a zone for a place doesn't drop" {
  var user = carrying_the_card()
  for step in 0..6 { expect user.look(200 + step * 100, 300, 500ms) == [] }
  for x in reverse 130..630 { expect user.look(x, 300, 10ms) == [] }
  expect user.look(500, 100, 1s) == card_dropped_at(500.0, 100.0)
}

test "two glances near where the last drag ended don't add up to a drop" {
  var user = carrying_the_card()
  expect user.look(400, 300, 1s) == card_dropped_at(400.0, 300.0)
  expect user.look(50, 50, 1s) == [:pick_up("card")]
  expect user.look(361, 300, 600ms) + user.look(439, 300, 250ms) == []
}

test "a drag ignores buttons and other items, and outlasts a loss of tracking" {
  var user = carrying_the_card()
  expect user.look(1050, 50, 2s) + user.look(1050, 250, 2s) + user.blink(10s) == []
  expect user.look(400, 300, 1s) == card_dropped_at(400.0, 300.0)
}

test "in a drag, a button doesn't shield the zone under it" {
  var user = User([
    Target { ..tile("pin", 0, 0, 60), role: :draggable },
    Target { ..tile("trash", 300, 0, 300), role: :drop_zone },
    tile("help", 400, 100),
  ])

  expect user.timed(30, 30, 1s) == [(710ms, :pick_up("pin"))]
  drop = Drop { item: "pin", zone: "trash", at: Point(450.0, 150.0) }
  expect user.timed(450, 150, 1s) == [(1710ms, :drop(drop))]
}

test "a dropped item isn't picked up again until the user has looked away" {
  var user = carrying_the_card()
  _ = user.look(400, 300, 1s)
  user.pointer.set_targets([Target { ..tile("card", 350, 250), role: :draggable }])
  expect user.look(400, 300, 3s) + user.look(700, 500, 200ms) == []
  expect user.look(400, 300, 1s) == [:pick_up("card")]
}

test "coming back to the item puts it back" {
  var user = carrying_the_card()
  expect user.look(400, 300, 300ms) + user.look(50, 50, 5s) == [:cancel_drag("card")]
  expect user.pointer.mode == :pointing
}

test "resting puts the item back first" {
  var user = carrying_the_card()
  actions = if each(true, false) { user.look(1050, 450, 1s) } else { user.pointer.rest() }
  expect actions == [:cancel_drag("card"), :rest] and user.pointer.mode == :resting
}

test "the caller can cancel a drag, even if the item has left the layout" {
  var user = carrying_the_card()
  user.pointer.set_targets([])
  expect user.pointer.wake() == []
  expect user.pointer.cancel_drag() == [:cancel_drag("card")] and user.pointer.cancel_drag() == []
}
