// Rests and wakes, even through a wake target that's too large to look away from.
import dwell { Pointer, Rect, Role, Target }
import ../user { User, tile }

fn with_rest_button() -> User {
  User([
    tile("a", 0, 0),
    tile("b", 100, 0),
    Target { ..tile("rest", 0, 300), role: :rest },
    Target { ..tile("wake", 300, 300), role: :wake },
    tile("beside wake", 400, 300),
  ])
}

const screen = Target { id: "screen", bounds: Rect(0.0, 0.0, 1920.0, 1080.0), role: :wake }

fn woken_once() -> User {
  var user = User([screen])
  expect user.pointer.rest() == [:rest] and user.timed(900, 500, 2s) == [(1610ms, :wake)]
  user
}

test "in rest mode only the wake target fires, after a longer dwell" {
  var user = with_rest_button()
  expect user.look(350, 350, 3s) == []
  expect user.look(50, 350, 1s) == [:rest] and user.pointer.mode == :resting
  for (x, y) in [(50, 50), (100, 50), (50, 350), (470, 350)] {
    expect user.look(x, y, 3s) == [] and user.rings() == ""
  }

  expect user.look(350, 350, 1600ms) == []
  expect user.look(350, 350, 10ms) == [:wake] and user.pointer.mode == :pointing
  expect user.look(50, 50, 1s) == [:click("a")]
}

test "a neighbor doesn't get in the way of waking" {
  var user = with_rest_button()
  _ = user.pointer.rest()
  expect user.look(400, 350, 2s) == [:wake]
}

test "rest and wake can share a place, and a stare doesn't flip between them" {
  rest = Target { ..tile("rest", 0, 0), role: :rest }
  var user = User([rest, Target { ..rest, id: "wake", role: :wake }])
  expect user.look(20, 20, 5s) + user.look(80, 80, 5s) == [:rest]
  expect user.look(500, 500, 200ms) + user.look(20, 20, 5s) + user.look(80, 80, 5s) == [:wake]
}

test "the caller can rest and wake, which drops any progress" {
  var user = with_rest_button()
  _ = user.look(50, 50, 700ms)
  expect user.pointer.rest() == [:rest] and user.pointer.rest() == []
  expect user.pointer.wake() == [:wake] and user.pointer.wake() == []
  expect user.look(50, 50, 60ms) == [] and user.rings() == "a 10"
}

test "there can only be one wake target" {
  wake = Target { ..tile("wake", 0, 0), role: :wake }
  var pointer = Pointer()
  expect pointer.set_targets([wake, Target { ..wake, id: "too" }]) fails :second_wake_target("too")
}

test "a look elsewhere before the rest frees a wake target that fills the screen" {
  var user = woken_once()
  expect user.look(300, 800, 1s) + user.pointer.rest() == [:rest]
  expect user.timed(900, 500, 2s) == [(4610ms, :wake)]
}

test "so does one during the rest, but the stare that woke doesn't wake again" {
  var user = woken_once()
  expect user.pointer.rest() + user.look(900, 500, 5s) + user.pointer.hit_switch() == [:rest]
  expect user.look(300, 800, 200ms) == [] and user.pointer.hit_switch() == [:wake]
}

fn wakes_again_after(distance: Int, glance: Duration) -> Bool {
  var user = woken_once()
  expect user.pointer.rest() + user.look(900 + distance, 500, glance) == [:rest]
  user.look(900, 500, 2s) == [:wake]
}

test wakes_again_after {
  80, 5s    => false
  81, 100ms => false
  81, 110ms => true
}

test "a button with the same bounds doesn't keep the wake target spent, and isn't freed itself" {
  var user = User([screen, Target { ..screen, id: "page", role: :button }])
  expect user.look(900, 500, 1s) + user.pointer.rest() == [:click("page"), :rest]
  expect user.look(900, 500, 2s) + user.look(300, 800, 200ms) == []
  waking = if each(true, false) { user.look(300, 800, 2s) } else { user.pointer.wake() }
  expect waking + user.look(900, 500, 2s) + user.pointer.hit_switch() == [:wake]
}

test "reading along a wide toggle doesn't undo it, even if it keeps its id" {
  rest = Target { id: "toggle", bounds: Rect(0.0, 0.0, 600.0, 100.0), role: :rest }
  var user = User([rest])
  expect user.look(50, 50, 1s) == [:rest]
  user.pointer.set_targets([Target { ..rest, id: each("toggle", "wake"), role: :wake }])
  expect user.look(300, 50, 3s) + user.look(550, 50, 3s) + user.pointer.hit_switch() == []
  expect user.look(550, 500, 200ms) + user.look(550, 50, 2s) == [:wake]
  user.pointer.set_targets([rest])
  expect user.look(300, 50, 3s) + user.look(50, 50, 3s) + user.pointer.hit_switch() == []
}

test "a toggle that fills the screen only wakes after a look beyond the screen" {
  var user = User([Target { ..screen, id: "rest", role: :rest }, screen])
  expect user.timed(900, 500, 1s) == [(710ms, :rest)]
  expect user.look(300, 800, 3s) + user.pointer.hit_switch() == []
  expect user.timed(2100, 500, 200ms) + user.timed(900, 500, 2s) == [(5810ms, :wake)]
}

type Side = Int where 1 <= it <= 3000
type Place = Int where 0 <= it <= 1000

// The user can only look at a screen of 1,000 pixels square. A rest target is left out, since its
// twin needs a look off it altogether.
test "whatever fired last and however large the wake target is, the eyes alone can wake" (
  width: Side,
  height: Side,
  rounds: List<(Role, Bool, Place, Place)>,
) {
  wake = Target { ..screen, bounds: Rect(0.0, 0.0, F64(width), F64(height)) }
  var user = User([])
  for (role, has_same_id, across, down) in rounds {
    if role is :rest { continue }
    (x, y) = (across % width, down % height)
    user.pointer.set_targets([
      Target { ..wake, id: if has_same_id { "screen" } else { "twin" }, role },
    ])
    _ = user.look(1000, 1000, 200ms) + user.look(x, y, 1s) + user.pointer.rest()
    user.pointer.set_targets([wake])

    // One of two opposite corners is far from the last action, wherever that was.
    expect user.look(0, 0, 200ms) + user.look(1000, 1000, 200ms) + user.look(x, y, 2s) == [:wake]
  }
}
