// Wakes more than once, through a wake target that's too large to look away from.
import dwell { Action, Rect, Role, Target }
import ../user { User }

const screen = Target { id: "screen", bounds: Rect(0.0, 0.0, 1920.0, 1080.0), role: :wake }

fn woken_once() -> User {
  var user = User([screen])
  expect user.pointer.rest() == [:rest] and user.timed(900, 500, 2s) == [(1610ms, :wake)]
  user
}

test "a look elsewhere before the rest frees a wake target that fills the screen" {
  var user = woken_once()
  expect user.look(300, 800, 1s) + user.pointer.rest() == [:rest]
  expect user.timed(900, 500, 2s) == [(4610ms, :wake)]
}

test "so does one during the rest, but the stare that woke doesn't wake again" {
  var user = woken_once()
  expect user.pointer.rest() + user.look(900, 500, 5s) + user.pointer.hit_switch() == [:rest]
  expect user.look(300, 800, 200ms) == [] and user.pointer.hit_switch() == [:wake]
}

fn wakes_again_after(distance: Int, glance: Duration) -> Bool {
  var user = woken_once()
  expect user.pointer.rest() + user.look(900 + distance, 500, glance) == [:rest]
  user.look(900, 500, 2s) == [:wake]
}

test wakes_again_after {
  80, 5s    => false
  81, 100ms => false
  81, 110ms => true
}

test "a button with the same bounds doesn't keep the wake target spent, and isn't freed itself" {
  var user = User([screen, Target { ..screen, id: "page", role: :button }])
  expect user.look(900, 500, 1s) + user.pointer.rest() == [:click("page"), :rest]
  expect user.look(900, 500, 2s) + user.look(300, 800, 200ms) == []
  waking = if each(true, false) { user.look(300, 800, 2s) } else { user.pointer.wake() }
  expect waking + user.look(900, 500, 2s) + user.pointer.hit_switch() == [:wake]
}

test "reading along a wide toggle doesn't undo it, even if it keeps its id" {
  rest = Target { id: "toggle", bounds: Rect(0.0, 0.0, 600.0, 100.0), role: :rest }
  var user = User([rest])
  expect user.look(50, 50, 1s) == [:rest]
  user.pointer.set_targets([Target { ..rest, id: each("toggle", "wake"), role: :wake }])
  expect user.look(300, 50, 3s) + user.look(550, 50, 3s) + user.pointer.hit_switch() == []
  expect user.look(550, 500, 200ms) + user.look(550, 50, 2s) == [:wake]
  user.pointer.set_targets([rest])
  expect user.look(300, 50, 3s) + user.look(50, 50, 3s) + user.pointer.hit_switch() == []
}

test "a toggle that fills the screen only wakes after a look beyond the screen" {
  var user = User([Target { ..screen, id: "rest", role: :rest }, screen])
  expect user.timed(900, 500, 1s) == [(710ms, :rest)]
  expect user.look(300, 800, 3s) + user.pointer.hit_switch() == []
  expect user.timed(2100, 500, 200ms) + user.timed(900, 500, 2s) == [(5810ms, :wake)]
}

type Side = Int where 1 <= it <= 3000
type Place = Int where 0 <= it <= 1000

// The user can only look at a screen of 1,000 pixels square. A rest target is left out, since its
// twin needs a look off it altogether.
test "whatever fired last and however large the wake target is, the eyes alone can wake" (
  width: Side,
  height: Side,
  rounds: List<(Role, Bool, Place, Place)>,
) {
  wake = Target { ..screen, bounds: Rect(0.0, 0.0, F64(width), F64(height)) }
  var user = User([])
  for (role, has_same_id, across, down) in rounds {
    if role is :rest { continue }
    (x, y) = (across % width, down % height)
    user.pointer.set_targets([
      Target { ..wake, id: if has_same_id { "screen" } else { "twin" }, role },
    ])
    _ = user.look(1000, 1000, 200ms) + user.look(x, y, 1s) + user.pointer.rest()
    user.pointer.set_targets([wake])

    // One of two opposite corners is far from the last action, wherever that was.
    expect user.look(0, 0, 200ms) + user.look(1000, 1000, 200ms) + user.look(x, y, 2s) == [:wake]
  }
}
