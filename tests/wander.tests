// Types on a small keyboard with a gaze that also wanders slowly, as a real stare does.
import dwell { Action, Point, Rect, Target }
import ../user { tile }
import ./typist { Typist, keyboard }

const period = 16667us
const keys = keyboard(columns: 3, side: 60)  // Key 4 is in the middle, and touches all the others.

fn center_of(key: Int) -> Point { keys[key].bounds.center() }

// A stare that lingers near the key's edge before it has typed is answered by magnification.
test "a wandering stare is answered, and does nothing more once it has typed its key" {
  var typist = Typist(keys, :wandering, each(0..100), period)
  actions = typist.look(center_of(4), 30s)
  expect actions.last() is some(:click("4") | :magnify(_))
  expect actions[..actions.size - 1].all(action => action is :magnify(_))
}

test "a wandering stare clicks a small button that stands alone once" {
  var typist = Typist([tile("ok", 0, 0, 30)], :wandering, each(0..100), period)
  expect typist.look(Point(15.0, 15.0), 30s) == [:click("ok")]
}

test "a wandering gaze types a key again after a glance two keys away" {
  var typist = Typist([keys[3], keys[5]], :wandering, each(0..20), period)
  for _ in 0..5 {
    expect typist.look(center_of(3), 2s) == [:click("3")]
    expect typist.look(center_of(5), 400ms) == []
  }
}

// README.md gives both rates, so this also shows if the tracker's samples have changed.
test "a wandering stare at the line between two targets often clicks one, and seldom acts again" {
  set_time_limit(120s)
  tries = List.filled_by(5000, seed => {
    var typist = Typist([tile("a", 0, 0), tile("b", 100, 0)], :wandering, seed, period)
    typist.look(Point(100.0, 50.0), 5s)
  })

  expect tries.count(actions => actions is [:click(_), ..]) == 1618
  expect tries.count(actions => actions.size > 1) == 212
}

fn list_at(y: F64) -> List<Target> {
  List.filled_by(41, row => {
    Target { id: "{row}", bounds: Rect(0.0, y + (F64(row) - 20.5) * 60.0, 300.0, 60.0) }
  })
}

// Looks at the middle row for a second, and for two more both during and after a scroll.
fn watch_a_scroll(seed: Int, is_following: Bool) -> List<Action> {
  var typist = Typist(list_at(0.0), :wandering, seed, period), aim = Point(150.0, 0.0)
  var actions = typist.look(aim, 1s)
  for tick in 1..=120 {
    typist.pointer.set_targets(list_at(F64(tick) * 2.5))
    if is_following { aim.y += 2.5 }
    actions += typist.look(aim, period)
  }

  actions + typist.look(aim, 2s)
}

test "a wandering gaze seldom acts again as a list scrolls, whether it follows or stays" {
  is_following = each(true, false)
  tries = List.filled_by(200, seed => watch_a_scroll(seed, is_following))
  expect tries.count(actions => actions.size != 1) <= 6
  if is_following {
    expect tries.all(
      actions => actions.filter(action => action is :click(_)) is [] | [:click("20")]
    )
  }
}
