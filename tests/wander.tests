// Types on a small keyboard with a gaze that also wanders slowly, as a real stare does.
import dwell { Action, Point, Pointer, Rect, Sample, Target }
import random

const key_size = 60.0
const period = 16667us
const jitter = 8.0  // Both of these are standard deviations on each axis.
const wander = 15.0
const memory = 300ms  // How long the wander takes to forget where it was.

// Key 4 is in the middle, and touches all the others.
fn keyboard() -> List<Target> {
  List.filled_by(9, key => {
    bounds = Rect(F64(key % 3) * key_size, F64(key / 3) * key_size, key_size, key_size)
    Target { id: "{key}", bounds }
  })
}

fn center_of(key: Int) -> Point { keyboard()[key].bounds.center() }

type Typist { pointer: Pointer, rng: random.Rng, error: Point, now: Duration = 0s }

fn Typist.new(seed: Int, targets: List<Target>) -> Typist {
  var pointer = Pointer(), rng = random.new(seed)
  pointer.set_targets(targets)
  error = Point(wander * rng.normal(), wander * rng.normal())
  Typist { pointer, rng, error }
}

fn Typist.look(edit self, aim: Point, duration: Duration) -> List<Action> {
  kept = (-period.float_seconds() / memory.float_seconds()).exp()
  step = wander * (1.0 - kept * kept).sqrt()
  var actions = List<Action>()
  for _ in 0..duration / period {
    @now += period
    @error = Point(@error.x * kept + step * @rng.normal(), @error.y * kept + step * @rng.normal())
    x = aim.x + @error.x + jitter * @rng.normal()
    y = aim.y + @error.y + jitter * @rng.normal()
    actions += @pointer.feed(Sample { at: @now, position: Point(x, y) }).actions
  }

  actions
}

// A stare that lingers near the key's edge before it has typed is answered by magnification.
test "a wandering stare is answered, and does nothing more once it has typed its key" {
  var typist = Typist(each(0..100), keyboard())
  actions = typist.look(center_of(4), 30s)
  expect actions.last() is some(:click("4") | :magnify(_))
  expect actions[..actions.size - 1].all(action => action is :magnify(_))
}

test "a wandering stare clicks a small button that stands alone once" {
  var typist = Typist(each(0..100), [Target { id: "ok", bounds: Rect(0.0, 0.0, 30.0, 30.0) }])
  expect typist.look(Point(15.0, 15.0), 30s) == [:click("ok")]
}

test "a wandering gaze types a key again after a glance two keys away" {
  var typist = Typist(each(0..20), [keyboard()[3], keyboard()[5]])
  for _ in 0..5 {
    expect typist.look(center_of(3), 2s) == [:click("3")]
    expect typist.look(center_of(5), 400ms) == []
  }
}

fn list_at(y: F64) -> List<Target> {
  List.filled_by(41, row => {
    Target { id: "{row}", bounds: Rect(0.0, y + (F64(row) - 20.5) * key_size, 300.0, key_size) }
  })
}

// Looks at the middle row for a second, and for two more both during and after a scroll.
fn watch_a_scroll(seed: Int, is_following: Bool) -> List<Action> {
  var typist = Typist(seed, list_at(0.0)), aim = Point(150.0, 0.0)
  var actions = typist.look(aim, 1s)
  for tick in 1..=120 {
    typist.pointer.set_targets(list_at(F64(tick) * 2.5))
    if is_following { aim.y += 2.5 }
    actions += typist.look(aim, period)
  }

  actions + typist.look(aim, 2s)
}

test "a wandering gaze seldom acts again as a list scrolls, whether it follows or stays" {
  is_following = each(true, false)
  tries = List.filled_by(200, seed => watch_a_scroll(seed, is_following))
  expect tries.count(actions => actions.size != 1) <= 6
  if is_following {
    expect tries.all(
      actions => actions.filter(action => action is :click(_)) is [] | [:click("20")]
    )
  }
}
