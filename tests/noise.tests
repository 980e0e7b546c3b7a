// Types on a keyboard through a tracker with jitter and wild samples, at slow and fast rates.
// Its noise is independent from sample to sample. wander.tests has the slow kind.
import dwell { Action, Point, Pointer, Rect, Sample, Target }
import random

const key_size = 70.0

fn keyboard() -> List<Target> {
  List.filled_by(12, key => {
    bounds = Rect(F64(key % 4) * key_size, F64(key / 4) * key_size, key_size, key_size)
    Target { id: "{key}", bounds }
  })
}

type Typist { pointer: Pointer, rng: random.Rng, period: Duration, now: Duration = 0s }

fn Typist.new(seed: Int, period: Duration) -> Typist {
  var pointer = Pointer()
  pointer.set_targets(keyboard())
  Typist { pointer, rng: random.new(seed), period }
}

// The jitter is a third of the look radius, and one sample in 50 could be anywhere.
fn Typist.look(edit self, aim: Point, duration: Duration) -> List<Action> {
  var actions = List<Action>()
  for _ in 0..duration / @period {
    @now += @period
    spread = if @rng.chance(0.02) { 300.0 } else { 13.0 }
    position = Point(aim.x + spread * @rng.normal(), aim.y + spread * @rng.normal())
    actions += @pointer.feed(Sample { at: @now, position }).actions
  }

  actions
}

test "each key is typed once, within twice the dwell" {
  var typist = Typist(each(0..5), each(33ms, 16ms, 8ms, 1ms))
  for key in [0, 1, 5, 6, 11, 0, 4, 3] {
    expect typist.look(keyboard()[key].bounds.center(), 1200ms) == [:click("{key}")]
  }
}

// A wild sample makes the gaze waver, so the first hit may do nothing.
test "a switch that's hit every 100 ms types each key once, before the dwell could" {
  var typist = Typist(each(0..5), each(33ms, 16ms, 8ms, 1ms))
  for key in [0, 1, 5, 6, 11, 0, 4, 3] {
    var actions = List<Action>()
    for _ in 0..6 {
      actions += typist.look(keyboard()[key].bounds.center(), 100ms) + typist.pointer.hit_switch()
    }

    expect actions == [:click("{key}")]
  }
}

test "a minute's stare types one key" {
  var typist = Typist(each(0..5), each(33ms, 8ms))
  expect typist.look(keyboard()[5].bounds.center(), 1m) == [:click("5")]
}

test "a stare at the line between two keys types neither" {
  var typist = Typist(each(0..5), each(33ms, 16ms, 8ms, 1ms))
  expect typist.look(Point(key_size, key_size / 2.0), 5s) is [:magnify(_)]
}

test "a stare at a repeater presses it once, and repeats no faster than it should" {
  var typist = Typist(each(0..5), each(33ms, 8ms, 1ms))
  typist.pointer.set_targets(keyboard().map(key => Target { ..key, role: :repeater }))
  actions = typist.look(keyboard()[5].bounds.center(), 10s)
  expect actions.first() == :press("5")
  for at, action in actions[1..] { expect action == :repeat("5", at + 1) }

  // A perfect tracker gives 44, and each wild sample pauses them a little.
  expect 36 <= actions.size - 1 <= 44
}

test "reading the keys types nothing" {
  var typist = Typist(each(0..5), each(33ms, 8ms))
  for glance in 0..100 {
    expect typist.look(keyboard()[glance * 5 % 12].bounds.center(), 400ms) == []
  }
}
