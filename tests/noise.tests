// Types on a keyboard through a tracker with jitter and wild samples, at slow and fast rates.
// Its noise is independent from sample to sample. wander.tests has the slow kind.
import dwell { Action, Point, Target }
import ./typist { Typist, keyboard }

const keys = keyboard(columns: 4, side: 70)

test "each key is typed once, within twice the dwell" {
  var typist = Typist(keys, :jittery, each(0..5), each(33ms, 16ms, 8ms, 1ms))
  for key in [0, 1, 5, 6, 11, 0, 4, 3] {
    expect typist.look(keys[key].bounds.center(), 1200ms) == [:click("{key}")]
  }
}

// A wild sample makes the gaze waver, so the first hit may do nothing.
test "a switch that's hit every 100 ms types each key once, before the dwell could" {
  var typist = Typist(keys, :jittery, each(0..5), each(33ms, 16ms, 8ms, 1ms))
  for key in [0, 1, 5, 6, 11, 0, 4, 3] {
    var actions = List<Action>()
    for _ in 0..6 {
      actions += typist.look(keys[key].bounds.center(), 100ms) + typist.pointer.hit_switch()
    }

    expect actions == [:click("{key}")]
  }
}

test "a minute's stare types one key" {
  var typist = Typist(keys, :jittery, each(0..5), each(33ms, 8ms))
  expect typist.look(keys[5].bounds.center(), 1m) == [:click("5")]
}

test "a stare at the line between two keys types neither" {
  var typist = Typist(keys, :jittery, each(0..5), each(33ms, 16ms, 8ms, 1ms))
  expect typist.look(Point(70.0, 35.0), 5s) is [:magnify(_)]
}

test "a stare at a repeater presses it once, and repeats no faster than it should" {
  var typist = Typist(keys, :jittery, each(0..5), each(33ms, 8ms, 1ms))
  typist.pointer.set_targets(keys.map(key => Target { ..key, role: :repeater }))
  actions = typist.look(keys[5].bounds.center(), 10s)
  expect actions.first() == :press("5")
  for at, action in actions[1..] { expect action == :repeat("5", at + 1) }

  // A perfect tracker gives 44, and each wild sample pauses them a little.
  expect 36 <= actions.size - 1 <= 44
}

test "reading the keys types nothing" {
  var typist = Typist(keys, :jittery, each(0..5), each(33ms, 8ms))
  for glance in 0..100 {
    expect typist.look(keys[glance * 5 % 12].bounds.center(), 400ms) == []
  }
}
