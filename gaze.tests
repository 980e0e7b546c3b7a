import random

const here = Point(100.0, 100.0)
const there = Point(400.0, 100.0)

// Feeds a sample every 10 ms, and returns how much of that time was steady.
fn Gaze.hold(edit self, position: Point?, duration: Duration) -> Duration {
  var steady = 0s
  for _ in 0..duration / 10ms {
    at = (@previous?.at else 0s) + 10ms
    steady += @note_sample(Sample { at, position }, Settings {}).steady
  }

  steady
}

fn settled() -> Gaze {
  var gaze = Gaze {}
  _ = gaze.hold(here, 300ms)
  gaze
}

test "a look is steady once it has settled" {
  var gaze = Gaze {}
  expect gaze.hold(here, 100ms) == 0s and gaze.motion == :jumping
  expect gaze.hold(here, 10ms) == 0s and gaze.motion == :steady
  expect gaze.hold(here, 200ms) == 200ms
}

test "a jump moves the position in one step, when the new look settles" {
  var gaze = settled()
  expect gaze.hold(there, 100ms) == 0s and gaze.motion == :wavering and gaze.position() == here
  expect gaze.hold(there, 10ms) == 0s and gaze.motion == :steady and gaze.position() == there
}

test "a stray sample neither moves nor ends a look" {
  var gaze = settled()
  expect gaze.hold(there, 10ms) == 0s
  expect gaze.hold(here, 50ms) == 40ms and gaze.position() == here
}

test "stray samples that keep landing in one place never take over a look" {
  var gaze = settled()
  for _ in 0..50 {
    expect gaze.hold(there, 40ms) == 0s and gaze.motion == :wavering
    expect gaze.hold(here, 50ms) == 40ms and gaze.position() == here
  }
}

test "a look ends if the gaze is mostly outside it, though it keeps coming back" {
  var gaze = settled()
  for step in 0..8 {
    _ = gaze.hold(Point(1000.0 + 100.0 * F64(step), 100.0), 10ms)
  }

  _ = gaze.hold(here, 10ms)
  for step in 0..5 {
    _ = gaze.hold(Point(1000.0 + 100.0 * F64(step), 100.0), 10ms)
  }

  expect gaze.motion == :jumping
}

test "the time in a jump isn't steady, even if a look settles at once" {
  var gaze = settled()
  interval = gaze.note_sample(Sample { at: 310ms, position: there }, Settings { settle: 0s })
  expect gaze.motion == :steady and gaze.position() == there and interval.steady == 0s
}

fn smoothed_step(smoothing: Span, gap: Duration) -> Point? {
  var gaze = settled()
  _ = gaze.note_sample(
    Sample { at: 300ms + gap, position: Point(132.0, 100.0) },
    Settings { smoothing },
  )
  gaze.position()
}

test smoothed_step {
  30ms, 10ms => Point(108.0, 100.0)
  0ms, 10ms  => Point(132.0, 100.0)
  0ms, 0ms   => Point(132.0, 100.0)
}

test "a fast sweep is never steady, and the position follows it" {
  var gaze = settled()
  for step in 1..=40 {
    expect gaze.hold(Point(100.0 + 50.0 * F64(step), 100.0), 10ms) == 0s
  }

  expect gaze.motion == :jumping and gaze.position() == Point(2100.0, 100.0)
}

test "a blink holds the look, and none of its time is steady" {
  var gaze = settled()
  missing = each(none, some(Point(0.0 / 0.0, 1.0)), some(Point(1.0, F64.infinity())))
  expect gaze.hold(missing, 490ms) == 0s and gaze.motion == :blinking and gaze.position() == here
  expect gaze.hold(here, 10ms) == 0s and gaze.motion == :steady
  expect gaze.hold(here, 10ms) == 10ms
}

test "a longer loss ends the look" {
  var gaze = settled()
  expect gaze.hold(none, 510ms) == 0s and gaze.motion == :lost and gaze.position() is none
  expect gaze.hold(here, 110ms) == 0s
}

fn after_silence(gap: Duration) -> (Duration, Bool) {
  var gaze = settled()
  interval = gaze.note_sample(Sample { at: 300ms + gap, position: here }, Settings {})
  (interval.steady, interval.is_interrupted)
}

test after_silence {
  0ms   => (0ms, false)
  100ms => (100ms, false)
  101ms => (0ms, false)
  500ms => (0ms, false)
  501ms => (0ms, true)
}

test "the position shakes far less than the samples do" (seed: u32) {
  var rng = random.new(seed), gaze = Gaze {}
  for step in 0..300 {
    _ = gaze.hold(Point(80.0 + 40.0 * rng.float(), 80.0 + 40.0 * rng.float()), 10ms)
    if step >= 50 {
      expect gaze.position() is some(point) and point.distance_to(here) < 12.0
    }
  }
}

// Too long for the time between two samples to count, and too short to be more than a blink.
type Gap = Int where 101 <= it <= 500

test "a look never outlasts a blink while lone samples show the user elsewhere" (
  gaps: List<(Gap, Bool)>,
) {
  var gaze = settled(), away = 0s, has_ended = false
  for (gap, is_reported) in gaps {
    away += gap * 1ms
    if is_reported {
      lost = Sample { at: 299ms + away, position: none }
      if gaze.note_sample(lost, Settings {}).is_interrupted { has_ended = true }
    }

    seen = Sample { at: 300ms + away, position: there }
    if gaze.note_sample(seen, Settings {}).is_interrupted { has_ended = true }
    expect has_ended == (away > 500ms)
    expect gaze.position() == if has_ended { there } else { here }
  }
}
