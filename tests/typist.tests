// A simulated user with a noisy tracker. README.md's rates were measured with these very samples,
// so a change to the numbers that are drawn, or to their order, means measuring them again.
import dwell { Action, Point, Pointer, Sample, Target }
import random
import ../user { tile }

// Each size is a standard deviation on one axis.
pub type Noise =
  | jittery    // A third of the look radius, and one sample in 50 could be anywhere.
  | wandering  // Less jitter, around an error that changes slowly, as in a real stare.

const wander = 15.0
const memory = 300ms  // How long the wander takes to forget where it was.

pub data Typist {
  pointer: Pointer,
  noise: Noise,
  period: Duration,
  rng: random.Rng,
  error: Point = Point(0.0, 0.0),
  now: Duration = 0s,
}

pub fn Typist.new(targets: List<Target>, noise: Noise, seed: Int, period: Duration) -> Typist {
  var typist = Typist { pointer: Pointer(), noise, period, rng: random.new(seed) }
  typist.pointer.set_targets(targets)
  if noise is :wandering { typist.error = typist.scatter(typist.error, wander) }
  typist
}

pub fn Typist.look(edit self, aim: Point, duration: Duration) -> List<Action> {
  var actions = List<Action>()
  for _ in 0..duration / @period {
    @now += @period
    position = @next_position(aim)
    actions += @pointer.feed(Sample { at: @now, position }).actions
  }

  actions
}

fn Typist.next_position(edit self, aim: Point) -> Point {
  match @noise {
    :jittery => {
      spread = if @rng.chance(0.02) { 300.0 } else { 13.0 }
      @scatter(aim, spread)
    }
    :wandering => {
      kept = (-@period.float_seconds() / memory.float_seconds()).exp()
      @error =
        @scatter(Point(@error.x * kept, @error.y * kept), wander * (1.0 - kept * kept).sqrt())
      @scatter(Point(aim.x + @error.x, aim.y + @error.y), 8.0)
    }
  }
}

fn Typist.scatter(edit self, center: Point, spread: F64) -> Point {
  Point(center.x + spread * @rng.normal(), center.y + spread * @rng.normal())
}

// Three rows of keys that touch. Each one's id is its number.
pub fn keyboard(columns: Int, side: Int) -> List<Target> {
  List.filled_by(
    columns * 3,
    key => tile("{key}", key % columns * side, key / columns * side, side),
  )
}
