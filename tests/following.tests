// Follows moving targets through a tracker that has no jitter.
import dwell { Action, Point, Rect, Role, Target }
import ../user { Timeline, User, tile }

fn rows(height: Int = 30) -> List<Target> {
  ids = ["a", "b", "c"]
  List.filled_by(3, at => Target {
    id: ids[at],
    bounds: Rect(0.0, F64(at * height), 300.0, F64(height)),
  })
}

fn shifted(target: Target, step: Point) -> Target {
  Rect { left, top, right, bottom } = target.bounds
  Target { ..target, bounds: Rect(left + step.x, top + step.y, right - left, bottom - top) }
}

// A user, with the targets that move, the still ones around them, and all that has happened.
type Scene {
  user: User,
  moving: List<Target>,
  eyes: Point,
  under: List<Target> = [],
  over: List<Target> = [],
  is_hitting: Bool = false,  // Whether the switch is hit after every sample.
  timeline: Timeline = [],
}

fn Scene.new(moving: List<Target> = rows(), eyes: Point = Point(150.0, 45.0)) -> Scene {
  Scene { user: User(moving), moving, eyes }
}

fn Scene.actions(self) -> List<Action> { @timeline.map(((_, action)) => action) }

fn Scene.move(edit self, step: Point) {
  @moving = @moving.map(target => shifted(target, step))
  @user.pointer.set_targets(@under + @moving + @over)
}

fn Scene.turn(edit self, step: Point) { @eyes = Point(@eyes.x + step.x, @eyes.y + step.y) }

fn Scene.stare(edit self, duration: Duration) {
  for _ in 0..duration / 10ms {
    @timeline += @user.timed_hold(@eyes, 10ms)
    if @is_hitting {
      @timeline += @user.pointer.hit_switch().map(action => (@user.now, action))
    }
  }
}

// Moves the targets and the eyes by a step before each sample.
fn Scene.follow(edit self, step: Point, duration: Duration) {
  for _ in 0..duration / 10ms {
    @move(step)
    @turn(step)
    @stare(10ms)
  }
}

// The same, with eyes that stay still.
fn Scene.scroll(edit self, step: Point, duration: Duration) {
  for _ in 0..duration / 10ms {
    @move(step)
    @stare(10ms)
  }
}

fn down(pixels: F64) -> Point { Point(0.0, pixels) }

test "following a row that was clicked clicks nothing more, even with the switch" {
  (height, speed) = each((30, 1.5), (48, 1.0), (60, 1.5))
  var scene = Scene(rows(height), Point(150.0, F64(height) * 1.5))
  scene.stare(1s)
  scene.follow(down(speed), 800ms)
  if each(false, true) { expect scene.user.pointer.hit_switch() == [] }
  scene.follow(down(speed), 1200ms)
  scene.stare(2s)
  expect scene.timeline == [(710ms, :click("b"))]
}

test "following a repeater presses it once" {
  var layout = rows()
  layout[1] = Target { ..layout[1], role: :repeater, repeat_limit: 1 }
  var scene = Scene(layout)
  scene.stare(1s)
  scene.follow(down(1.5), 2s)
  scene.stare(2s)
  expect scene.timeline
    == [(710ms, :press("b")), (1310ms, :repeat("b", 1)), (1310ms, :release("b"))]
}

test "following a row that hasn't fired clicks just that row" {
  var scene = Scene()
  scene.follow(down(1.5), 2s)
  scene.stare(2s)
  expect scene.timeline == [(710ms, :click("b"))]
}
