// Follows moving targets through a tracker that has no jitter.
import dwell { Action, Drop, Point, Rect, Role, Settings, Target }
import ../user { Timeline, User, tile }

fn rows(height: Int = 30) -> List<Target> {
  ids = ["a", "b", "c"]
  List.filled_by(3, at => Target {
    id: ids[at],
    bounds: Rect(0.0, F64(at * height), 300.0, F64(height)),
  })
}

fn shifted(target: Target, step: Point) -> Target {
  Rect { left, top, right, bottom } = target.bounds
  Target { ..target, bounds: Rect(left + step.x, top + step.y, right - left, bottom - top) }
}

// A user, with the targets that move, the still ones around them, and all that has happened.
type Scene {
  user: User,
  moving: List<Target>,
  eyes: Point,
  under: List<Target> = [],
  over: List<Target> = [],
  is_hitting: Bool = false,  // Whether the switch is hit after every sample.
  timeline: Timeline = [],
}

fn Scene.new(moving: List<Target> = rows(), eyes: Point = Point(150.0, 45.0)) -> Scene {
  Scene { user: User(moving), moving, eyes }
}

fn Scene.actions(self) -> List<Action> { @timeline.map(((_, action)) => action) }

fn Scene.move(edit self, step: Point) {
  @moving = @moving.map(target => shifted(target, step))
  @user.pointer.set_targets(@under + @moving + @over)
}

fn Scene.turn(edit self, step: Point) { @eyes = Point(@eyes.x + step.x, @eyes.y + step.y) }

fn Scene.stare(edit self, duration: Duration) {
  for _ in 0..duration / 10ms {
    @timeline += @user.timed_hold(@eyes, 10ms)
    if @is_hitting {
      @timeline += @user.pointer.hit_switch().map(action => (@user.now, action))
    }
  }
}

// Moves the targets and the eyes by a step before each sample.
fn Scene.follow(edit self, step: Point, duration: Duration) {
  for _ in 0..duration / 10ms {
    @move(step)
    @turn(step)
    @stare(10ms)
  }
}

// The same, with eyes that stay still.
fn Scene.scroll(edit self, step: Point, duration: Duration) {
  for _ in 0..duration / 10ms {
    @move(step)
    @stare(10ms)
  }
}

fn down(pixels: F64) -> Point { Point(0.0, pixels) }

test "following a moving target clicks it once" {
  var user = User([]), actions = List<Action>()
  for x in 0..500 {
    user.pointer.set_targets([tile("duck", x, 0)])
    actions += user.look(x + 50, 50, 10ms)
  }

  expect actions == [:click("duck")]
}

test "a target that fired and then moved is remembered where it went" {
  var user = User([tile("a", 0, 0)])
  expect user.look(50, 50, 1s) == [:click("a")]
  user.pointer.set_targets([tile("a", 500, 0)])
  expect user.look(550, 50, 1s) == []

  // It's replaced where it now stands, or vanishes for a while.
  user.pointer.set_targets(each([tile("twin", 500, 0)], []))
  expect user.look(550, 50, 2s) == []
  user.pointer.set_targets([tile("a", 500, 0)])
  expect user.look(550, 50, 2s) == []
}

test "what takes the old place of a target that fired and moved is a new target" {
  var user = User([tile("a", 0, 0, 300)])
  expect user.look(50, 50, 1s) == [:click("a")]
  user.pointer.set_targets([tile("a", 500, 0, 300), tile("b", 0, 0, 300)])
  expect user.look(250, 250, 710ms) == [:click("b")]
}

test "following a row that was clicked clicks nothing more, even with the switch" {
  (height, speed) = each((30, 1.5), (48, 1.0), (60, 1.5))
  var scene = Scene(rows(height), Point(150.0, F64(height) * 1.5))
  scene.stare(1s)
  scene.follow(down(speed), 800ms)
  if each(false, true) { expect scene.user.pointer.hit_switch() == [] }
  scene.follow(down(speed), 1200ms)
  scene.stare(2s)
  expect scene.timeline == [(710ms, :click("b"))]
}

test "following a repeater presses it once" {
  var layout = rows()
  layout[1] = Target { ..layout[1], role: :repeater, repeat_limit: 1 }
  var scene = Scene(layout)
  scene.stare(1s)
  scene.follow(down(1.5), 2s)
  scene.stare(2s)
  expect scene.timeline
    == [(710ms, :press("b")), (1310ms, :repeat("b", 1)), (1310ms, :release("b"))]
}

test "following a row that hasn't fired clicks just that row" {
  var scene = Scene()
  scene.follow(down(1.5), 2s)
  scene.stare(2s)
  expect scene.timeline == [(710ms, :click("b"))]
}

type Speed = Int where -40 <= it <= 40  // In eighths of a pixel for each sample.
type Leap = Int where -300 <= it <= 300
type Ticks = Int where 1 <= it <= 150
type Side = Int where 4 <= it <= 120
type Percent = Int where 0 <= it <= 99

type Leg =
  | glide(Speed, Speed, Ticks)
  | glide_unseen(Speed, Speed, Ticks)
  | leap(Leap, Leap)
  | pause(Ticks)

fn step_of(across: Speed, along: Speed) -> Point { Point(F64(across) / 8.0, F64(along) / 8.0) }

// It's never a whole number, so rounding can't decide whether a look is clear.
fn part_of(side: Side, percent: Percent) -> F64 { F64(side * percent / 100) + 0.5 }

fn Scene.travel(edit self, leg: Leg) {
  match leg {
    :glide(across, along, ticks) => @follow(step_of(across, along), ticks * 10ms)
    :glide_unseen(across, along, ticks) => for _ in 0..ticks {
      @move(step_of(across, along))
      @turn(step_of(across, along))
      @timeline += @user.timed_hold(none, 10ms)
    }
    :leap(across, along) => @follow(Point(F64(across), F64(along)), 10ms)
    :pause(ticks) => @stare(ticks * 10ms)
  }
}

fn Leg.standing_still(self) -> Leg {
  match self {
    :glide(_, _, ticks) | :pause(ticks) => :pause(ticks)
    :glide_unseen(_, _, ticks) => :glide_unseen(0, 0, ticks)
    :leap(_, _) => :pause(1)
  }
}

// All that has happened, without the places.
fn Scene.gist(self) -> List<Text> {
  @timeline.map(((at, action)) => {
    if action is :magnify(request) { "{at} magnify {request.between}" } else { "{at} {action}" }
  })
}

test "following any point of a row does just what it would if the list stood still" (
  height: Side,
  aim: Percent,
  role: Role,
  is_hitting: Bool,
  legs: List<Leg>,
) {
  layout = rows(height).map(row => if row.id == "b" { Target { ..row, role } } else { row })
  var scene = Scene {
    ..Scene(layout, Point(150.0, F64(height) + part_of(height, aim))),
    is_hitting,
  }

  var still = copy scene
  for leg in legs + [:pause(150)] {
    scene.travel(leg)
    still.travel(leg.standing_still())
  }

  expect scene.gist() == still.gist()
  expect scene.actions().count(action => action is not :repeat(_, _) | :release(_)) <= 1
}

const page = Target { id: "page", bounds: Rect(-5000.0, -5000.0, 10000.0, 10000.0) }

test "following a target that has fired does nothing, whatever it passes over or under" (
  side: Side,
  aim: (Percent, Percent),
  head_start: Ticks,
  others: List<(Leap, Leap, Bool)>,
  legs: List<Leg>,
) {
  duck = Target { id: "duck", bounds: Rect(-10.0, -10.0, F64(side + 20), F64(side + 20)) }
  var scene = Scene([duck], Point(part_of(side, aim.0), part_of(side, aim.1)))
  scene.stare(1s)

  // The eyes only start after it once it has gone a few pixels.
  scene.scroll(down(0.0625), head_start * 10ms)
  scene.follow(down(0.0625), 10ms)
  scene.under = [page]
  for at, (x, y, is_on_top) in others {
    other = tile("{at}", x, y)
    if is_on_top { scene.over.push(other) } else { scene.under.push(other) }
  }

  scene.is_hitting = true
  for leg in legs + [:pause(150)] { scene.travel(leg) }
  expect scene.actions() == [:click("duck")]
}

test "following the gap between two rows doesn't bring either within reach" {
  var scene = Scene { ..Scene([rows(66)[0], rows(66)[2]], Point(150.0, 96.5)), is_hitting: true }
  scene.stare(10ms)
  scene.follow(down(6.0), 10ms)
  scene.stare(1s)
  scene.follow(down(1.5), 2s)
  expect scene.timeline == []
}

test "a row that was clicked, and then read along, can be followed at its edge" {
  var scene = Scene(rows(), Point(50.0, 45.0))
  scene.stare(1s)
  scene.eyes = Point(250.0, 45.0)
  scene.is_hitting = true
  scene.stare(1s)
  scene.follow(down(1.5), 1s)
  scene.turn(down(each(-14.0, 14.0)))
  scene.follow(down(1.5), 2s)
  scene.stare(2s)
  expect scene.timeline == [(710ms, :click("b"))]
}

test "the layout may come less often than the samples, and be early or late" {
  (ticks, lead, speed) = (each(2, 5, 10), each(0, 1), each(0.25, 1.5, 3.0))
  var scene = Scene()
  has_fired = each(false, true)
  scene.stare(if has_fired { 1s } else { 10ms })
  for tick in 0..200 {
    if tick % ticks == ticks / 2 - lead { scene.move(down(speed * F64(ticks))) }
    scene.turn(down(speed))
    scene.stare(10ms)
  }

  scene.stare(2s)

  // If each late layout moves a whole row, the eyes sweep all of B, which isn't a clear look.
  if speed * F64(ticks) == 30.0 and lead == 0 and not has_fired {
    expect scene.actions() is [:magnify(request)] and request.between.has("b")
  } else {
    expect scene.actions() == [:click("b")]
  }
}

test "eyes that catch up with each notch of a wheel are still one look" {
  var scene = Scene()
  scene.stare(1s)
  notch = down(each(20.0, 30.0, 60.0, 100.0))
  for _ in 0..8 {
    scene.move(notch)
    scene.stare(150ms)
    scene.turn(notch)
    scene.stare(1s)
  }

  expect scene.timeline == [(710ms, :click("b"))]
}

test "a row can be followed as the list zooms" {
  var scene = Scene { ..Scene(), is_hitting: true }
  for height in 30..230 {
    scene.user.pointer.set_targets(rows(height))
    scene.eyes = Point(150.0, F64(height) * 1.4)
    scene.stare(10ms)
  }

  expect scene.timeline == [(110ms, :click("b"))]
}

test "a hit between a row's move and the next sample doesn't click its neighbor" {
  var scene = Scene()
  scene.follow(down(30.0), 300ms)
  scene.move(down(30.0))
  expect scene.user.pointer.hit_switch() == []
  scene.turn(down(30.0))
  scene.stare(10ms)
  expect scene.user.pointer.hit_switch() == [:click("b")]
}

test "a spent look stays spent if the tracker restarts while it follows" {
  var scene = Scene(rows(60), Point(150.0, 60.0))
  scene.stare(1s)
  scene.follow(down(1.5), 1s)
  scene.user.pointer.restart_tracking()
  scene.follow(down(150.0), 10ms)
  scene.follow(down(1.5), 2s)
  expect scene.actions() is [:magnify(_)]
}

// Follows B for a second after its click, then another row, and then B again. Returns the click of
// that other row.
fn click_after_a_jump(jump: F64, speed: F64) -> (Duration, Action) {
  var scene = Scene(rows(60), Point(150.0, 90.0))
  scene.stare(1s)
  scene.follow(down(1.5), 1s)
  for pixels in [jump, -jump] {
    scene.turn(down(pixels))
    scene.follow(down(speed), 2s)
  }

  expect scene.actions() is [:click("b"), _, :click("b")]
  scene.timeline[1]
}

// In the last case, A has to pass through the spent spot first.
test click_after_a_jump {
  60.0, 0.0  => (2710ms, :click("c"))
  -60.0, 0.0 => (2710ms, :click("a"))
  60.0, 1.5  => (2710ms, :click("c"))
  -60.0, 1.5 => (3270ms, :click("a"))
}

test "a list that scrolls under still eyes moves neither the cursor nor the spent spot" {
  var scene = Scene { ..Scene(rows(60), Point(150.0, 90.0)), is_hitting: true }
  scene.stare(1s)
  scene.scroll(down(1.5), 400ms)
  scene.stare(2s)
  expect scene.actions() == [:click("b")] and scene.user.frame?.cursor == scene.eyes
}

test "a list that scrolls behind a still button doesn't delay it" {
  var scene = Scene { ..Scene(), over: [tile("stop", 100, 0)] }
  scene.scroll(down(0.5), 2s)
  expect scene.timeline == [(710ms, :click("stop"))]
}

test "a target that's magnified under the gaze hasn't moved, so a look at it is a new one" {
  var user = User([tile("a", 0, 0), tile("b", 100, 0)])
  [:magnify(request)] = user.look(100, 50, 1s) else panic("it should ask")
  user.pointer.set_targets(request.layout(user.pointer.targets, Rect(0.0, 0.0, 480.0, 480.0)))
  expect user.timed(260, 240, 1s) == [(1710ms, :click("b"))]
}

// When Play is clicked, if it leaps 400 ms into the look and goes from 100 pixels to this width.
fn click_after_growing_to(width: F64) -> Duration {
  var user = User([tile("play", 0, 0)])
  expect user.look(50, 50, 400ms) == []
  bounds = Rect(300.0, 0.0, width, 100.0)
  user.pointer.set_targets([Target { id: "play", bounds }])
  [(at, :click("play"))] = user.timed_hold(bounds.center(), 1s) else panic("it should click once")
  at
}

test click_after_growing_to {
  125.0 => 710ms
  126.0 => 820ms
}

test "a row is followed by the corrected gaze, and confirming it leaves a right offset alone" {
  var user = User([tile("guide", 600, 0)], Settings { learning_rate: 1.0 })
  expect user.timed(650, 80, 1s) == [(710ms, :click("guide"))]
  expect user.pointer.confirm("guide") and user.pointer.offset() == Point(0.0, -30.0)

  var scene = Scene {
    user,
    moving: [Target { id: "row", bounds: Rect(0.0, 30.0, 300.0, 30.0) }],
    under: [Target { id: "page", bounds: Rect(0.0, 0.0, 500.0, 600.0) }],
    eyes: Point(150.0, 75.0),
  }

  scene.follow(down(1.5), 2s)
  expect scene.user.frame?.cursor == Point(150.0, 345.0)
  scene.stare(2s)
  expect scene.timeline == [(1710ms, :click("row"))]
  expect scene.user.pointer.confirm("row") and scene.user.pointer.offset() == Point(0.0, -30.0)
}

// Picks up Pin, and follows a tray for 2 s. Returns the time and the place of the drop.
fn drop_on_a_moving_tray(speed: F64) -> (Duration, Point) {
  pin = Target { ..tile("pin", 0, 0, 60), role: :draggable }
  tray = Target { ..tile("tray", 300, 0), role: :drop_zone }
  var user = User([pin, tray])
  expect user.timed(30, 30, 1s) == [(710ms, :pick_up("pin"))]

  var scene = Scene { user, moving: [tray], under: [pin], eyes: tray.bounds.center() }
  scene.follow(down(speed), 2s)
  scene.stare(1s)
  [(at, :drop(drop))] = scene.timeline else panic("it should drop once")
  expect drop.item == "pin" and drop.zone == "tray"
  (at, drop.at)
}

// In a drag, a dwell starts again when the cursor moves 40 pixels, so a fast tray has to stop.
test drop_on_a_moving_tray {
  0.5 => (1710ms, Point(350.0, 85.5))
  1.0 => (3350ms, Point(350.0, 250.0))
}
