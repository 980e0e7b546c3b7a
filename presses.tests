// Compares every repeat, release and ring with a plain model of the rules, in generated sessions.
// The model is told of what each dwell or hit of the switch chose, and of each look's candidates,
// and works out the rest.
import ./aim
import ./dwell { Action, Frame, Pointer, Sample }
import ./geometry { Point, Rect }

type Column = Int where 0 <= it <= 12  // They're 25 pixels apart.
type Ticks = Int where 1 <= it <= 60
type Millis = Int where 1 <= it <= 300
type Few = Int where 1 <= it <= 4

data Variation { column: Column, interval: Millis?, limit: Few? }

type Event =
  | look(Column, Ticks)
  | lose(Ticks)
  | fall_silent(Ticks)
  | vary(Variation)
  | make_button
  | remove
  | restart
  | release
  | nap
  | hit_switch

const period = 20ms
const down = Target { id: "down", bounds: Rect(0.0, 0.0, 150.0, 100.0), role: :repeater }
const up = Target { id: "up", bounds: Rect(150.0, 0.0, 50.0, 100.0), role: :repeater }
const stop = Target { id: "stop", bounds: Rect(200.0, 0.0, 50.0, 100.0), dwell: 200ms }

data Place { point: Point, time_away: Duration = 0s }

fn Place.is_left(edit self, gaze: Point, time: Duration) -> Bool {
  @time_away += time
  @time_away >= 600ms or gaze.distance_to(@point) > 80.0
}

data Pressed {
  target: Target,
  gained_at: Duration,
  spot: Place?,  // Where it last acted, until the gaze has left there.
  last_on_it: Place,
  count: Int = 0,
  time: Duration = 0s,
  is_ended: Bool = false,
}

fn Pressed.wait(self, settings: Settings) -> Duration {
  if @count == 0 {
    settings.repeat_delay
  } else {
    @target.repeat_interval else settings.repeat_interval
  }
}

fn Pressed.is_used_up(self) -> Bool { @target.repeat_limit is some(limit) and @count >= limit }

// Whether this much more of a steady look here is a look away.
fn Pressed.is_left(edit self, gaze: Point, watched: [Target], time: Duration) -> Bool {
  is_on_spot = @spot is some(spot) and gaze.distance_to(spot.point) <= 40.0
  if edit @spot is some(spot) {
    if is_on_spot { spot.time_away = 0s } else if spot.is_left(gaze, time) { @spot = none }
  }

  is_on_it = is_on_spot
    or watched.any(other => other.id == @target.id or other.bounds == @target.bounds)
    or (watched.is_empty() and @target.bounds.distance_to(gaze) <= 30.0)
  if is_on_it { @last_on_it = Place { point: gaze } }
  not is_on_it and @last_on_it.is_left(gaze, time)
}

type Run {
  pointer: Pointer,
  now: Duration = 0s,
  was_steady: Bool = false,
  latest: (Duration, Point)? = none,  // The latest sample's time, and its cursor.
  pressed: Pressed? = none,
}

// The repeat and the release that this frame should have, if no dwell acts in it.
fn Run.predict(edit self, frame: Frame) -> List<Action> {
  edit pressed = @pressed else return []
  id = copy pressed.target.id
  settings = @pointer.settings
  if pressed.is_ended { return [:release(id)] }

  if frame.motion is :steady and frame.cursor is some(gaze) {
    watched = aim.candidates(@pointer.targets, :pointing, gaze, settings)
    if pressed.is_left(gaze, watched, if @was_steady { period } else { 0s }) {
      return [:release(id)]
    }

    if @was_steady and watched.map(target => target.id) == [id] {
      pressed.gained_at = @now
      pressed.time += period
      if pressed.time < pressed.wait(settings) { return [] }
      pressed.time -= pressed.wait(settings)
      pressed.count += 1
      pressed.spot = Place { point: gaze }
      if pressed.time >= pressed.wait(settings) { pressed.time = 0s }
      if pressed.is_used_up() { return [:repeat(id, pressed.count), :release(id)] }
      return [:repeat(id, pressed.count)]
    }
  }

  if @now - pressed.gained_at > settings.longest_blink { [:release(id)] } else { [] }
}

fn Run.release(edit self) -> List<Action> {
  if @pressed.take() is some(pressed) { [:release(pressed.target.id)] } else { [] }
}

fn Run.note_press(edit self, chosen: [Action]) {
  [:press(id)] = chosen else return
  (gained_at, gaze) = @latest else panic("a press needs a cursor")
  target = @pointer.targets.first_where(target => target.id == id) else panic("it isn't shown")
  spot = Place { point: gaze }
  @pressed = Pressed { target, gained_at, spot, last_on_it: spot }
}

fn Run.hit_switch(edit self) {
  actions = @pointer.hit_switch()
  if actions.is_empty() { return }
  chosen = actions.filter(action => action is not :repeat(_, _) | :release(_))
  expect not chosen.is_empty() and actions == @release() + chosen
  @note_press(chosen)
}

fn Run.report(edit self, position: Point?) {
  @now += period
  frame = @pointer.feed(Sample { at: @now, position })
  by_dwell = frame.actions.filter(action => action is not :repeat(_, _) | :release(_))
  expected = if by_dwell.is_empty() { @predict(frame) } else { @release() + by_dwell }
  expect frame.actions == expected

  @was_steady = frame.motion is :steady
  if expected.last() is some(:release(_)) { @pressed = none }
  @latest = frame.cursor.map(gaze => (@now, gaze))
  @note_press(by_dwell)

  rings = frame.rings.filter(ring => ring.purpose is :repeat)
  pressed = @pressed else {
    expect rings == []
    return
  }

  share = pressed.time.float_seconds() / pressed.wait(@pointer.settings).float_seconds()
  expect rings is [ring]
    and ring.target == pressed.target.id
    and ring.center == pressed.target.bounds.center()
    and ring.progress == min(share, 1.0)
}

fn Run.show(edit self, changed: [Target]) {
  @pointer.set_targets(changed + [up, stop])
  edit pressed = @pressed else return
  if pressed.target.id != "down" { return }
  if changed is [target] { pressed.target = target }
  if changed.is_empty() or pressed.target.role is not :repeater or pressed.is_used_up() {
    pressed.is_ended = true
  }
}

fn Run.undergo(edit self, event: Event) {
  match event {
    :look(column, ticks) => for _ in 0..ticks { @report(Point(F64(column) * 25.0, 50.0)) }
    :lose(ticks) => for _ in 0..ticks { @report(none) }
    :fall_silent(ticks) => {
      @now += 100ms + ticks * 10ms
      @was_steady = false
    }
    :vary(variation) => @show([
      Target {
        ..down,
        bounds: Rect(F64(variation.column) * -10.0, 0.0, 150.0, 100.0),
        repeat_interval: variation.interval.map(millis => millis * 1ms),
        repeat_limit: variation.limit.map(limit => limit),
      },
    ])
    :make_button => @show([Target { ..down, role: :button }])
    :remove => @show([])
    :restart => {
      @pointer.restart_tracking()
      @now = 0s
      @was_steady = false
      if edit @pressed is some(pressed) { pressed.is_ended = true }
    }
    :release => expect @pointer.release() == @release()
    :nap => expect @pointer.rest() + @pointer.wake() == @release() + [:rest, :wake]
    :hit_switch => @hit_switch()
  }
}

// Each round starts with a new press of Down, so that most events come while something is pressed.
test "repeats, releases and rings agree with the model" (
  delay: Millis,
  interval: Millis,
  has_long_blinks: Bool,
  rounds: List<(Bool, List<(Ticks, Event)>)>,
) {
  settings = Settings {
    repeat_delay: delay * 1ms,
    repeat_interval: interval * 1ms,
    longest_blink: if has_long_blinks { 1s } else { 500ms },
  }

  var run = Run { pointer: Pointer(settings) }
  for (is_by_switch, events) in rounds {
    run.show([down])
    run.undergo(:look(12, 10))
    run.undergo(:look(5, if is_by_switch { 10 } else { 40 }))
    if is_by_switch { run.hit_switch() }
    expect run.pressed?.target.id == "down"
    for (ticks, event) in events {
      run.undergo(event)
      run.undergo(:look(5, ticks))
    }
  }
}
