// A simulated user with a tracker that reports every 10 ms, and the targets that tests share.
// With the default settings, a look takes 110 ms of samples to settle, and 600 ms more to click.
import ./dwell { Action, Drop, Frame, Point, Pointer, Rect, Sample, Settings, Target }

pub data User { pointer: Pointer, now: Duration = 0s, frame: Frame? = none }

pub fn User.new(targets: List<Target>, settings: Settings = Settings {}) -> User {
  var pointer = Pointer(settings)
  pointer.set_targets(targets)
  User { pointer }
}

// Reports the same position for a while, and returns the actions.
pub fn User.hold(edit self, position: Point?, duration: Duration) -> List<Action> {
  var actions = List<Action>()
  for _ in 0..duration / 10ms {
    @now += 10ms
    frame = @pointer.feed(Sample { at: @now, position })
    actions += frame.actions
    @frame = frame
  }

  actions
}

pub fn User.look(edit self, x: Int, y: Int, duration: Duration) -> List<Action> {
  @hold(Point(F64(x), F64(y)), duration)
}

pub fn User.blink(edit self, duration: Duration) -> List<Action> { @hold(none, duration) }

pub type Timeline = List<(Duration, Action)>

// Like `hold` and `look`, but each action comes with the time of its sample.
pub fn User.timed_hold(edit self, position: Point?, duration: Duration) -> Timeline {
  var timeline: Timeline = []
  for _ in 0..duration / 10ms {
    for action in @hold(position, 10ms) { timeline.push((@now, action)) }
  }

  timeline
}

pub fn User.timed(edit self, x: Int, y: Int, duration: Duration) -> Timeline {
  @timed_hold(Point(F64(x), F64(y)), duration)
}

// Each ring's target, and its progress in percent. A ? marks progress toward magnifying, and a +
// toward a repeat.
pub fn User.rings(self) -> Text {
  frame = @frame else return ""
  frame.rings
    .map(ring => {
      mark = match ring.purpose {
        :activate => ""
        :magnify => "?"
        :repeat => "+"
      }

      "{ring.target} {(ring.progress * 100.0).round()}{mark}"
    })
    .join(", ")
}

// A square button.
pub fn tile(id: Str, x: Int, y: Int, side: Int = 100) -> Target {
  Target { id, bounds: Rect(F64(x), F64(y), F64(side), F64(side)) }
}

pub const down = Target { ..tile("down", 0, 0), role: :repeater }
pub const pin = Target { ..tile("pin", 300, 300, 60), role: :draggable }
pub const tray = Target { ..tile("tray", 600, 300), role: :drop_zone }

pub fn two_buttons() -> User { User([tile("a", 0, 0), tile("b", 300, 0)]) }

pub fn desk() -> User {
  User([
    Target { id: "canvas", bounds: Rect(0.0, 0.0, 800.0, 600.0), role: :drop_zone },
    Target { ..tile("card", 0, 0), role: :draggable },
    Target { ..tile("other card", 1000, 0), role: :draggable },
    tile("a", 1000, 200),
    Target { ..tile("rest", 1000, 400), role: :rest },
  ])
}

pub fn carrying_the_card() -> User {
  var user = desk()
  expect user.look(400, 300, 2s) == []
  expect user.look(50, 50, 5s) == [:pick_up("card")] and user.pointer.mode == :dragging("card")
  user
}

pub fn card_dropped_at(x: F64, y: F64) -> List<Action> {
  [:drop(Drop { item: "card", zone: "canvas", at: Point(x, y) })]
}
