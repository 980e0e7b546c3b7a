// A small photo app, used by a simulated person whose eye tracker shakes and aims 14 pixels low.
import dwell { Action, Magnification, Point, Pointer, Rect, Sample, Target }
import random

const screen: List<Target> = [
  Target { id: "like", bounds: Rect(40.0, 40.0, 120.0, 60.0) },
  Target { id: "undo", bounds: Rect(300.0, 60.0, 18.0, 18.0) },
  Target { id: "redo", bounds: Rect(318.0, 60.0, 18.0, 18.0) },
  Target { id: "photo", bounds: Rect(40.0, 240.0, 200.0, 160.0), role: :draggable },
  Target { id: "album", bounds: Rect(400.0, 200.0, 360.0, 240.0), role: :drop_zone },
  Target { id: "down", bounds: Rect(400.0, 500.0, 100.0, 80.0), role: :repeater },
  Target { id: "shrink", bounds: Rect(700.0, 60.0, 18.0, 18.0), role: :repeater, repeat_limit: 2 },
  Target { id: "grow", bounds: Rect(718.0, 60.0, 18.0, 18.0), role: :repeater, repeat_limit: 2 },
  Target { id: "pause", bounds: Rect(660.0, 500.0, 100.0, 80.0), role: :rest },
  Target { id: "resume", bounds: Rect(660.0, 500.0, 100.0, 80.0), role: :wake },
]

const magnifier_view = Rect(80.0, 0.0, 600.0, 600.0)

// The part that a real app would have.
type App { pointer: Pointer, magnified: Magnification? = none }

fn App.on_sample(edit self, sample: Sample) {
  // A real app would also draw frame.cursor and frame.rings.
  frame = @pointer.feed(sample)
  for action in frame.actions { Console.print("  {sample.at}: {@carry_out(action)}") }

  // A choice closes the magnifier, but a press keeps it open until the release. Only the last
  // action decides, since a release can come just before another action in the same view.
  if frame.actions.last() is some(last) and last is not :magnify(_) | :press(_) | :repeat(_, _) {
    @magnified = none
    @pointer.set_targets(screen)
  }
}

fn App.carry_out(edit self, action: Action) -> Text {
  match action {
    :click(id) => {
      // This app has no way to hear that a click was a mistake, so it confirms each one at once.
      _ = @pointer.confirm(id)
      "click {id}, and the offset is now {rounded(@pointer.offset())}"
    }
    :pick_up(id) => "pick up {id}"
    :drop(drop) => {
      at = @magnified.map(request => request.on_screen(drop.at, magnifier_view)) else drop.at
      "drop {drop.item} on {drop.zone} at {rounded(at)}"
    }
    :cancel_drag(id) => "put {id} back"
    :magnify(asked) => {
      // The look may have been inside the magnifier, at targets that are still too close.
      request = @magnified.map(outer => asked.within(outer, magnifier_view)) else asked
      @pointer.set_targets(request.layout(screen, magnifier_view))
      @magnified = request
      "magnify {request.between.join(" and ")}"
    }
    :rest => "rest"
    :wake => "wake"
    :press(id) => "press {id}"
    :repeat(id, number) => "repeat {number} of {id}"
    :release(id) => "release {id}"
  }
}

// Adding zero turns a -0 into 0.
fn rounded(point: Point) -> Text { "({point.x.round() + 0.0}, {point.y.round() + 0.0})" }

// The part that stands in for a person and their tracker.
type Person { app: App, rng: random.Rng = random.new(1), now: Duration = 0s }

fn Person.look_at(edit self, id: Str, duration: Duration) {
  target = @app.pointer.targets.first_where(target => target.id == id) else panic("it isn't shown")
  aim = target.bounds.center()
  for _ in 0..duration / 20ms {
    @report(Point(aim.x + 10.0 * @rng.normal(), aim.y + 14.0 + 10.0 * @rng.normal()))
  }
}

fn Person.blink(edit self) {
  for _ in 0..15 { @report(none) }
}

fn Person.report(edit self, position: Point?) {
  @now += 20ms
  @app.on_sample(Sample { at: @now, position })
}

fn main() {
  var pointer = Pointer()
  pointer.set_targets(screen)
  var person = Person { app: App { pointer } }

  Console.print("Ada looks at Like, blinks for 300 ms, and stares on for 4 s.")
  person.look_at("like", 400ms)
  person.blink()
  person.look_at("like", 4s)

  Console.print("She looks at the tiny Redo, and then finds it in the magnifier.")
  person.look_at("redo", 1s)
  person.look_at("redo", 1s)

  Console.print("She looks at the photo, scrolls down with it, and then looks at the album.")
  person.look_at("photo", 1s)
  person.look_at("down", 1800ms)
  person.look_at("album", 1s)

  Console.print("She finds the tiny Grow in the magnifier, and stares at it for 5 s.")
  person.look_at("grow", 2s)
  person.look_at("grow", 5s)

  Console.print("She pauses, gazes at Like and the photo, and resumes.")
  person.look_at("pause", 1s)
  person.look_at("like", 3s)
  person.look_at("photo", 3s)
  person.look_at("resume", 2s)
}
