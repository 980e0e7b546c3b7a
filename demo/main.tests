import dwell { Settings }
import system { FakeLog, FakeStdout }

test "Ada does all that she meant to, and nothing else" {
  var stdout = FakeStdout.new()
  code = with Console = edit stdout, Log = FakeLog.new() { main() }
  expect code == 0
  expect stdout.out.utf8_lossy().lines().filter_map(line => line.cut_text("s: ").1) == [
    "click like, and the offset is now (0, -4)",
    "magnify undo and redo",
    "click redo, and the offset is now (-1, -6)",
    "pick up photo",
    "press down",
    "repeat 1 of down",
    "repeat 2 of down",
    "repeat 3 of down",
    "release down",
    "drop photo on album at (581, 328)",
    "magnify shrink and grow",
    "press grow",
    "repeat 1 of grow",
    "repeat 2 of grow",
    "release grow",
    "rest",
    "wake",
  ]
}

fn Person.new(settings: Settings = Settings {}) -> Person {
  var pointer = Pointer(settings)
  pointer.set_targets(screen)
  Person { app: App { pointer } }
}

// Looks away, and then at the line between Undo and Redo, this many percent of the way down it.
fn Person.look_between(edit self, percent: Int) {
  undo = @app.pointer.targets.first_where(target => target.id == "undo") else panic("it's gone")
  aim = Point(undo.bounds.right, undo.bounds.top + undo.bounds.height() * F64(percent) / 100.0)
  for _ in 0..10 { @report(Point(2000.0, 2000.0)) }
  for _ in 0..40 { @report(aim) }
}

test "a second magnification shows the same two buttons" with Console = FakeStdout.new() {
  var person = Person()
  person.look_between(50)
  person.look_between(50)
  expect person.app.pointer.targets.map(target => target.id) == ["undo", "redo"]
}

type Percent = Int where 5 <= it <= 95
type Depth = List<Percent> where it.size <= 6

test "each magnification enlarges the part of the screen that was looked at" (looks: Depth)
    with Console = FakeStdout.new() {
  line = Rect(318.0, 60.0, 0.0, 18.0)
  var person = Person(), shown = line
  for percent in looks {
    person.look_between(percent)
    request = person.app.magnified else panic("it should be open")
    meant = Point(318.0, shown.top + shown.height() * F64(percent) / 100.0)
    expect request.area.center().distance_to(meant) < 0.001
    expect person.app.pointer.targets.map(target => target.id) == request.between
    shown = line.clipped_to(request.area)
  }
}

fn Person.stare(edit self, x: F64, y: F64, duration: Duration) {
  for _ in 0..duration / 20ms { @report(Point(x, y)) }
}

test "the magnifier stays open until the last release, even from one repeater to the next" {
  var stdout = FakeStdout.new(), person = Person(Settings { longest_blink: 2s })
  with Console = edit stdout {
    // The line between Shrink and Grow is then at the center of the view, (380, 300).
    person.stare(718.0, 69.0, 1s)
    person.stare(355.0, 300.0, 1s)
    person.stare(405.0, 300.0, 1400ms)
    expect person.app.magnified is not none
    person.stare(405.0, 300.0, 200ms)
    expect person.app.magnified is none and person.app.pointer.targets == screen
  }

  expect stdout.out.utf8_lossy().lines() == [
    "  720ms: magnify shrink and grow",
    "  1.72s: press shrink",
    "  2.72s: release shrink",
    "  2.72s: press grow",
    "  3.32s: repeat 1 of grow",
    "  3.52s: repeat 2 of grow",
    "  3.52s: release grow",
  ]
}
