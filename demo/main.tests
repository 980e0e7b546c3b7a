import system { FakeLog, FakeStdout }

test "Ada does all that she meant to, and nothing else" {
  var stdout = FakeStdout.new()
  code = with Console = edit stdout, Log = FakeLog.new() { main() }
  expect code == 0
  expect stdout.out.utf8_lossy().lines().filter_map(line => line.cut_text("s: ").1) == [
    "click like, and the offset is now (0, -4)",
    "magnify undo and redo",
    "click redo, and the offset is now (-1, -6)",
    "pick up photo",
    "drop photo on album at (581, 323)",
    "rest",
    "wake",
  ]
}

fn Person.new() -> Person {
  var pointer = Pointer()
  pointer.set_targets(screen)
  Person { app: App { pointer } }
}

// Looks away, and then at the line between Undo and Redo, this many percent of the way down it.
fn Person.look_between(edit self, percent: Int) {
  undo = @app.pointer.targets.first_where(target => target.id == "undo") else panic("it's gone")
  aim = Point(undo.bounds.right, undo.bounds.top + undo.bounds.height() * F64(percent) / 100.0)
  for _ in 0..10 { @report(Point(2000.0, 2000.0)) }
  for _ in 0..40 { @report(aim) }
}

test "a second magnification shows the same two buttons" with Console = FakeStdout.new() {
  var person = Person()
  person.look_between(50)
  person.look_between(50)
  expect person.app.pointer.targets.map(target => target.id) == ["undo", "redo"]
}

type Percent = Int where 5 <= it <= 95
type Depth = List<Percent> where it.size <= 6

test "each magnification enlarges the part of the screen that was looked at" (looks: Depth)
    with Console = FakeStdout.new() {
  line = Rect(318.0, 60.0, 0.0, 18.0)
  var person = Person(), shown = line
  for percent in looks {
    person.look_between(percent)
    request = person.app.magnified else panic("it should be open")
    meant = Point(318.0, shown.top + shown.height() * F64(percent) / 100.0)
    expect request.area.center().distance_to(meant) < 0.001
    expect person.app.pointer.targets.map(target => target.id) == request.between
    shown = line.clipped_to(request.area)
  }
}
