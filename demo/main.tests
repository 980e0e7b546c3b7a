import system { FakeLog, FakeStdout }

test "Ada does all that she meant to, and nothing else" {
  var stdout = FakeStdout.new()
  code = with Console = edit stdout, Log = FakeLog.new() { main() }
  expect code == 0
  expect stdout.out.utf8_lossy().lines().filter_map(line => line.cut_text("s: ").1) == [
    "click like, and the offset is now (0, -4)",
    "magnify undo and redo",
    "click redo, and the offset is now (-1, -6)",
    "pick up photo",
    "drop photo on album at (581, 323)",
    "rest",
    "wake",
  ]
}
