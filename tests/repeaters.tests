// Presses repeaters with a steady gaze, and checks just when each action comes.
import dwell { Action, Drop, Point, Rect, Ring, Role, Sample, Settings, Target }
import ../user { Timeline, User, down, pin, tile, tray }

const stop = Target { ..tile("stop", 100, 0), dwell: 200ms }

// Has looked at Down for a second, of which 290 ms came after the press.
fn pressing(layout: List<Target> = [down], settings: Settings = Settings {}) -> User {
  var user = User(layout, settings)
  expect user.timed(50, 50, 1s) == [(710ms, :press("down"))]
  user
}

// Repeats of Down at these times, numbered from 1.
fn repeats(times: [Duration]) -> Timeline {
  List.filled_by(times.size, at => (times[at], Action.repeat("down", at + 1)))
}

test "a dwell presses and repeats, a look away releases, and a look back presses again" {
  var user = pressing()
  expect user.look(50, 50, 10ms) == [] and user.frame?.is_spent == true
  ring = Ring { target: "down", purpose: :repeat, center: Point(50.0, 50.0), progress: 0.5 }
  expect user.frame?.rings == [ring]
  expect user.timed(50, 50, 990ms) == repeats([1310ms, 1510ms, 1710ms, 1910ms])
  expect user.rings() == "down 45+"
  expect user.timed(500, 500, 1s) == [(2110ms, :release("down"))] and user.rings() == ""
  expect user.timed(50, 50, 1400ms) == [(3710ms, :press("down")), (4310ms, :repeat("down", 1))]
}

test "the ring is there from the press, and is empty then" {
  var user = User([down])
  expect user.look(50, 50, 710ms) == [:press("down")] and user.rings() == "down 0+"
}

test "a blink pauses the repeats and loses nothing" {
  var user = pressing()
  expect user.blink(490ms) == [] and user.rings() == "down 48+"
  expect user.timed(50, 50, 400ms) == repeats([1810ms])
}

test "so does a look between it and a neighbor, or just beside it" {
  var user = pressing([down, Target { ..stop, dwell: 1s }])
  expect user.look(each(100, 125), 50, 300ms) + user.look(50, 50, 110ms) == []
  expect user.rings().ends_with("down 48+")
  expect user.timed(50, 50, 400ms) == repeats([1720ms])
}

test "the delay and the interval are settings" {
  var user = pressing([down], Settings { repeat_delay: 1s, repeat_interval: 300ms })
  expect user.timed(50, 50, 1500ms) == repeats([1710ms, 2010ms, 2310ms])
}

// Looks at Down through a tracker with this period.
fn sampled_every(period: Duration, until: Duration, settings: Settings) -> Timeline {
  var user = User([down], settings), timeline: Timeline = []
  for tick in 1..=until / period {
    frame = user.pointer.feed(Sample { at: tick * period, position: Point(50.0, 50.0) })
    for action in frame.actions { timeline.push((tick * period, action)) }
  }

  timeline
}

test "time that's left over counts toward the next repeat" {
  expect sampled_every(30ms, 2010ms, Settings {})
    == [(750ms, Action.press("down"))] + repeats([1350ms, 1560ms, 1770ms, 1950ms])
}

// The ring just after the first repeat, which leaves 5 ms over.
fn ring_with_interval(repeat_interval: Duration) -> Text {
  var user = pressing([down], Settings { repeat_delay: 595ms, repeat_interval })
  expect user.timed(50, 50, 310ms) == repeats([1310ms])
  user.rings()
}

test ring_with_interval {
  10ms => "down 50+"
  6ms  => "down 83+"
  5ms  => "down 0+"
  1ms  => "down 0+"
}

test "a sample gives one repeat at most" {
  var user = pressing([down], Settings { repeat_interval: 1ms })
  expect user.timed(50, 50, 330ms) == repeats([1310ms, 1320ms, 1330ms])
}

test "what appears under the last repeat is held" {
  var user = pressing([Target { ..down, bounds: Rect(0.0, 0.0, 600.0, 100.0) }])
  expect user.timed(300, 50, 1s) == repeats([1420ms, 1620ms, 1820ms])
  user.pointer.set_targets([Target { id: "erase", bounds: Rect(200.0, 0.0, 300.0, 300.0) }])
  expect user.timed(350, 50, 5s) == [(2010ms, :release("down"))]
}

test "a press goes on through a move, and only the press can be confirmed" {
  var user = pressing()
  user.pointer.set_targets([Target { ..down, bounds: Rect(20.0, 0.0, 100.0, 100.0) }])
  expect user.timed(50, 50, 400ms) == repeats([1310ms]) and user.pointer.confirm("down")
  expect user.frame?.rings.map(ring => ring.center) == [Point(70.0, 50.0)]
  expect user.timed(50, 50, 200ms) == [(1510ms, :repeat("down", 2))]
  expect not user.pointer.confirm("down") and user.pointer.offset() == Point(0.0, 0.0)
  expect user.pointer.release() == [:release("down")] and user.pointer.release() == []
  expect user.look(50, 50, 5s) == []
}

// When Down is released, after a press at its edge and then a look this far to the right. Up to 30
// pixels is within its reach. A blink may last for 2 s here, so that it's not what ends the press.
fn released_by_a_look(distance: Int) -> Duration {
  var user = User([down], Settings { longest_blink: 2s })
  expect user.look(100, 50, 1s) == [:press("down")]
  [(at, :release("down"))] = user.timed(100 + distance, 50, 3s) else panic("it should release")
  at
}

test released_by_a_look {
  81 => 1110ms
  80 => 1710ms
  41 => 1710ms
}

test "closing the eyes releases, and isn't a look away" {
  var user = pressing()
  expect user.timed_hold(none, 600ms) == [(1510ms, :release("down"))]
  expect user.look(50, 50, 5s) == [] and user.frame?.is_spent == true
}

test "a silence releases, even straight after the press" {
  var user = User([down])
  expect user.look(50, 50, 710ms) == [:press("down")]
  user.now += 490ms
  expect user.timed(50, 50, 10ms) == []
  user.now += 100ms
  expect user.timed(50, 50, 3s) == [(1320ms, :release("down"))]
}

test "a look between a pressed target and its neighbor only releases it" {
  var user = pressing([down, stop]), fresh = User([down, stop])
  expect user.timed(100, 50, 2s) == [(1510ms, :release("down"))]
  expect fresh.timed(100, 50, 2s) is [(at, :magnify(request))]
    and at == 710ms
    and request.between == ["down", "stop"]
}

test "the release comes before another dwell's action" {
  role: Role = each(:button, :repeater, :draggable, :rest)
  var user = User([down, Target { ..stop, role }])
  expect user.look(80, 50, 1s) == [:press("down")]
  action: Action = match role {
    :button => :click("stop")
    :repeater => :press("stop")
    :draggable => :pick_up("stop")
    else => :rest
  }

  duration = if role is :repeater { 500ms } else { 1s }
  expect user.timed(130, 50, duration) == [(1310ms, :release("down")), (1310ms, action)]
}

test "the release comes before a request for magnification" {
  var user = User([down, stop], Settings { longest_blink: 2s })
  expect user.look(10, 50, 1s) == [:press("down")]
  expect user.look(100, 50, 700ms) == []
  expect user.look(100, 50, 10ms) is [:release("down"), :magnify(_)]
}

test "the app can release, and the look stays spent" {
  var user = pressing()
  expect user.pointer.release() == [:release("down")] and user.pointer.release() == []
  expect user.look(50, 50, 5s) == [] and user.frame?.is_spent == true
}

test "a call that does nothing doesn't release" {
  var user = pressing()
  expect user.pointer.cancel_drag() + user.pointer.wake() == []
  expect user.pointer.rest() == [:release("down"), :rest]
}

fn scrolling_with_the_pin() -> User {
  var user = User([down, pin, tray])
  expect user.look(330, 330, 1s) == [:pick_up("pin")]
  expect user.timed(50, 50, 1400ms) == [(1710ms, :press("down")), (2310ms, :repeat("down", 1))]
  user
}

test "a drag goes on through a press" {
  var user = scrolling_with_the_pin()
  drop = Drop { item: "pin", zone: "tray", at: Point(650.0, 350.0) }
  expect user.timed(650, 350, 1s) == [(2510ms, :release("down")), (3110ms, :drop(drop))]
}

test "resting releases first, and then nothing presses" {
  var user = scrolling_with_the_pin()
  expect user.pointer.rest() == [:release("down"), :cancel_drag("pin"), :rest]
  expect user.look(50, 50, 2s) + user.look(500, 500, 1s) + user.look(50, 50, 2s) == []
}

test "the release comes before the app's cancel of a drag" {
  var user = scrolling_with_the_pin()
  expect user.pointer.cancel_drag() == [:release("down"), :cancel_drag("pin")]
}

// Each of these ends the press of Down, and leaves it in the layout as it was.
fn User.interrupt(edit self) {
  match each(0..3) {
    0 => @pointer.restart_tracking()
    1 => @pointer.set_targets([])
    else => @pointer.set_targets([Target { ..down, role: :button }])
  }

  @pointer.set_targets([down])
}

test "after a restart, or a layout without the repeater, the next sample releases" {
  var user = pressing()
  user.interrupt()
  expect user.hold(each(none, some(Point(50.0, 50.0))), 10ms) == [:release("down")]
  expect user.look(50, 50, 5s) == []
}

test "a call of the app's brings that release sooner, and it still comes once" {
  var user = pressing()
  user.interrupt()
  if each(true, false) {
    expect user.pointer.release() == [:release("down")]
  } else {
    expect user.pointer.rest() == [:release("down"), :rest]
  }

  expect user.look(50, 50, 5s) == []
}

test "a refused layout doesn't end a press, and a refused sample doesn't lose a release" {
  var user = pressing()
  expect user.pointer.set_targets([stop, stop]) fails :duplicate_id("stop")
  expect user.look(50, 50, 10ms) == []
  user.pointer.set_targets([])
  user.now = 0s
  expect user.look(50, 50, 10ms) fails _
  user.now = 1010ms
  expect user.look(50, 50, 10ms) == [:release("down")]
}

test "a target's own interval and limit apply, afresh for each press" {
  var user = User([Target { ..down, repeat_interval: 50ms, repeat_limit: 3 }])
  expect user.timed(50, 50, 5s) == [
    (710ms, :press("down")),
    (1310ms, :repeat("down", 1)),
    (1360ms, :repeat("down", 2)),
    (1410ms, :repeat("down", 3)),
    (1410ms, :release("down")),
  ]

  expect user.rings() == "" and user.look(500, 500, 200ms) == []
  expect user.look(50, 50, 5s).count(action => action is :repeat(_, _)) == 3
}

test "a limit of one gives one repeat" {
  var user = pressing([Target { ..down, repeat_limit: 1 }])
  expect user.timed(50, 50, 5s) == [(1310ms, :repeat("down", 1)), (1310ms, :release("down"))]
}

test "other roles ignore an interval and a limit" {
  role = each(Role.all.filter(role => role is not :repeater))
  plain = Target { ..down, role }
  var user = User([Target { ..plain, repeat_interval: 50ms, repeat_limit: 1 }])
  var other = User([plain])
  expect user.timed(50, 50, 5s) == other.timed(50, 50, 5s)
}

// Has had two repeats, and 90 ms toward the third, when the layout changes at 1,600 ms.
fn changed_to(target: Target) -> User {
  var user = pressing([Target { ..down, repeat_limit: 3 }])
  expect user.timed(50, 50, 600ms) == repeats([1310ms, 1510ms])
  user.pointer.set_targets([target])
  user
}

test "a new interval and a higher limit apply to the count and the time so far" {
  var user = changed_to(Target { ..down, repeat_interval: 100ms, repeat_limit: 4 })
  expect user.timed(50, 50, 5s)
    == [(1610ms, :repeat("down", 3)), (1710ms, :repeat("down", 4)), (1710ms, :release("down"))]
}

test "an interval that's shortened to less than was gathered waits for a sample with time" {
  var user = changed_to(Target { ..down, repeat_interval: 30ms })
  expect user.blink(10ms) + user.look(50, 50, 10ms) == [] and user.rings() == "down 100+"
  expect user.timed(50, 50, 40ms) == [(1630ms, :repeat("down", 3)), (1660ms, :repeat("down", 4))]
}

test "a limit that's lowered to the count or below releases, even if it's raised again" {
  var user = changed_to(Target { ..down, repeat_interval: 1ms, repeat_limit: each(1, 2) })
  if each(true, false) { user.pointer.set_targets([down]) }
  expect user.timed(50, 50, 5s) == [(1610ms, :release("down"))]
}

test "a repeat that's due doesn't come after a layout has ended the press" {
  var user = User([down])
  expect user.look(50, 50, 1300ms) == [:press("down")]
  user.pointer.set_targets([Target { ..down, role: :button }])
  user.pointer.set_targets([down])
  expect user.timed(50, 50, 5s) == [(1310ms, :release("down"))]
}
