// Mixes glances that are too short to settle with blinks, and with a tracker that falters.
import dwell { Action, Point }
import ../user { User, tile }

const erase = tile("erase", 0, 0)

// The tracker gives stray samples as the eyelids close, and again as they open.
fn User.blink_with_strays(edit self, opening: Duration = 60ms) -> List<Action> {
  @look(50, 150, 60ms) + @blink(200ms) + @look(50, 150, opening)
}

// Gives a minute of samples that bring no tracked time, with silence or lost samples between them.
fn User.falter(edit self, x: Int, y: Int) {
  is_silent = each(true, false)
  end = @now + 1m
  while @now < end {
    if is_silent { @now += 140ms } else { expect @blink(10ms) == [] }
    expect @look(x, y, 10ms) == []
  }
}

fn after_a_click() -> User {
  var user = User([erase])
  expect user.timed(50, 50, 1s) == [(710ms, :click("erase"))]
  user
}

test "strays on both sides of a blink aren't a look away" {
  var user = after_a_click()
  for _ in 0..3 {
    expect user.blink_with_strays() + user.look(50, 50, 1s) == []
  }
}

test "strays that settle by themselves are a look away" {
  var user = after_a_click()
  expect user.blink_with_strays(opening: 110ms) == []
  expect user.timed(50, 50, 1s) == [(2080ms, :click("erase"))]
}

test "a settled look and its progress survive a blink with strays on both sides" {
  var user = User([erase])
  expect user.look(50, 50, 410ms) + user.blink_with_strays() == []
  expect user.rings() == "erase 50" and user.frame?.cursor == Point(50.0, 50.0)
  expect user.timed(50, 50, 1s) == [(1040ms, :click("erase"))]
}

fn click_after_a_glance_and(loss: Duration) -> Duration {
  var user = User([erase])
  expect user.look(50, 50, 60ms) + user.blink(loss) == []
  [(at, :click("erase"))] = user.timed(50, 50, 1s) else panic("it should click once")
  at
}

test click_after_a_glance_and {
  20ms  => 740ms
  90ms  => 810ms
  100ms => 870ms
  200ms => 970ms
}

test "a faltering tracker keeps no old glance for the switch to fire" {
  var user = User([erase])
  expect user.look(50, 50, 100ms) == []
  user.falter(500, 500)
  expect user.frame?.cursor == Point(500.0, 500.0)
  expect user.look(50, 50, 10ms) + user.pointer.hit_switch() == []
  expect user.timed(50, 50, 1s) == [(60_810ms, :click("erase"))]
}

test "an old glance and a new stray don't add up to a look away" {
  var user = after_a_click()
  expect user.look(450, 50, 100ms) == []
  user.falter(50, 50)
  expect user.look(450, 50, 10ms) + user.look(50, 50, 1s) == []
}

type Glance = Int where 1 <= it <= 10  // Too few samples to settle.
type Loss = Int where 10 <= it <= 70   // Enough missing samples to exceed the longest gap.
type Stray = Int where 140 <= it <= 200

fn User.glance_and_vanish(edit self, y: Stray, glance: Glance, loss: Loss, is_silent: Bool) {
  for _ in 0..glance {
    expect @look(50, y, 10ms) + @pointer.hit_switch() == [] and @frame?.motion != :steady
  }

  if is_silent { @now += loss * 10ms } else { expect @blink(loss * 10ms) == [] }
}

test "glances with losses between them never add up to a look" (
  glances: List<(Stray, Glance, Loss, Bool)>,
) {
  var user = after_a_click()
  for (y, glance, loss, is_silent) in glances { user.glance_and_vanish(y, glance, loss, is_silent) }
  expect user.look(50, 50, 1s) == []
}

test "a look doesn't outlast a long run of such glances elsewhere" (
  y: Stray,
  glance: Glance,
  loss: Loss,
  is_silent: Bool,
) {
  var user = User([erase])
  expect user.look(50, 50, 700ms) == []
  for _ in 0..12 { user.glance_and_vanish(y, glance, loss, is_silent) }
  expect user.frame?.cursor != Point(50.0, 50.0)
  expect user.look(50, 50, 100ms) + user.pointer.hit_switch() == []
}
