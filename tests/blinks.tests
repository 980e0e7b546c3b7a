// Loses tracking in the middle of a dwell. glances.tests has the losses around unsettled glances.
import dwell { Point, Purpose, Role, Sample, Target }
import ../user { User, card_dropped_at, carrying_the_card, tile, two_buttons }

test "a blink keeps the progress and adds nothing to it" {
  var user = two_buttons()
  _ = user.look(50, 50, 410ms)
  expect user.blink(400ms) == [] and user.rings() == "a 50"
  expect user.look(50, 50, 300ms) == []
  expect user.look(50, 50, 10ms) == [:click("a")]
}

test "a blink keeps the progress even if it ends with a stray sample" {
  var user = two_buttons()
  expect user.look(50, 50, 410ms) + user.blink(490ms) + user.look(50, 300, 10ms) == []
  expect user.look(50, 50, 10ms) + user.blink(490ms) == [] and user.rings() == "a 50"
}

test "a long loss starts the dwell again" {
  var user = two_buttons()
  _ = user.look(50, 50, 700ms)
  if each(true, false) { expect user.blink(2s) == [] } else { user.now += 2s }
  expect user.look(50, 50, 700ms) == []
  expect user.look(50, 50, 10ms) == [:click("a")]
}

test "a silence from the tracker doesn't count" {
  var user = two_buttons()
  _ = user.look(50, 50, 410ms)
  for silence in 0..20 {
    user.now += 300ms
    expect user.look(50, 50, 10ms) == [] and user.frame?.motion == :steady
    expect user.rings() == if silence == 0 { "a 50" } else { "" }
  }
}

test "a tracker that slows down doesn't leave the cursor and a full ring on the last look" {
  var user = two_buttons()
  _ = user.look(50, 50, 700ms)
  for _ in 0..450 {
    user.now += 123ms
    expect user.look(350, 50, 10ms) == []
  }

  expect user.frame?.cursor == Point(350.0, 50.0) and user.rings() == ""
  expect user.look(50, 50, 600ms) == []
}

test "a ring doesn't wait out a faltering tracker for a glance to fire it" {
  var user = User([tile("erase", 0, 0)])
  expect user.look(50, 50, 700ms) + user.look(500, 500, 120ms) == []
  for _ in 0..400 {
    user.now += 140ms
    expect user.look(500, 500, 10ms) == []
  }

  expect user.rings() == "" and user.frame?.cursor == Point(500.0, 500.0)
  expect user.look(50, 50, 200ms) == []
  expect user.timed(50, 50, 1s) == [(61_530ms, :click("erase"))]
}

test "the longest blink costs no progress" {
  var user = User([tile("erase", 0, 0)])
  expect user.look(50, 50, 400ms) + user.blink(490ms) == []
  expect user.timed(50, 50, 1s) == [(1210ms, :click("erase"))]
}

test "a lone sample doesn't make two blinks of a longer loss" {
  var user = User([tile("erase", 0, 0)])
  expect user.look(50, 50, 400ms) + user.blink(290ms) + user.look(50, 50, 10ms) == []
  expect user.blink(290ms) == [] and user.rings() == ""
  expect user.timed(50, 50, 1s) == [(1600ms, :click("erase"))]
}

test "a blink keeps the progress toward a drop" {
  var user = carrying_the_card()
  expect user.look(400, 300, 410ms) + user.blink(400ms) + user.look(400, 300, 300ms) == []
  expect user.look(400, 300, 10ms) == card_dropped_at(400.0, 300.0)
}

// Gaps on both sides of the longest that counts as tracked, and of the longest blink.
type Gap = Int where 0 <= it <= 600
type Report = lost | on_target | elsewhere

test "progress lasts through exactly a blink without tracked time, whatever samples come" (
  purpose: Purpose,
  is_dragging: Bool,
  has_moved_on: Bool,
  reports: List<(Gap, Report)>,
) {
  var user = if is_dragging { carrying_the_card() } else { User([]) }
  role: Role = if is_dragging { :drop_zone } else { :button }
  var layout: List<Target> = [Target { ..tile("a", 300, 0), role }]
  if purpose is :magnify { layout.push(Target { ..tile("b", 400, 0), role }) }
  user.pointer.set_targets(layout)
  expect user.look(400, 50, 600ms) == []

  // In a drag, a look elsewhere starts the dwell again, which would leave no progress to watch.
  if has_moved_on and not is_dragging { expect user.look(900, 900, 120ms) == [] }
  expect user.rings() != ""

  var last_tracked = user.now, was_seen = true
  for (gap, report) in reports {
    position = match report {
      :lost => none
      :on_target => some(Point(400.0, 50.0))
      :elsewhere => some(Point(900.0, 900.0))
    }

    before = user.rings()
    user.now += gap * 1ms
    user.frame = user.pointer.feed(Sample { at: user.now, position })
    if was_seen and report is not :lost and 0 < gap <= 100 {
      last_tracked = user.now
    } else {
      expect user.rings() == if user.now - last_tracked > 500ms { "" } else { before }
    }

    was_seen = report is not :lost
  }
}
