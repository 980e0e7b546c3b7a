// Hits the switch with a gaze that has no jitter, and checks what that does and what follows it.
import dwell { Action, Drop, Point, Rect, Target }
import ../user { User, down, pin, tile, tray }

const play = tile("play", 0, 0)
const stop = tile("stop", 100, 0)
const resume = Target { ..tile("resume", 0, 0), role: :wake }

// Looks long enough to settle, and hits the switch.
fn User.hit_at(edit self, x: Int, y: Int) -> List<Action> {
  expect @look(x, y, 200ms) == []
  @pointer.hit_switch()
}

test "the switch clicks at once, and again after a look away" {
  var user = User([play])
  expect user.hit_at(50, 50) == [:click("play")]
  expect user.look(500, 500, 300ms) == []
  expect user.hit_at(50, 50) == [:click("play")]
}

test "a hit before the look has settled does nothing, and isn't saved for later" {
  var user = User([play]), later = User([play])
  expect user.pointer.hit_switch() == []
  expect user.look(50, 50, 100ms) == [] and user.pointer.hit_switch() == []
  expect user.timed(50, 50, 900ms) == [(710ms, :click("play"))]
  expect later.look(50, 50, 110ms) == [] and later.pointer.hit_switch() == [:click("play")]
}

test "a hit in a blink does nothing, and the dwell goes on" {
  var user = User([play])
  expect user.look(50, 50, 400ms) + user.blink(100ms) == []
  expect user.pointer.hit_switch() == []
  expect user.timed(50, 50, 500ms) == [(820ms, :click("play"))]
}

test "a hit does nothing while the gaze wavers, or with no target within reach" {
  var user = User([play])
  expect user.look(50, 50, 400ms) + user.look(500, 500, 50ms) == []
  expect user.frame?.cursor == Point(50.0, 50.0) and user.pointer.hit_switch() == []
  expect user.look(500, 500, 150ms) == [] and user.pointer.hit_switch() == []
}

test "a hit does nothing in a jump, after a loss or after a restart" {
  var user = User([play])
  expect user.look(50, 50, 400ms) == []
  match each(0..4) {
    0 => user.pointer.restart_tracking()
    1 => expect user.blink(600ms) == [] and user.frame?.motion == :lost
    2 => expect user.blink(600ms) + user.look(50, 50, 50ms) == [] and user.frame?.motion == :jumping
    else => expect user.hold(Point(F64.infinity(), 50.0), 10ms) == []
  }

  expect user.pointer.hit_switch() == []
}

test "one sample back in the look after a blink is steady enough" {
  var user = User([play])
  expect user.look(50, 50, 200ms) + user.blink(100ms) + user.look(50, 50, 10ms) == []
  expect user.pointer.hit_switch() == [:click("play")]
}

test "a target is within reach up to 30 pixels away" {
  var near = User([play]), far = User([play])
  expect near.hit_at(130, 50) == [:click("play")] and far.hit_at(131, 50) == []
}

test "a hit needs none of a long dwell, and is the choice that can be confirmed" {
  var user = User([Target { ..play, dwell: 5s }])
  expect user.hit_at(50, 62) == [:click("play")]
  expect user.pointer.confirm("play") and user.pointer.offset() == Point(0.0, -3.0)
}

test "a hit clears every target's progress" {
  var user = User([play, tile("next", 300, 0)])
  expect user.look(350, 50, 700ms) + user.look(50, 50, 150ms) == []
  expect user.rings() == "next 82, play 7"
  expect user.pointer.hit_switch() == [:click("play")]
  expect user.blink(10ms) == [] and user.rings() == ""
}

test "one hit picks up, and a second drops" {
  var user = User([pin, tray])
  expect user.hit_at(330, 330) == [:pick_up("pin")]
  drop = Drop { item: "pin", zone: "tray", at: Point(650.0, 350.0) }
  expect user.hit_at(650, 350) == [:drop(drop)]
}

test "a hit on the item puts it back, and so does one that rests" {
  var user = User([pin, Target { ..play, role: :rest }])
  expect user.hit_at(330, 330) == [:pick_up("pin")] and user.look(600, 600, 200ms) == []
  expect user.hit_at(330, 330) == [:cancel_drag("pin")] and user.look(600, 600, 200ms) == []
  expect user.hit_at(330, 330) == [:pick_up("pin")]
  expect user.hit_at(50, 50) == [:cancel_drag("pin"), :rest]
}

test "a hit presses a repeater, and a hit on its neighbor releases it first" {
  var user = User([down, stop])
  expect user.hit_at(80, 50) == [:press("down")]
  expect user.timed(80, 50, 700ms) == [(800ms, :repeat("down", 1))]
  expect user.hit_at(130, 50) == [:release("down"), :click("stop")]
}

test "a press starts at the time of the latest sample" {
  var user = User([down])
  expect user.hit_at(50, 50) == [:press("down")]
  expect user.timed_hold(none, 600ms) == [(710ms, :release("down"))]
}

test "in rest mode, a hit only wakes" {
  var user = User([resume, tile("next", 300, 0)])
  expect user.pointer.rest() == [:rest]
  expect user.hit_at(50, 50) == [:wake]
  expect user.pointer.rest() == [:rest]
  expect user.hit_at(350, 50) == []
}

test "a hit between neighbors chooses neither, and asks once for magnification" {
  var user = User([play, stop]), patient = User([play, stop])
  actions = user.hit_at(100, 50)
  expect actions is [:magnify(_)] and actions == patient.look(100, 50, 1s)
  expect user.pointer.hit_switch() + user.look(100, 50, 2s) == []
  expect not user.pointer.confirm(each("play", "stop"))
}

test "one look activates once, whether the switch or the dwell comes first" {
  var user = User([play])
  first = if each(true, false) { user.hit_at(50, 50) } else { user.look(50, 50, 710ms) }
  expect first == [:click("play")] and user.pointer.hit_switch() == []
  expect user.look(50, 50, 2s) == [] and user.frame?.is_spent == true
  expect user.blink(2s) + user.hit_at(50, 50) == []
}

test "a hit doesn't fire a large target again from another part of it" {
  var user = User([Target { ..play, bounds: Rect(0.0, 0.0, 600.0, 100.0) }])
  expect user.hit_at(50, 50) == [:click("play")] and user.hit_at(500, 50) == []
}

test "a hit on a pressed repeater doesn't disturb it" {
  var user = User([down])
  expect user.hit_at(50, 50) == [:press("down")] and user.hit_at(50, 50) == []
  expect user.timed(50, 50, 500ms) == [(800ms, :repeat("down", 1))]
}

test "only a hit that acts brings a release that's waiting" {
  var user = User([down, stop])
  expect user.hit_at(80, 50) == [:press("down")] and user.look(130, 50, 200ms) == []
  user.pointer.set_targets([])
  expect user.pointer.hit_switch() == []
  if each(true, false) {
    expect user.look(130, 50, 10ms) == [:release("down")]
  } else {
    user.pointer.set_targets([stop])
    expect user.pointer.hit_switch() == [:release("down"), :click("stop")]
    expect user.look(130, 50, 1s) == []
  }
}

test "a hit goes by the layout and the mode at the call" {
  var user = User([tile("next", 300, 0)])
  expect user.look(50, 50, 200ms) == []
  user.pointer.set_targets([play, resume])
  if each(true, false) {
    expect user.pointer.hit_switch() == [:click("play")]
  } else {
    expect user.pointer.rest() + user.pointer.hit_switch() == [:rest, :wake]
  }
}

test "a drop lands by the offset at the call, and teaches from the uncorrected gaze" {
  var user = User([pin, tray])
  expect user.hit_at(330, 342) == [:pick_up("pin")] and user.look(650, 353, 200ms) == []
  expect user.pointer.confirm("pin") and user.pointer.offset() == Point(0.0, -3.0)
  drop = Drop { item: "pin", zone: "tray", at: Point(650.0, 350.0) }
  expect user.pointer.hit_switch() == [:drop(drop)]
  expect user.pointer.confirm("tray") and user.pointer.offset() == Point(0.0, -3.0)
}

const erase = tile("erase", 0, 0, 300)

// Has clicked Play at its edge, and is looking 60 pixels to the right of that.
fn beside_a_click() -> User {
  var user = User([play])
  expect user.hit_at(90, 50) == [:click("play")] and user.look(150, 50, 200ms) == []
  expect user.frame?.is_spent == false
  user
}

test "what has come under the last action since the latest sample is held" {
  var user = beside_a_click()
  user.pointer.set_targets([erase])
  expect user.pointer.hit_switch() == []
  expect user.hit_at(250, 50) == [:click("erase")]
}

test "so is what has become live there" {
  var user = beside_a_click()
  user.pointer.set_targets([Target { ..erase, role: :wake }])
  expect user.look(150, 50, 10ms) == [] and user.frame?.is_spent == false
  expect user.pointer.rest() + user.pointer.hit_switch() == [:rest]
}

test "the target that fired is still spent if it has just moved under the gaze" {
  var user = beside_a_click()
  user.pointer.set_targets([tile("play", 100, 0)])
  expect user.pointer.hit_switch() == []
}

test "a look that was spent can fire what has replaced the held target" {
  var user = beside_a_click()
  user.pointer.set_targets([erase])
  expect user.look(150, 50, 10ms) == [] and user.frame?.is_spent == true
  user.pointer.set_targets([stop])
  expect user.pointer.hit_switch() == [:click("stop")]
}

const delete = tile("delete", 0, 0, 24)
const save = tile("save", 40, 0, 24)

test "a hit that comes too early doesn't click the button that was just left" {
  var user = User([delete, save])
  expect user.look(12, 12, 400ms) + user.look(52, 12, 90ms) + user.pointer.hit_switch() == []
  expect user.look(52, 12, 210ms) + user.pointer.hit_switch() == [:click("save")]
}

// Whether a hit clicks Delete, when the last sample of a look at it is this far across.
fn clicks_with_a_sample_at(x: Int, layout: List<Target>) -> Bool {
  var user = User(layout)
  expect user.look(12, 12, 400ms) + user.look(x, 12, 10ms) == []
  actions = user.pointer.hit_switch()
  expect actions is [] | [:click("delete")]
  actions != []
}

test clicks_with_a_sample_at {
  39, [delete, save]                                => true
  40, [delete, save]                                => false
  40, [delete, Target { ..save, role: :drop_zone }] => true
  24, [erase, delete]                               => true
  25, [erase, delete]                               => false
}

test "a sample on a button isn't on the page under it" {
  var user = User([erase, save])
  expect user.look(52, 55, 400ms) + user.look(52, 20, 10ms) + user.pointer.hit_switch() == []
  expect user.look(52, 55, 10ms) + user.pointer.hit_switch() == [:click("erase")]
}

test "the offset says which target the latest sample lies on" {
  var user = User([tile("guide", 300, 0), delete, save])
  expect user.hit_at(330, 50) == [:click("guide")] and user.pointer.confirm("guide")
  expect user.pointer.offset() == Point(5.0, 0.0)
  expect user.look(7, 12, 400ms) + user.look(35, 12, 10ms) + user.pointer.hit_switch() == []
  expect user.look(34, 12, 10ms) + user.pointer.hit_switch() == [:click("delete")]
}

test "a hit between neighbors asks for magnification, wherever the latest sample lies" {
  var user = User([delete, save])
  expect user.look(12, 12, 400ms) + user.look(52, 12, 150ms) == []
  expect user.pointer.hit_switch() is [:magnify(_)]
}
