// Turns a jittery gaze or head pointer into deliberate clicks and drags.
//
// Give a Pointer the targets on the screen, and feed it each sample from the tracker. It returns a
// Frame with what to draw and what to do. It reads no clock, so the same samples always give the
// same frames.

pub module

// This file has all that a caller uses. `feed` takes a sample through the steps in sampling.stet,
// and a full dwell or the switch ends in acting.stet. The claims name the rules in rules.stet.
part layouts, sampling, acting, rules

import ./aim { Look }
import ./charges { Charge, Charges }
import ./drift { Drift }
import ./gaze { Gaze }
import ./geometry
import ./latch { Anchor, Hold, Latch }
import ./magnifier
import ./presses { Press }
import ./pursuit { Pursuit }
import ./targets
import ./tuning

pub type Point = geometry.Point
pub type Rect = geometry.Rect
pub type Settings = tuning.Settings
pub type Distance = tuning.Distance
pub type Dwell = tuning.Dwell
pub type Span = tuning.Span
pub type Limit = tuning.Limit
pub type Fraction = tuning.Fraction
pub type Sample = gaze.Sample
pub type Motion = gaze.Motion
pub type Target = targets.Target
pub type Role = targets.Role
pub type Mode = targets.Mode
pub type Purpose = charges.Purpose
pub type Magnification = magnifier.Magnification

// Each Text is a target's id. Every pick_up is followed by one drop or one cancel_drag, and every
// press by its repeats and then one release.
pub type Action =
  | click(Text)
  | pick_up(Text)
  | drop(Drop)
  | cancel_drag(Text)
  | magnify(Magnification)
  | rest
  | wake
  | press(Text)
  | repeat(Text, Int)  // They're numbered from 1 for each press.
  | release(Text)

// The position is the point of the zone that's nearest to the cursor.
pub data Drop { item: Text, zone: Text, at: Point }

// Progress runs from 0 to 1.
pub data Ring { target: Text, purpose: Purpose, center: Point, progress: F64 }

pub data Frame {
  cursor: Point?,  // It's none while tracking is lost, but a settled look outlasts a blink.
  motion: Motion,
  is_spent: Bool,  // This look has acted, and nothing charges until the user looks elsewhere.
  rings: List<Ring>,
  actions: List<Action>,  // Carry these out in order.
}

pub type LayoutError = duplicate_id(Text) | no_area(Text) | second_wake_target(Text)

LayoutError is Shown {
  fn text(self) -> Text {
    match self {
      :duplicate_id(id) => "two targets have the id {id}"
      :no_area(id) => "the target {id} needs a positive, finite width and height"
      :second_wake_target(id) => "the target {id} is a second wake target"
    }
  }
}

// A sample was earlier than the one before it. Accepting it would count some time twice.
pub data OutOfOrder { at: Duration, previous: Duration }

OutOfOrder is Shown {
  fn text(self) -> Text { "a sample at {@at} came after one at {@previous}" }
}

pub type Pointer {
  pub readonly settings: Settings,
  pub readonly targets: List<Target> = [],
  pub readonly mode: Mode = :pointing,
  gaze: Gaze = Gaze(),
  pursuit: Pursuit = Pursuit(),
  charges: Charges = Charges(),
  latch: Latch = Latch {},
  drift: Drift = Drift(),
  drop_spot: Point? = none,  // Where the cursor was when a dwell in a drag last started.
  press: Press? = none,
}
  // There's one wake target at most, and the offset stays small.
  claim @targets.count(target => target.role is :wake) <= 1
  claim @drift.is_within(@settings.largest_offset)
  // A press that goes on is of the target that fired, and nothing is pressed in rest mode.
  claim if @press is some(press) {
    press.is_within_limit()
      and @mode is not :resting
      and (press.is_over or @latch.fired?.target.id == press.target.id)
  }
  // A look is only steady if the latest sample saw the user.
  claim if @gaze.motion is :steady {
    @gaze.position() is not none and @gaze.previous is some(latest) and gaze.is_seen(latest)
  }
  // The rest say which calls may change each field.
  claim every pub method { identical(@settings, old @settings) }
  claim every pub method except [set_targets] { identical(@targets, old @targets) }
  claim every pub method except [feed, hit_switch, rest, wake, cancel_drag] { @mode == old @mode }
  claim every pub method except [feed, restart_tracking] { identical(@gaze, old @gaze) }
  claim every pub method except [feed] { @charges.grew_by_at_most(old @charges, 0s) }
  claim every pub method except [feed, hit_switch] { @latch.is_same_look_as(old @latch) }
  claim every pub method except [confirm, forget_offset] {
    identical(@drift.offset, old @drift.offset)
  }
  claim every pub method except [feed, hit_switch, confirm, forget_offset] {
    identical(@drift, old @drift)
  }
  claim every pub method except [
    feed,
    hit_switch,
    set_targets,
    restart_tracking,
    rest,
    cancel_drag,
    release,
  ] { identical(@press, old @press) }

pub fn Pointer.new(settings: Settings = Settings {}) -> Pointer { Pointer { settings } }

// Replaces the layout. Where targets overlap, a later one is on top. A target that keeps its id
// and role keeps its progress and stays pressed, even if it has moved.
pub fn Pointer.set_targets(edit self, take targets: List<Target>) fails LayoutError {
  claim succeeds == is_valid_layout(old targets)
  claim if fails { identical(self, old self) } else { identical(@targets, old targets) }

  // A layout may be set on every frame, so it mustn't disturb a dwell that's under way.
  claim identical(@gaze, old @gaze) and identical(@drop_spot, old @drop_spot)
  claim every charge in old @charges.entries {
    if role_of(charge.id, @targets) == role_of(charge.id, old @targets) {
      @charges.entries.has(charge)
    }
  }

  // The target that fired is remembered as it now is, or as it last was if it's gone.
  claim if succeeds and old @latch.fired is some(before) {
    @latch.fired is some(fired)
      and ((any target in @targets { identical(target, fired.target) })
        or (identical(fired, before) and @targets.all(target => target.id != before.target.id)))
  }

  // There's nothing to follow unless a target has moved.
  claim if (old @pursuit).is_idle_in(@targets) and stands_still(old @targets, @targets) {
    @pursuit.is_idle()
  }

  // A press only changes by taking its target's new values, or by coming to its end.
  claim if succeeds {
    match (old @press, @press) {
      (some(before), some(press)) => press.is_updated_from(before, @targets)
      (before, press) => before is none and press is none
    }
  }

  check_layout(targets)
  @charges.retain(id => role_of(id, targets) == role_of(id, @targets))
  @latch.note_layout(targets)
  @pursuit.note_layout(@targets, targets, @mode, @drift, @settings)
  if edit @press is some(press) { press.note_layout(targets) }
  @targets = targets
}

// Takes the tracker's next sample.
pub fn Pointer.feed(edit self, sample: Sample) -> Frame fails OutOfOrder {
  spec seen = (old self).seen_until(sample)

  // Only a sample that's out of order is refused, and that changes nothing.
  claim fails == (old @gaze.previous is some(previous) and sample.at < previous.at)
  claim if fails { identical(self, old self) } else { @reports(sample, result) }

  // The rules of attention.
  claim if succeeds { @counts_no_more_than(old self, seen, result.actions) }
  claim if succeeds { @charges_a_steady_look(old self, sample, result) }
  claim if succeeds { @drains_the_unwatched(old self, seen) }
  claim if succeeds { @outlasts_only_a_blink(old self, sample) }

  // The rules of actions.
  claim if succeeds { @acts_on_its_look(old self, result.actions) }
  claim if succeeds { @acts_once_per_look(old self, sample, result) }
  claim if succeeds { is_allowed(old @mode, result.actions, @mode) }

  // The rules of presses.
  claim if succeeds { is_paired(old @press, result.actions, @press) }
  claim if succeeds { @repeats_on_time(old self, sample, result) }

  if @gaze.previous is some(previous) and sample.at < previous.at {
    fail OutOfOrder { at: sample.at, previous: previous.at }
  }

  @pursue(sample)
  interval = @gaze.note_sample(sample, @settings)
  if interval.is_stale { @charges = Charges() }
  position = @gaze.position()

  var actions = List<Action>()
  if @gaze.motion is :jumping { @charges.drain([], interval.tracked) }
  if @gaze.motion is :steady and position is some(point) {
    actions = @watch(point, interval, sample.at)
  }

  spec unreleased = actions
  if @press is some(press) and press.should_release(sample.at, @settings) {
    prove actions is [] | [:repeat(_, _)]
    actions += @release()
    prove actions is [:release(_)] | [:repeat(_, _), :release(_)]
  }

  prove identical(chosen(actions), chosen(unreleased))
  cursor = position.map(point => @drift.correct(point))
  Frame { cursor, motion: @gaze.motion, is_spent: @latch.is_spent, rings: @rings(), actions }
}

// Call this when the user hits a switch. It does at once what a full dwell of the look at the
// latest sample would. Unless that look is steady, has a target within reach and isn't spent, it
// returns no actions and changes nothing. Nor does it fire one target if that sample is on another.
pub fn Pointer.hit_switch(edit self) -> List<Action> {
  claim is_allowed(old @mode, result, @mode) and is_paired(old @press, result, @press)

  // It acts just when the look is steady, has a candidate and isn't spent, unless the user has left
  // its one candidate for another target.
  claim (result.size > 0) == (old self).is_ready_to_act()
  claim if result.size == 0 { identical(self, old self) }
  claim if result.size > 0 { @has_hit_the_latest_look(old self, chosen(result)) }

  // It then does all that a full dwell would.
  claim @acts_on_its_look(old self, result)

  if @gaze.motion is not :steady { return [] }
  position = @gaze.position() else panic("a steady look has a position")
  latest = @gaze.previous else panic("a steady look has a sample")
  look = @look_at(position)
  if look.candidates.is_empty() or @latch.blocks(look, @settings) { return [] }

  if look.candidates is [only] {
    // The user may have gone on with a moving target since the latest sample.
    if @pursuit.is_behind_another(only.id) { return [] }

    // After a small move, the cursor takes a while to leave a target. The latest sample doesn't.
    point = latest.position else panic("a steady look's sample has a position")
    if aim.is_on_another(@targets, @mode, @drift.correct(point), only.id) { return [] }
  }

  @act(look, latest.at)
}

// Says that the latest choice, of this target, was what the user meant, so that the offset can
// learn from it. Returns false if that wasn't the latest choice, or was confirmed already.
pub fn Pointer.confirm(edit self, id: Str) -> Bool {
  claim @drift.answers_confirmation(old @drift, id, result)

  @drift.confirm(id, @settings)
}

// What's added to the tracker's position to get the cursor's.
pub fn Pointer.offset(self) -> Point { @drift.offset }

// Call this after the tracker is calibrated again, or for a new user.
pub fn Pointer.forget_offset(edit self) {
  claim identical(@drift, Drift())

  @drift = Drift()
}

// Starts rest mode, as a rest target would. Like `wake`, `cancel_drag` and `release`, it returns
// the actions to carry out.
pub fn Pointer.rest(edit self) -> List<Action> {
  claim is_allowed(old @mode, result, @mode) and @mode is :resting
  claim is_paired(old @press, result, @press) and @press is none

  if @mode is :resting { return [] }
  var actions = @release() + @cancel_drag()
  @enter(:resting)
  actions.push(:rest)
  actions
}

pub fn Pointer.wake(edit self) -> List<Action> {
  claim is_allowed(old @mode, result, @mode) and @mode is not :resting
  claim is_paired(old @press, result, @press)

  if @mode is not :resting { return [] }
  @enter(:pointing)
  [:wake]
}

pub fn Pointer.cancel_drag(edit self) -> List<Action> {
  claim is_allowed(old @mode, result, @mode) and @mode is not :dragging(_)
  claim is_paired(old @press, result, @press)
  claim if result.size == 0 {
    identical(@press, old @press)
  } else {
    chosen(result) is [:cancel_drag(_)]
  }

  :dragging(item) = copy @mode else return []
  @enter(:pointing)
  @release() + [:cancel_drag(item)]
}

// Lets go of the repeater that's pressed, if there is one. To press it again, the user still has to
// look away.
pub fn Pointer.release(edit self) -> List<Action> {
  claim @press is none
  claim if old @press is some(before) {
    result is [:release(id)] and id == before.target.id
  } else {
    result.size == 0
  }

  press = @press.take() else return []
  [:release(press.target.id)]
}

// Call this if the tracker restarts, since its next sample may then have any time.
pub fn Pointer.restart_tracking(edit self) {
  claim @charges.entries.size == 0 and identical(@gaze, Gaze())
  claim identical(@press, (old @press).map(press => Press { ..press, is_over: true }))

  // A restart isn't a look away, so the latch is kept. So is the pursuit, which holds no times, and
  // without which a spent look that's following a target would be taken for a new one.
  @gaze = Gaze()
  @charges = Charges()
  if edit @press is some(press) { press.is_over = true }
}
