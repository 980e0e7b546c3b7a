// Turns a jittery gaze or head pointer into deliberate clicks and drags.
//
// Give a Pointer the targets on the screen, and feed it each sample from the tracker. It returns a
// Frame with what to draw and what to do. It reads no clock, so the same samples always give the
// same frames.

pub module

part layouts, sampling, acting, rules

import ./aim { Look }
import ./charges { Charge, Charges }
import ./drift { Drift }
import ./gaze { Gaze }
import ./geometry
import ./latch { Anchor, Hold, Latch }
import ./magnifier
import ./presses { Press }
import ./pursuit { Pursuit }
import ./targets
import ./tuning

pub type Point = geometry.Point
pub type Rect = geometry.Rect
pub type Settings = tuning.Settings
pub type Distance = tuning.Distance
pub type Dwell = tuning.Dwell
pub type Span = tuning.Span
pub type Limit = tuning.Limit
pub type Fraction = tuning.Fraction
pub type Sample = gaze.Sample
pub type Motion = gaze.Motion
pub type Target = targets.Target
pub type Role = targets.Role
pub type Mode = targets.Mode
pub type Purpose = charges.Purpose
pub type Magnification = magnifier.Magnification

// Each Text is a target's id. Every pick_up is followed by one drop or one cancel_drag, and every
// press by its repeats and then one release.
pub type Action =
  | click(Text)
  | pick_up(Text)
  | drop(Drop)
  | cancel_drag(Text)
  | magnify(Magnification)
  | rest
  | wake
  | press(Text)
  | repeat(Text, Int)  // They're numbered from 1 for each press.
  | release(Text)

// The position is the point of the zone that's nearest to the cursor.
pub data Drop { item: Text, zone: Text, at: Point }

// Progress runs from 0 to 1.
pub data Ring { target: Text, purpose: Purpose, center: Point, progress: F64 }

pub data Frame {
  cursor: Point?,  // It's none while tracking is lost, but a settled look outlasts a blink.
  motion: Motion,
  is_spent: Bool,  // This look has acted, and nothing charges until the user looks elsewhere.
  rings: List<Ring>,
  actions: List<Action>,  // Carry these out in order.
}

pub type LayoutError = duplicate_id(Text) | no_area(Text) | second_wake_target(Text)

LayoutError is Shown {
  fn text(self) -> Text {
    match self {
      :duplicate_id(id) => "two targets have the id {id}"
      :no_area(id) => "the target {id} needs a positive, finite width and height"
      :second_wake_target(id) => "the target {id} is a second wake target"
    }
  }
}

// A sample was earlier than the one before it. Accepting it would count some time twice.
pub data OutOfOrder { at: Duration, previous: Duration }

OutOfOrder is Shown {
  fn text(self) -> Text { "a sample at {@at} came after one at {@previous}" }
}

pub type Pointer {
  pub readonly settings: Settings,
  pub readonly targets: List<Target> = [],
  pub readonly mode: Mode = :pointing,
  gaze: Gaze = Gaze(),
  pursuit: Pursuit = Pursuit(),
  charges: Charges = Charges(),
  latch: Latch = Latch {},
  drift: Drift = Drift(),
  drop_spot: Point? = none,  // Where the cursor was when the dwell to drop last started.
  press: Press? = none,
}
  claim @targets.count(target => target.role is :wake) <= 1
  claim every pub method except [feed, hit_switch, rest, wake, cancel_drag] { @mode == old @mode }
  claim every pub method except [feed] { @charges.grew_by_at_most(old @charges, 0s) }
  claim every pub method except [feed, hit_switch] { @latch.is_same_look_as(old @latch) }
  claim every pub method except [confirm, forget_offset] {
    identical(@drift.offset, old @drift.offset)
  }
  claim every pub method except [feed, hit_switch, confirm, forget_offset] {
    identical(@drift, old @drift)
  }
  claim @drift.is_within(@settings.largest_offset)
  claim every pub method except [
    feed,
    hit_switch,
    set_targets,
    restart_tracking,
    rest,
    cancel_drag,
    release,
  ] { identical(@press, old @press) }
  claim if @press is some(press) {
    press.is_within_limit()
      and @mode is not :resting
      and (press.is_over or @latch.fired?.target.id == press.target.id)
  }
  claim every pub method except [feed, restart_tracking] { identical(@gaze, old @gaze) }
  claim if @gaze.motion is :steady {
    @gaze.position() is not none and @gaze.previous is some(latest) and gaze.is_seen(latest)
  }

pub fn Pointer.new(settings: Settings = Settings {}) -> Pointer { Pointer { settings } }

// Replaces the layout. Where targets overlap, a later one is on top. A target that keeps its id
// and role keeps its progress and stays pressed, even if it has moved.
pub fn Pointer.set_targets(edit self, take targets: List<Target>) fails LayoutError {
  claim succeeds == is_valid_layout(old targets)
  claim if fails { identical(self, old self) } else { identical(@targets, old targets) }

  // A layout may be set on every frame, so it mustn't disturb a dwell that's under way.
  claim identical(@gaze, old @gaze) and identical(@drop_spot, old @drop_spot)
  claim every charge in old @charges.entries {
    if role_of(charge.id, @targets) == role_of(charge.id, old @targets) {
      @charges.entries.has(charge)
    }
  }

  // The target that fired is remembered as it now is, or as it last was if it's gone.
  claim if succeeds and old @latch.fired is some(before) {
    @latch.fired is some(fired)
      and ((any target in @targets { identical(target, fired.target) })
        or (identical(fired, before) and @targets.all(target => target.id != before.target.id)))
  }

  // There's nothing to follow unless a target has moved.
  claim if (old @pursuit).is_idle_in(@targets) and stands_still(old @targets, @targets) {
    @pursuit.is_idle()
  }

  // A press only changes by taking its target's new values, or by coming to its end.
  claim if succeeds {
    match (old @press, @press) {
      (some(before), some(press)) => press.is_updated_from(before, @targets)
      (before, press) => before is none and press is none
    }
  }

  check_layout(targets)
  @charges.retain(id => role_of(id, targets) == role_of(id, @targets))
  @latch.note_layout(targets)
  @pursuit.note_layout(@targets, targets, @mode, @drift, @settings)
  if edit @press is some(press) { press.note_layout(targets) }
  @targets = targets
}

// Takes the tracker's next sample.
pub fn Pointer.feed(edit self, sample: Sample) -> Frame fails OutOfOrder {
  claim fails == (old @gaze.previous is some(previous) and sample.at < previous.at)
  claim if fails { identical(self, old self) }
  claim if succeeds { is_allowed(old @mode, result.actions, @mode) }

  // Only time in which the user was seen adds to a charge, and only a full charge acts.
  spec seen = gaze.seen_between(old @gaze.previous, sample, old @settings)

  claim if succeeds {
    identical(@gaze.previous, some(sample)) and result.motion == @gaze.motion
  }

  claim @charges.grew_by_at_most(old @charges, seen)
  claim if succeeds and chosen(result.actions).size > 0 {
    seen > 0s and (old self).is_earned(chosen(result.actions), seen) and @charges.entries.size == 0
  }

  // The look first goes along with any target that the sample has followed.
  spec carried = (old self).after_pursuing(sample)

  // A look that holds and isn't spent gives all of its time to each candidate, and acts as soon as
  // one of them has had its dwell.
  claim if succeeds and carried.gaze.is_continued_by(sample, @settings) { result.motion is :steady }
  claim if succeeds
      and carried.gaze.is_continued_by(sample, @settings)
      and chosen(result.actions).size == 0
      and not (old @latch.is_spent or result.is_spent) {
    result.cursor is some(cursor) and @is_still_filling(old self, cursor, seen)
  }

  // A dwell to drop is measured from where it starts, and not from any place before that.
  claim if succeeds
      and @mode is :dragging(_)
      and old @charges.entries.size == 0
      and @charges.entries.size > 0 {
    identical(@drop_spot, result.cursor)
  }

  // A blink costs no attention, and any longer without tracked time costs all of it.
  claim if succeeds {
    @gaze.last_tracked == if seen > 0s { some(sample.at) } else { old @gaze.last_tracked }
  }

  claim if succeeds and seen == 0s {
    if (old @gaze).was_tracked_lately(sample, @settings) {
      @charges.keeps(old @charges) or (@mode is :dragging(_) and gaze.is_seen(sample))
    } else {
      @charges.entries.size == 0
    }
  }

  // A glance that's too short to settle never outlasts a loss of more than the longest gap.
  claim if succeeds and (old @gaze).is_cut_off_before(sample, @settings) {
    @gaze.has_no_glance_before(sample)
  }

  // Whatever isn't being watched loses attention, and during a jump nothing is.
  claim if succeeds and result.motion is :jumping { @charges.is_drained(old @charges, [], seen) }
  claim if succeeds and result.motion is :steady and result.cursor is some(cursor) {
    @charges.is_drained(old @charges, aim.candidates(@targets, @mode, cursor, @settings), seen)
  }

  // A spent look attends to nothing, so the slips of one stare can't add up to another action.
  claim if succeeds and result.motion is :steady and result.is_spent {
    @charges.is_drained(old @charges, [], seen)
  }

  // A look with one candidate can only activate it, and one with more can only magnify.
  claim if succeeds and chosen(result.actions).size > 0 {
    result.cursor is some(cursor)
      and is_answer_to(
        aim.candidates(old @targets, old @mode, cursor, @settings),
        chosen(result.actions),
      )
  }

  claim if succeeds and chosen(result.actions) is [:magnify(request)] {
    result.cursor is some(cursor)
      and request.is_about(aim.candidates(@targets, @mode, cursor, @settings), cursor, @settings)
  }

  // The choice that can be confirmed is the latest target to fire, with the uncorrected gaze.
  claim if succeeds
      and chosen(result.actions).size > 0
      and chosen(result.actions) is not [:magnify(_)] {
    @latch.fired is some(fired)
      and @gaze.position() is some(position)
      and @drift.awaits(fired.target, position)
  } else {
    identical(@drift, old @drift)
  }

  // Acting closes the latch, nothing acts while it's closed, and only a steady look changes it.
  claim if succeeds { result.is_spent == @latch.is_spent }
  claim if succeeds and chosen(result.actions).size > 0 {
    not old @latch.is_spent
      and @gaze.position() is some(position)
      and @has_latched(position, chosen(result.actions))
  }

  claim if succeeds and @gaze.motion is not :steady { identical(@latch, carried.latch) }

  // Whatever fires, it doesn't lie under the last action, unless the gaze has clearly left there.
  claim if succeeds
      and chosen(result.actions).size > 0
      and chosen(result.actions) is not [:magnify(_)] {
    @gaze.position() is some(position) and any target in @targets {
      is_for(chosen(result.actions), target) and not (old @latch).holds(target, position, @settings)
    }
  }

  // A look at the spot that acted, or at just that target or a held one, does nothing while they're
  // remembered. Short of a new action, they're only forgotten once the gaze has clearly left them.
  // A look at any other target isn't spent, and one that's far enough away makes the latch forget.
  claim if succeeds and result.motion is :steady {
    @gaze.position() is some(position)
      and result.cursor is some(cursor)
      and carried.respects_latch(position, cursor, seen, result.actions, @latch)
  }

  // A press is released once, and only repeats before that. It starts with nothing gathered.
  claim if succeeds { is_paired(old @press, result.actions, @press) }
  claim if succeeds and chosen(result.actions).size > 0 and @press is some(press) {
    press.is_new(sample.at) and any target in @targets { identical(target, press.target) }
  }

  // A press gains no time but what was seen of a steady look at just its target, and gains all of
  // that while the look holds. Any other sample leaves it as it was, or releases it for a reason.
  claim if succeeds and old @press is some(press) {
    is_watched = result.motion is :steady
      and result.cursor is some(cursor)
      and press.is_alone_in(aim.candidates(old @targets, old @mode, cursor, @settings))
    (is_watched and seen > 0s and @has_gathered(press, seen, sample.at, result.actions))
      or (not (is_watched and carried.gaze.is_continued_by(sample, @settings))
        and @has_paused(press, sample.at, result.actions))
  }

  // A repeat is the last action for what's spent and held.
  claim if succeeds and result.actions is [:repeat(_, _), ..] {
    @gaze.position() is some(position) and @has_latched(position, result.actions[..1])
  }

  if @gaze.previous is some(previous) and sample.at < previous.at {
    fail OutOfOrder { at: sample.at, previous: previous.at }
  }

  @pursue(sample)
  interval = @gaze.note_sample(sample, @settings)
  if interval.is_stale { @charges = Charges() }
  position = @gaze.position()

  var actions = List<Action>()
  if @gaze.motion is :jumping { @charges.drain([], interval.tracked) }
  if @gaze.motion is :steady and position is some(point) {
    actions = @watch(point, interval, sample.at)
  }

  spec unreleased = actions
  if @press is some(press) and press.should_release(sample.at, @settings) {
    prove actions is [] | [:repeat(_, _)]
    actions += @release()
    prove actions is [:release(_)] | [:repeat(_, _), :release(_)]
  }

  prove identical(chosen(actions), chosen(unreleased))
  cursor = position.map(point => @drift.correct(point))
  Frame { cursor, motion: @gaze.motion, is_spent: @latch.is_spent, rings: @rings(), actions }
}

// Call this when the user hits a switch. It does at once what a full dwell of the look at the
// latest sample would. Unless that look is steady, has a target within reach and isn't spent, it
// returns no actions and changes nothing. Nor does it fire one target if that sample is on another.
pub fn Pointer.hit_switch(edit self) -> List<Action> {
  claim is_allowed(old @mode, result, @mode) and is_paired(old @press, result, @press)

  // It acts just when the look is steady, has a candidate and isn't spent, unless the user has left
  // its one candidate for another target.
  claim (result.size > 0) == (old self).is_ready_to_act()
  claim if result.size == 0 { identical(self, old self) }
  claim if result.size > 0 {
    @gaze.previous is some(latest)
      and gaze.is_seen(latest)
      and @gaze.position() is some(position)
      and @has_acted(old self, position, latest.at, chosen(result))
  }

  // Whatever fires, it doesn't lie under the last action, and the user wasn't last seen on another
  // target. Nor is it the one that last fired, unless it wakes, and didn't start the rest.
  claim if result.size > 0 and chosen(result) is not [:magnify(_)] {
    @gaze.position() is some(position) and any target in @targets {
      is_for(chosen(result), target)
        and not (old @latch).holds(target, position, @settings)
        and ((old @latch).fired?.target.id != target.id
          or (target.role is :wake and (old @latch).fired?.started_rest == false))
        and not (old self).is_seen_on_another(target)
    }
  }

  if @gaze.motion is not :steady { return [] }
  position = @gaze.position() else panic("a steady look has a position")
  latest = @gaze.previous else panic("a steady look has a sample")
  look = @look_at(position)
  if look.candidates.is_empty() or @latch.blocks(look, @settings) { return [] }
  if look.candidates is [only] and @has_left(only, latest) { return [] }
  @act(look, latest.at)
}

// After a small move, the cursor takes a while to leave a target. The latest sample doesn't.
fn Pointer.has_left(self, target: Target, latest: Sample) -> Bool {
  if @pursuit.is_behind_another(target.id) { return true }
  latest.position is some(point)
    and aim.is_on_another(@targets, @mode, @drift.correct(point), target.id)
}

// Says that the latest choice, of this target, was what the user meant, so that the offset can
// learn from it. Returns false if that wasn't the latest choice, or was confirmed already.
pub fn Pointer.confirm(edit self, id: Str) -> Bool {
  claim @drift.answers_confirmation(old @drift, id, result)

  @drift.confirm(id, @settings)
}

// What's added to the tracker's position to get the cursor's.
pub fn Pointer.offset(self) -> Point { @drift.offset }

// Call this after the tracker is calibrated again, or for a new user.
pub fn Pointer.forget_offset(edit self) {
  claim identical(@drift, Drift())

  @drift = Drift()
}

// Starts rest mode, as a rest target would. Like `wake`, `cancel_drag` and `release`, it returns
// the actions to carry out.
pub fn Pointer.rest(edit self) -> List<Action> {
  claim is_allowed(old @mode, result, @mode) and @mode is :resting
  claim is_paired(old @press, result, @press) and @press is none

  if @mode is :resting { return [] }
  var actions = @release() + @cancel_drag()
  @enter(:resting)
  actions.push(:rest)
  actions
}

pub fn Pointer.wake(edit self) -> List<Action> {
  claim is_allowed(old @mode, result, @mode) and @mode is not :resting
  claim is_paired(old @press, result, @press)

  if @mode is not :resting { return [] }
  @enter(:pointing)
  [:wake]
}

pub fn Pointer.cancel_drag(edit self) -> List<Action> {
  claim is_allowed(old @mode, result, @mode) and @mode is not :dragging(_)
  claim is_paired(old @press, result, @press)
  claim if result.size == 0 {
    identical(@press, old @press)
  } else {
    chosen(result) is [:cancel_drag(_)]
  }

  :dragging(item) = copy @mode else return []
  @enter(:pointing)
  @release() + [:cancel_drag(item)]
}

// Lets go of the repeater that's pressed, if there is one. To press it again, the user still has to
// look away.
pub fn Pointer.release(edit self) -> List<Action> {
  claim @press is none
  claim if old @press is some(before) {
    result is [:release(id)] and id == before.target.id
  } else {
    result.size == 0
  }

  press = @press.take() else return []
  [:release(press.target.id)]
}

// Call this if the tracker restarts, since its next sample may then have any time.
pub fn Pointer.restart_tracking(edit self) {
  claim @charges.entries.size == 0 and identical(@gaze, Gaze())
  claim identical(@press, (old @press).map(press => Press { ..press, is_over: true }))

  @gaze = Gaze()
  @charges = Charges()
  if edit @press is some(press) { press.is_over = true }
}
