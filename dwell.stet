// Turns a jittery gaze or head pointer into deliberate clicks and drags.
//
// Give a Pointer the targets on the screen, and feed it each sample from the tracker. It returns a
// Frame with what to draw and what to do. It reads no clock, so the same samples always give the
// same frames.

pub module

import ./aim
import ./charges { Charge, Charges }
import ./drift { Drift }
import ./gaze { Gaze }
import ./geometry
import ./latch { Anchor, Hold, Latch }
import ./magnifier
import ./presses { Press }
import ./pursuit { Pursuit }
import ./targets
import ./tuning

pub type Point = geometry.Point
pub type Rect = geometry.Rect
pub type Settings = tuning.Settings
pub type Distance = tuning.Distance
pub type Dwell = tuning.Dwell
pub type Span = tuning.Span
pub type Limit = tuning.Limit
pub type Fraction = tuning.Fraction
pub type Sample = gaze.Sample
pub type Motion = gaze.Motion
pub type Target = targets.Target
pub type Role = targets.Role
pub type Mode = targets.Mode
pub type Purpose = charges.Purpose
pub type Magnification = magnifier.Magnification

// Each Text is a target's id. Every pick_up is followed by one drop or one cancel_drag, and every
// press by its repeats and then one release.
pub type Action =
  | click(Text)
  | pick_up(Text)
  | drop(Drop)
  | cancel_drag(Text)
  | magnify(Magnification)
  | rest
  | wake
  | press(Text)
  | repeat(Text, Int)  // They're numbered from 1 for each press.
  | release(Text)

// The position is the point of the zone that's nearest to the cursor.
pub data Drop { item: Text, zone: Text, at: Point }

// Progress runs from 0 to 1.
pub data Ring { target: Text, purpose: Purpose, center: Point, progress: F64 }

pub data Frame {
  cursor: Point?,  // It's none while tracking is lost, but a settled look outlasts a blink.
  motion: Motion,
  is_spent: Bool,  // This look has acted, and nothing charges until the user looks elsewhere.
  rings: List<Ring>,
  actions: List<Action>,  // Carry these out in order.
}

pub type LayoutError = duplicate_id(Text) | no_area(Text) | second_wake_target(Text)

LayoutError is Shown {
  fn text(self) -> Text {
    match self {
      :duplicate_id(id) => "two targets have the id {id}"
      :no_area(id) => "the target {id} needs a positive, finite width and height"
      :second_wake_target(id) => "the target {id} is a second wake target"
    }
  }
}

// A sample was earlier than the one before it. Accepting it would count some time twice.
pub data OutOfOrder { at: Duration, previous: Duration }

OutOfOrder is Shown {
  fn text(self) -> Text { "a sample at {@at} came after one at {@previous}" }
}

pub type Pointer {
  pub readonly settings: Settings,
  pub readonly targets: List<Target> = [],
  pub readonly mode: Mode = :pointing,
  gaze: Gaze = Gaze(),
  pursuit: Pursuit = Pursuit(),
  charges: Charges = Charges(),
  latch: Latch = Latch {},
  drift: Drift = Drift(),
  drop_spot: Point? = none,  // Where the cursor was when the dwell to drop last started.
  press: Press? = none,
}
  claim @targets.count(target => target.role is :wake) <= 1
  claim every pub method except [feed, hit_switch, rest, wake, cancel_drag] { @mode == old @mode }
  claim every pub method except [feed] { @charges.grew_by_at_most(old @charges, 0s) }
  claim every pub method except [feed, hit_switch] { @latch.is_same_look_as(old @latch) }
  claim every pub method except [confirm, forget_offset] {
    identical(@drift.offset, old @drift.offset)
  }
  claim every pub method except [feed, hit_switch, confirm, forget_offset] {
    identical(@drift, old @drift)
  }
  claim @drift.is_within(@settings.largest_offset)
  claim every pub method except [
    feed,
    hit_switch,
    set_targets,
    restart_tracking,
    rest,
    cancel_drag,
    release,
  ] { identical(@press, old @press) }
  claim if @press is some(press) {
    press.is_within_limit()
      and @mode is not :resting
      and (press.is_over or @latch.spent?.target.id == press.target.id)
  }
  claim every pub method except [feed, restart_tracking] { identical(@gaze, old @gaze) }
  claim if @gaze.motion is :steady {
    @gaze.position() is not none and @gaze.previous is some(latest) and gaze.is_seen(latest)
  }

pub fn Pointer.new(settings: Settings = Settings {}) -> Pointer { Pointer { settings } }

// Replaces the layout. Where targets overlap, a later one is on top. A target that keeps its id
// and role keeps its progress and stays pressed, even if it has moved.
pub fn Pointer.set_targets(edit self, take targets: List<Target>) fails LayoutError {
  claim succeeds == is_valid_layout(old targets)
  claim if fails { identical(self, old self) } else { identical(@targets, old targets) }

  // A layout may be set on every frame, so it mustn't disturb a dwell that's under way.
  claim identical(@gaze, old @gaze) and identical(@drop_spot, old @drop_spot)
  claim every charge in old @charges.entries {
    if role_of(charge.id, @targets) == role_of(charge.id, old @targets) {
      @charges.entries.has(charge)
    }
  }

  // The target that fired is remembered as it now is, or as it last was if it's gone.
  claim if succeeds and old @latch.spent is some(before) {
    @latch.spent is some(spent)
      and ((any target in @targets { identical(target, spent.target) })
        or (identical(spent, before) and @targets.all(target => target.id != before.target.id)))
  }

  // There's nothing to follow unless a target has moved.
  claim if (old @pursuit).is_idle_in(@targets) and stands_still(old @targets, @targets) {
    @pursuit.is_idle()
  }

  // A press only changes by taking its target's new values, or by coming to its end.
  claim if succeeds {
    match (old @press, @press) {
      (some(before), some(press)) => press.follows_layout(before, @targets)
      (before, press) => before is none and press is none
    }
  }

  check_layout(targets)
  @charges.retain(id => role_of(id, targets) == role_of(id, @targets))
  @latch.follow_layout(targets)
  @pursuit.follow_layout(@targets, targets, @mode, @drift, @settings)
  if edit @press is some(press) { press.follow_layout(targets) }
  @targets = targets
}

fn role_of(id: Str, targets: [Target]) -> Role? {
  targets.first_where(target => target.id == id)?.role
}

fn check_layout(targets: [Target]) fails LayoutError {
  claim succeeds == is_valid_layout(targets)

  var ids = Set<Text>(), has_wake = false
  for at, target in targets {
    invariant every id in ids {
      any earlier in targets[..at] { earlier.id == id }
    }

    if ids.has(target.id) { fail :duplicate_id(target.id) }
    if not target.bounds.has_area() { fail :no_area(target.id) }
    ids.add(target.id)

    // Rest mode can't magnify, so two that were close together could leave the user unable to wake.
    if target.role is :wake {
      if has_wake { fail :second_wake_target(target.id) }
      has_wake = true
    }
  }
}

// Takes the tracker's next sample.
pub fn Pointer.feed(edit self, sample: Sample) -> Frame fails OutOfOrder {
  claim fails == (old @gaze.previous is some(previous) and sample.at < previous.at)
  claim if fails { identical(self, old self) }
  claim if succeeds { is_allowed(old @mode, result.actions, @mode) }

  // Only time in which the user was seen adds to a charge, and only a full charge acts.
  spec seen = gaze.seen_between(old @gaze.previous, sample, old @settings)

  claim if succeeds {
    identical(@gaze.previous, some(sample)) and result.motion == @gaze.motion
  }

  claim @charges.grew_by_at_most(old @charges, seen)
  claim if succeeds and chosen(result.actions).size > 0 {
    seen > 0s and (old self).is_earned(chosen(result.actions), seen) and @charges.entries.size == 0
  }

  // The look first goes along with any target that the sample has followed.
  spec carried = (old self).after_pursuing(sample)

  // A look that holds and isn't spent gives all of its time to each candidate, and acts as soon as
  // one of them has had its dwell.
  claim if succeeds and carried.gaze.is_continued_by(sample, @settings) { result.motion is :steady }
  claim if succeeds
      and carried.gaze.is_continued_by(sample, @settings)
      and chosen(result.actions).size == 0
      and not (old @latch.is_closed or result.is_spent) {
    result.cursor is some(cursor) and @is_still_filling(old self, cursor, seen)
  }

  // A dwell to drop is measured from where it starts, and not from any place before that.
  claim if succeeds
      and @mode is :dragging(_)
      and old @charges.entries.size == 0
      and @charges.entries.size > 0 {
    identical(@drop_spot, result.cursor)
  }

  // A blink costs no attention, and any longer without tracked time costs all of it.
  claim if succeeds {
    @gaze.last_tracked == if seen > 0s { some(sample.at) } else { old @gaze.last_tracked }
  }

  claim if succeeds and seen == 0s {
    if (old @gaze).was_tracked_lately(sample, @settings) {
      @charges.keeps(old @charges) or (@mode is :dragging(_) and gaze.is_seen(sample))
    } else {
      @charges.entries.size == 0
    }
  }

  // A glance that's too short to settle never outlasts a loss of more than the longest gap.
  claim if succeeds and (old @gaze).is_cut_off_before(sample, @settings) {
    @gaze.has_no_glance_before(sample)
  }

  // Whatever isn't being watched loses attention, and during a jump nothing is.
  claim if succeeds and result.motion is :jumping { @charges.is_drained(old @charges, [], seen) }
  claim if succeeds and result.motion is :steady and result.cursor is some(cursor) {
    @charges.is_drained(old @charges, aim.candidates(@targets, @mode, cursor, @settings), seen)
  }

  // A spent look attends to nothing, so the slips of one stare can't add up to another action.
  claim if succeeds and result.motion is :steady and result.is_spent {
    @charges.is_drained(old @charges, [], seen)
  }

  // A look with one candidate can only activate it, and one with more can only magnify.
  claim if succeeds and chosen(result.actions).size > 0 {
    result.cursor is some(cursor)
      and is_answer_to(
        aim.candidates(old @targets, old @mode, cursor, @settings),
        chosen(result.actions),
      )
  }

  claim if succeeds and chosen(result.actions) is [:magnify(request)] {
    result.cursor is some(cursor)
      and request.is_about(aim.candidates(@targets, @mode, cursor, @settings), cursor, @settings)
  }

  // The choice that can be confirmed is the latest target to fire, with the uncorrected gaze.
  claim if succeeds
      and chosen(result.actions).size > 0
      and chosen(result.actions) is not [:magnify(_)] {
    @latch.spent is some(spent)
      and @gaze.position() is some(position)
      and @drift.awaits(spent.target, position)
  } else {
    identical(@drift, old @drift)
  }

  // Acting closes the latch, nothing acts while it's closed, and only a steady look changes it.
  claim if succeeds { result.is_spent == @latch.is_closed }
  claim if succeeds and chosen(result.actions).size > 0 {
    not old @latch.is_closed
      and @gaze.position() is some(position)
      and @has_latched(position, chosen(result.actions))
  }

  claim if succeeds and @gaze.motion is not :steady { identical(@latch, carried.latch) }

  // Whatever fires, it doesn't lie under the last action, unless the gaze has clearly left there.
  claim if succeeds
      and chosen(result.actions).size > 0
      and chosen(result.actions) is not [:magnify(_)] {
    @gaze.position() is some(position) and any target in @targets {
      is_for(chosen(result.actions), target) and not (old @latch).holds(target, position, @settings)
    }
  }

  // A look at the spot that acted, or at just that target or a held one, does nothing while they're
  // remembered. Short of a new action, they're only forgotten once the gaze has clearly left them.
  // A look at any other target isn't spent, and one that's far enough away makes the latch forget.
  claim if succeeds and result.motion is :steady {
    @gaze.position() is some(position)
      and result.cursor is some(cursor)
      and carried.respects_latch(position, cursor, seen, result.actions, @latch)
  }

  // A press is released once, and only repeats before that. It starts with nothing gathered.
  claim if succeeds { is_paired(old @press, result.actions, @press) }
  claim if succeeds and chosen(result.actions).size > 0 and @press is some(press) {
    press.is_new(sample.at) and any target in @targets { identical(target, press.target) }
  }

  // A press gains no time but what was seen of a steady look at just its target, and gains all of
  // that while the look holds. Any other sample leaves it as it was, or releases it for a reason.
  claim if succeeds and old @press is some(press) {
    is_watched = result.motion is :steady
      and result.cursor is some(cursor)
      and press.is_alone_in(aim.candidates(old @targets, old @mode, cursor, @settings))
    (is_watched and seen > 0s and @has_gathered(press, seen, sample.at, result.actions))
      or (not (is_watched and carried.gaze.is_continued_by(sample, @settings))
        and @has_paused(press, sample.at, result.actions))
  }

  // A repeat is the last action for what's spent and held.
  claim if succeeds and result.actions is [:repeat(_, _), ..] {
    @gaze.position() is some(position) and @has_latched(position, result.actions[..1])
  }

  if @gaze.previous is some(previous) and sample.at < previous.at {
    fail OutOfOrder { at: sample.at, previous: previous.at }
  }

  @pursue(sample)
  interval = @gaze.follow(sample, @settings)
  if interval.is_stale { @charges = Charges() }
  position = @gaze.position()

  var actions = List<Action>()
  if @gaze.motion is :jumping { @charges.drain([], interval.tracked) }
  if @gaze.motion is :steady and position is some(point) {
    actions = @watch(point, interval, sample.at)
  }

  spec unreleased = actions
  if @press is some(press) and press.should_release(sample.at, @settings) {
    prove actions is [] | [:repeat(_, _)]
    actions += @release()
    prove actions is [:release(_)] | [:repeat(_, _), :release(_)]
  }

  prove identical(chosen(actions), chosen(unreleased))
  cursor = position.map(point => @drift.correct(point))
  var rings = @charges.entries.map(charge => @ring(charge))
  if @press is some(press) {
    rings.push(ring_on(press.target, :repeat, press.gathered, press.needed(@settings)))
  }

  Frame { cursor, motion: @gaze.motion, is_spent: @latch.is_closed, rings, actions }
}

// Call this when the user hits a switch. It does at once what a full dwell of the look at the
// latest sample would. Unless that look is steady, has a target within reach and isn't spent, it
// returns no actions and changes nothing. Nor does it fire one target if that sample is on another.
pub fn Pointer.hit_switch(edit self) -> List<Action> {
  claim is_allowed(old @mode, result, @mode) and is_paired(old @press, result, @press)

  // It acts just when the look is steady, has a candidate and isn't spent, unless the user has left
  // its one candidate for another target.
  claim (result.size > 0) == (old self).is_ready_to_act()
  claim if result.size == 0 { identical(self, old self) }
  claim if result.size > 0 {
    @gaze.previous is some(latest)
      and gaze.is_seen(latest)
      and @gaze.position() is some(position)
      and @has_acted(old self, position, latest.at, chosen(result))
  }

  // Whatever fires, it doesn't lie under the last action, and the user wasn't last seen on another
  // target. Nor is it the one that last fired, unless it wakes, and didn't start the rest.
  claim if result.size > 0 and chosen(result) is not [:magnify(_)] {
    @gaze.position() is some(position) and any target in @targets {
      is_for(chosen(result), target)
        and not (old @latch).holds(target, position, @settings)
        and ((old @latch).spent?.target.id != target.id
          or (target.role is :wake and (old @latch).spent?.started_rest == false))
        and not (old self).is_seen_on_another(target)
    }
  }

  if @gaze.motion is not :steady { return [] }
  position = @gaze.position() else panic("a steady look has a position")
  latest = @gaze.previous else panic("a steady look has a sample")
  cursor = @drift.correct(position)
  watched = aim.candidates(@targets, @mode, cursor, @settings)
  if watched.is_empty() or @latch.would_close(position, cursor, watched, @settings) { return [] }
  if watched is [only] and @has_left(only, latest) { return [] }
  @act(watched, position, latest.at)
}

// After a small move, the cursor takes a while to leave a target. The latest sample doesn't.
fn Pointer.has_left(self, target: Target, latest: Sample) -> Bool {
  if @pursuit.is_behind_another(target.id) { return true }
  latest.position is some(point)
    and aim.is_on_another(@targets, @mode, @drift.correct(point), target.id)
}

// Says that the latest choice, of this target, was what the user meant, so that the offset can
// learn from it. Returns false if that wasn't the latest choice, or was confirmed already.
pub fn Pointer.confirm(edit self, id: Str) -> Bool {
  claim @drift.answers_confirmation(old @drift, id, result)

  @drift.confirm(id, @settings)
}

// What's added to the tracker's position to get the cursor's.
pub fn Pointer.offset(self) -> Point { @drift.offset }

// Call this after the tracker is calibrated again, or for a new user.
pub fn Pointer.forget_offset(edit self) {
  claim identical(@drift, Drift())

  @drift = Drift()
}

// Starts rest mode, as a rest target would. Like `wake`, `cancel_drag` and `release`, it returns
// the actions to carry out.
pub fn Pointer.rest(edit self) -> List<Action> {
  claim is_allowed(old @mode, result, @mode) and @mode is :resting
  claim is_paired(old @press, result, @press) and @press is none

  if @mode is :resting { return [] }
  var actions = @release() + @cancel_drag()
  @enter(:resting)
  actions.push(:rest)
  actions
}

pub fn Pointer.wake(edit self) -> List<Action> {
  claim is_allowed(old @mode, result, @mode) and @mode is not :resting
  claim is_paired(old @press, result, @press)

  if @mode is not :resting { return [] }
  @enter(:pointing)
  [:wake]
}

pub fn Pointer.cancel_drag(edit self) -> List<Action> {
  claim is_allowed(old @mode, result, @mode) and @mode is not :dragging(_)
  claim is_paired(old @press, result, @press)
  claim if result.size == 0 {
    identical(@press, old @press)
  } else {
    chosen(result) is [:cancel_drag(_)]
  }

  :dragging(item) = copy @mode else return []
  @enter(:pointing)
  @release() + [:cancel_drag(item)]
}

// Lets go of the repeater that's pressed, if there is one. To press it again, the user still has to
// look away.
pub fn Pointer.release(edit self) -> List<Action> {
  claim @press is none
  claim if old @press is some(before) {
    result is [:release(id)] and id == before.target.id
  } else {
    result.size == 0
  }

  press = @press.take() else return []
  [:release(press.target.id)]
}

// Call this if the tracker restarts, since its next sample may then have any time.
pub fn Pointer.restart_tracking(edit self) {
  claim @charges.entries.size == 0 and identical(@gaze, Gaze())
  claim identical(@press, (old @press).map(press => Press { ..press, is_over: true }))

  @gaze = Gaze()
  @charges = Charges()
  if edit @press is some(press) { press.is_over = true }
}

// Following a moving target is one look, so the look goes along with it, and stays spent if it was.
fn Pointer.pursue(edit self, sample: Sample) {
  // It only moves the look and its trail. So it ends no hold, and frees no target that has fired.
  claim identical(self, Pointer { ..old self, gaze: @gaze, pursuit: @pursuit, latch: @latch })
  claim identical(@latch, Latch { ..old @latch, trail: @latch.trail })

  // Among still targets, it does nothing.
  claim if (old @pursuit).is_idle() {
    @pursuit.is_idle() and identical(@gaze, old @gaze) and identical(@latch, old @latch)
  }

  point = sample.point() else return
  stride = @pursuit.follow(sample, @gaze, @latch, @drift, @settings) else return
  @gaze.carry(stride.lag)
  if stride.is_spent or @latch.has_spent(stride.target) {
    @latch.trail = Anchor { point: @gaze.steadied(point, @settings) }
  }
}

// Charges what a steady look is on, and acts once a charge is full or a repeat is due.
fn Pointer.watch(
  edit self,
  position: Point,
  interval: gaze.Interval,
  now: Duration,
) -> List<Action> {
  claim is_allowed(old @mode, result, @mode)
  claim is_paired(old @press, result, @press)
  claim if chosen(result).size > 0 and @press is some(press) {
    press.is_new(now) and any target in @targets { identical(target, press.target) }
  }

  claim if old @press is some(press) and chosen(result).size == 0 {
    @press is some(after)
      and if interval.steady > 0s and press.is_alone_in((old self).watched_from(position)) {
        @latch.is_closed and after.has_gained(press, interval.steady, now, @settings)
      } else {
        identical(after, Press { ..press, is_over: press.is_over or @latch.spent is none })
      }
  }

  claim if old @press is some(press) and chosen(result).size > 0 {
    not press.is_alone_in((old self).watched_from(position))
  }

  claim if result is [:repeat(_, _), ..] { result.size == 1 and @has_latched(position, result) }
  claim if result is [:release(_), ..] { result.size > 1 }
  claim @charges.grew_by_at_most(old @charges, interval.steady)
  claim if chosen(result).size > 0 {
    interval.steady > 0s
      and (old self).is_earned(chosen(result), interval.steady)
      and is_answer_to((old self).watched_from(position), chosen(result))
      and @charges.entries.size == 0
  }

  claim (old self).respects_latch(
    position,
    (old @drift).correct(position),
    interval.steady,
    result,
    @latch,
  )
  claim if @latch.is_closed { @charges.is_drained(old @charges, [], interval.tracked) }
  claim @charges.is_drained(old @charges, (old self).watched_from(position), interval.tracked)
  claim if interval.steady > 0s
      and chosen(result).size == 0
      and not (old @latch.is_closed or @latch.is_closed) {
    @is_still_filling(old self, @drift.correct(position), interval.steady)
  }

  claim if @mode is :dragging(_) and old @charges.entries.size == 0 and @charges.entries.size > 0 {
    identical(@drop_spot, some(@drift.correct(position)))
  }

  claim if interval.tracked == 0s and interval.steady == 0s {
    @charges.entries.size <= old @charges.entries.size
      and (@charges.keeps(old @charges) or @mode is :dragging(_))
  }

  claim if chosen(result) is [:magnify(request)] {
    request.is_about(@watched_from(position), @drift.correct(position), @settings)
  }

  claim if chosen(result).size > 0 and chosen(result) is not [:magnify(_)] {
    @latch.spent is some(spent) and @drift.awaits(spent.target, position)
  } else {
    identical(@drift, old @drift)
  }

  claim if chosen(result).size > 0 {
    not old @latch.is_closed and @has_latched(position, chosen(result))
  }

  cursor = @drift.correct(position)
  watched = aim.candidates(@targets, @mode, cursor, @settings)
  was_closed = @latch.is_closed
  @latch.follow_look(position, cursor, watched, interval.steady, @settings)
  @charges.drain(if @latch.is_closed { [] } else { watched[..] }, interval.tracked)

  if edit @press is some(press) {
    // The latch forgets the target that fired once the user has looked away from it.
    if @latch.spent is none { press.is_over = true }
    if interval.steady > 0s and press.is_watched(watched) {
      if not press.gather(interval.steady, now, @settings) { return [] }
      @latch = Latch.closed_at(position, cursor, press.target)
      return [:repeat(press.target.id, press.repeats)]
    }
  }

  if was_closed or @latch.is_closed { return [] }

  if @mode is :dragging(_) { @restart_drop_if_moved(cursor) }
  if interval.steady == 0s or not @charge(watched, interval.steady) { return [] }
  @act(watched, position, now)
}

// Activates a look's one candidate, or asks to magnify several. That spends the look.
fn Pointer.act(edit self, watched: [Target], position: Point, now: Duration) -> List<Action> {
  proved require every target in watched { target.is_live(@mode) }

  cursor = @drift.correct(position)
  released = @release()
  @pursuit.spend()
  @charges = Charges()
  if watched is [target] {
    @latch = Latch.closed_at(position, cursor, target)
    @drift.note_choice(target, position, aim.is_partly_covered(target, @targets, @mode, @settings))
    activated = @activate(target, cursor, now)
    prove identical(chosen(released + activated), activated)
    prove is_paired(old @press, released + activated, @press)
    return released + activated
  }

  @latch = Latch.closed_at(position, cursor, none)
  released + [:magnify(magnifier.request(watched, cursor, @settings))]
}

// A drop chooses a place as well as a zone, so its dwell has to be spent in one spot.
fn Pointer.restart_drop_if_moved(edit self, cursor: Point) {
  is_under_way = @charges.entries.size > 0
  if is_under_way
      and @drop_spot is some(spot)
      and spot.distance_to(cursor) <= @settings.look_radius {
    return
  }

  @drop_spot = cursor
  @charges = Charges()
}

fn Pointer.activate(edit self, target: Target, cursor: Point, now: Duration) -> List<Action> {
  proved require @press is none and target.is_live(@mode) and @latch.spent?.target.id == target.id
  claim is_for(result, target) and is_allowed(old @mode, result, @mode)
  claim starts_press(result, @press) and @charges.entries.size <= old @charges.entries.size
  claim if @press is some(press) { press.is_new(now) and identical(press.target, target) }

  match target.role {
    :button => [:click(target.id)]
    :draggable if @mode is :dragging(_) => @cancel_drag()
    :draggable => {
      @enter(:dragging(target.id))
      [:pick_up(target.id)]
    }
    :drop_zone => {
      :dragging(item) = copy @mode else panic("a drop zone is only live during a drag")
      @enter(:pointing)
      [:drop(Drop { item, zone: target.id, at: target.bounds.nearest_to(cursor) })]
    }
    :rest => @rest()
    :wake => @wake()
    :repeater => {
      @press = Press { target, last_gain: now }
      [:press(target.id)]
    }
  }
}

// Attention that was gathered in one mode means nothing in another.
fn Pointer.enter(edit self, mode: Mode) {
  proved require mode is not :resting or @press is none

  @mode = mode
  @charges = Charges()
}

// Returns true if that fills any of their charges.
fn Pointer.charge(edit self, watched: [Target], time: Span) -> Bool {
  purpose: Purpose = if watched.size == 1 { :activate } else { :magnify }
  @charges.add(watched, purpose, time)
  watched.any(
    target => @charges.has_reached(target.id, purpose, needed(target, purpose, @settings))
  )
}

fn needed(target: Target, purpose: Purpose, settings: Settings) -> Dwell {
  if purpose is :magnify { settings.dwell } else { target.dwell_time(settings) }
}

fn Pointer.ring(self, charge: Charge) -> Ring {
  target = @targets.first_where(target => target.id == charge.id)
    else panic("only a target in the layout has a charge")

  ring_on(target, charge.purpose, charge.attention, needed(target, charge.purpose, @settings))
}

fn ring_on(target: Target, purpose: Purpose, gathered: Span, full: Dwell) -> Ring {
  // A new layout can shorten what a target needs to less than it has gathered. Its ring is then
  // full.
  progress = min(gathered, full).float_seconds() / full.float_seconds()
  Ring { target: target.id, purpose, center: target.bounds.center(), progress }
}

// The claims above are written in terms of these definitions, which are never compiled.

spec fn is_valid_layout(targets: [Target]) -> Bool {
  targets.count(target => target.role is :wake) <= 1 and every at, target in targets {
    target.bounds.has_area() and every earlier in targets[..at] { earlier.id != target.id }
  }
}

spec fn stands_still(before: [Target], after: [Target]) -> Bool {
  every target in after {
    every earlier in before { earlier.id != target.id or earlier.bounds == target.bounds }
  }
}

// What a dwell or a call chose to do, which is all but its repeat and its release.
spec fn chosen(actions: [Action]) -> [Action] {
  match actions {
    [:repeat(_, _)] | [:repeat(_, _), :release(_)] => []
    [:release(_), ..] => actions[1..]
    else => actions
  }
}

// All that one call may return in each mode, and the mode that it then has to leave.
spec fn is_allowed(before: Mode, actions: [Action], after: Mode) -> Bool {
  if actions.size == 0 { return after == before }
  match before {
    :resting => actions is [:wake] and after is :pointing
    :pointing => match chosen(actions) {
      [] | [:click(_)] | [:press(_)] | [:magnify(_)] => after is :pointing
      [:pick_up(picked)] => after is :dragging(item) and item == picked
      [:rest] => after is :resting
      else => false
    }
    :dragging(item) => match chosen(actions) {
      [] | [:press(_)] | [:magnify(_)] => after == before
      [:drop(drop)] => drop.item == item and after is :pointing
      [:cancel_drag(returned)] => returned == item and after is :pointing
      [:cancel_drag(returned), :rest] => returned == item and after is :resting
      else => false
    }
  }
}

// All that one call may do with a press. Only the target that's pressed repeats, with the next
// number, and it stays pressed until its release, which comes before anything that's chosen.
spec fn is_paired(before: Press?, actions: [Action], after: Press?) -> Bool {
  press = before else return starts_press(actions, after)
  id = press.target.id
  next = press.repeats + 1
  match actions {
    [] => after is some(kept) and kept.target.id == id and kept.repeats == press.repeats
    [:repeat(repeated, number)] => repeated == id
      and number == next
      and after is some(kept)
      and kept.target.id == id
      and kept.repeats == next
    [:repeat(repeated, number), :release(released)] =>
      repeated == id and number == next and released == id and after is none
    [:release(released), ..] => released == id and starts_press(actions[1..], after)
    else => false
  }
}

// The same, when nothing is pressed.
spec fn starts_press(actions: [Action], after: Press?) -> Bool {
  if actions is [:press(id)] {
    return after is some(press) and press.target.id == id and press.repeats == 0
  }

  after is none
    and every action in actions { action is not :press(_) | :repeat(_, _) | :release(_) }
}

// Whether the press has had this much more time, in a look that's spent. It's only released if that
// brought it to its limit.
spec fn Pointer.has_gathered(
  self,
  before: Press,
  time: Duration,
  now: Duration,
  actions: [Action],
) -> Bool {
  @latch.is_closed
    and chosen(actions).size == 0
    and if @press is some(press) {
      not press.is_over and press.has_gained(before, time, now, @settings)
    } else {
      actions is [:repeat(_, number), :release(_)]
        and before.is_due(time, @settings)
        and before.target.repeat_limit == number
    }
}

// Whether a press that was brought no time is released if it should be, and is otherwise as it was.
spec fn Pointer.has_paused(self, before: Press, now: Duration, actions: [Action]) -> Bool {
  has_looked_away = @gaze.motion is :steady and @latch.spent is none
  if before.is_over
      or has_looked_away
      or now - before.last_gain > @settings.longest_blink
      or chosen(actions).size > 0 {
    actions is [:release(_), ..]
  } else {
    actions.size == 0 and identical(@press, some(before))
  }
}

// Whether this much more time completes the dwell of a target that these actions are for.
spec fn Pointer.is_earned(self, actions: [Action], time: Duration) -> Bool {
  any target in @targets {
    if actions is [:magnify(_)] {
      @charges.could_reach(target.id, :magnify, @settings.dwell, time)
    } else {
      is_for(actions, target)
        and @charges.could_reach(target.id, :activate, target.dwell_time(@settings), time)
    }
  }
}

// Whether each candidate has gained this much attention, and has yet to reach its dwell. A drag
// whose cursor has left the spot for the drop starts again from nothing.
spec fn Pointer.is_still_filling(self, before: Pointer, cursor: Point, time: Duration) -> Bool {
  watched = aim.candidates(before.targets, before.mode, cursor, @settings)
  purpose: Purpose = if watched.size == 1 { :activate } else { :magnify }
  goes_on = before.mode is not :dragging(_)
    or (before.drop_spot is some(spot) and spot.distance_to(cursor) <= @settings.look_radius)
  every target in watched {
    full = if watched.size == 1 { target.dwell_time(@settings) } else { @settings.dwell }
    @charges.holds(target.id, purpose, time)
      and not @charges.holds(target.id, purpose, full)
      and (not goes_on or @charges.has_gained(before.charges, target.id, purpose, time))
  }
}

spec fn Pointer.after_pursuing(self, sample: Sample) -> Pointer {
  var carried = self
  carried.pursue(sample)
  carried
}

spec fn Pointer.is_ready_to_act(self) -> Bool {
  position = @gaze.position() else return false
  watched = @watched_from(position)
  @gaze.motion is :steady
    and watched.size > 0
    and not @latch.covers(position, watched, @settings)
    and not (watched is [only]
      and (@is_seen_on_another(only) or @pursuit.is_behind_another(only.id)))
}

spec fn Pointer.is_seen_on_another(self, target: Target) -> Bool {
  @gaze.previous is some(latest)
    and latest.position is some(point)
    and aim.shows_another(@targets, @mode, @drift.correct(point), target.id)
}

// Whether it has done all that a full dwell of a look at this position does.
spec fn Pointer.has_acted(
  self,
  before: Pointer,
  position: Point,
  now: Duration,
  actions: [Action],
) -> Bool {
  watched = before.watched_from(position)
  is_answer_to(watched, actions)
    and @has_latched(position, actions)
    and @charges.entries.size == 0
    and match actions {
      [:magnify(request)] => request.is_about(watched, @drift.correct(position), @settings)
        and identical(@drift, before.drift)
      else =>
        @drift.awaits(watched[0], position) and identical(@latch.spent?.target, some(watched[0]))
    }
    and match @press {
      some(press) => press.is_new(now) and identical(press.target, watched[0])
      none => true
    }
}

spec fn Pointer.watched_from(self, position: Point) -> [Target] {
  aim.candidates(@targets, @mode, @drift.correct(position), @settings)
}

spec fn is_for(actions: [Action], target: Target) -> Bool {
  match actions {
    [:click(id)] => target.id == id and target.role is :button
    [:pick_up(id)] | [:cancel_drag(id)] => target.id == id and target.role is :draggable
    [:drop(drop)] => target.id == drop.zone and target.role is :drop_zone
    [:rest] | [:cancel_drag(_), :rest] => target.role is :rest
    [:wake] => target.role is :wake
    [:press(id)] | [:repeat(id, _)] => target.id == id and target.role is :repeater
    else => false
  }
}

spec fn is_answer_to(watched: [Target], actions: [Action]) -> Bool {
  if watched is [only] {
    is_for(actions, only)
  } else {
    watched.size > 1 and actions is [:magnify(_)]
  }
}

spec fn Pointer.has_latched(self, position: Point, actions: [Action]) -> Bool {
  @latch.is_closed
    and identical(@latch.spot, some(Anchor { point: position }))
    and identical(@latch.hold, some(Hold { cursor: @drift.correct(position), gaze: position }))
    and (actions is [:magnify(_)]
      or (@latch.spent is some(spent)
        and is_for(actions, spent.target)
        and spent.started_rest == (spent.target.role is :rest)
        and identical(spent.anchor, Anchor { point: position })))
}

spec fn Pointer.respects_latch(
  self,
  position: Point,
  cursor: Point,
  time: Duration,
  actions: [Action],
  after: Latch,
) -> Bool {
  watched = aim.candidates(@targets, @mode, cursor, @settings)
  has_chosen = chosen(actions).size > 0
  if not has_chosen and after.is_closed and not @latch.may_cover(position, watched, @settings) {
    return false
  }

  if @latch.covers(position, watched, @settings) and (has_chosen or not after.is_closed) {
    return false
  }

  has_chosen
    or actions is [:repeat(_, _), ..]
    or after.remembers(@latch, position, watched, time, @settings)
}
