// The rules that a Pointer's claims name, each with the terms that it needs. None is ever compiled.
// In each, `before` is the pointer as a call found it, and `self` is the pointer as it was left.
part of dwell

// The sample is recorded, and the frame shows the pointer as it now is.
spec fn Pointer.reports(self, sample: Sample, frame: Frame) -> Bool {
  identical(@gaze.previous, some(sample))
    and identical(frame.cursor, @gaze.position().map(position => @drift.correct(position)))
    and frame.motion == @gaze.motion
    and frame.is_spent == @latch.is_spent
}

// Lost time never counts. No charge gains more than this time, and only a full charge acts.
spec fn Pointer.counts_no_more_than(
  self,
  before: Pointer,
  time: Duration,
  actions: [Action],
) -> Bool {
  @charges.grew_by_at_most(before.charges, time)
    and if chosen(actions).size > 0 { time > 0s and before.is_earned(chosen(actions), time) }
}

// Whether this much more time completes the dwell of a target that these actions are for.
spec fn Pointer.is_earned(self, actions: [Action], time: Duration) -> Bool {
  any target in @targets {
    if actions is [:magnify(_)] {
      @charges.could_reach(target.id, :magnify, @settings.dwell, time)
    } else {
      is_for(actions, target)
        and @charges.could_reach(target.id, :activate, target.dwell_time(@settings), time)
    }
  }
}

// A steady look does act. A sample within it keeps it steady, and all of that time counts.
spec fn Pointer.charges_a_steady_look(self, before: Pointer, sample: Sample, frame: Frame) -> Bool {
  @starts_a_drop_at(before, frame.cursor)
    and if before.is_continued_by(sample) {
      frame.motion is :steady
        and @gaze.position() is some(position)
        and @charges_all_of(before, position, before.seen_until(sample), frame.actions)
    }
}

// A look that isn't spent gives all of this time to each candidate, and acts as soon as one of them
// has had its dwell.
spec fn Pointer.charges_all_of(
  self,
  before: Pointer,
  position: Point,
  time: Duration,
  actions: [Action],
) -> Bool {
  if time == 0s or before.latch.is_spent or @latch.is_spent { return true }
  chosen(actions).size > 0 or @is_still_filling(before, @drift.correct(position), time)
}

// Whether each candidate has gained this much attention, and has yet to reach its dwell. A drag
// whose cursor has left the spot for the drop starts again from nothing.
spec fn Pointer.is_still_filling(self, before: Pointer, cursor: Point, time: Duration) -> Bool {
  watched = aim.candidates(before.targets, before.mode, cursor, @settings)
  purpose: Purpose = if watched.size == 1 { :activate } else { :magnify }
  goes_on = before.mode is not :dragging(_)
    or (before.drop_spot is some(spot) and spot.distance_to(cursor) <= @settings.look_radius)
  every target in watched {
    full = if watched.size == 1 { target.dwell_time(@settings) } else { @settings.dwell }
    @charges.has_at_least(target.id, purpose, time)
      and not @charges.has_at_least(target.id, purpose, full)
      and (not goes_on or @charges.has_gained(before.charges, target.id, purpose, time))
  }
}

// A dwell in a drag is measured from where it starts, and not from any place before that.
spec fn Pointer.starts_a_drop_at(self, before: Pointer, cursor: Point?) -> Bool {
  has_started = before.charges.entries.size == 0 and @charges.entries.size > 0
  not (has_started and @mode is :dragging(_)) or identical(@drop_spot, cursor)
}

// Whatever isn't being watched loses attention. Nothing is watched during a jump, or by a spent
// look, so the slips of one stare can't add up to another action.
spec fn Pointer.drains_the_unwatched(self, before: Pointer, time: Duration) -> Bool {
  match (@gaze.motion, @gaze.position()) {
    (:jumping, _) => @charges.is_drained(before.charges, [], time)
    (:steady, _) if @latch.is_spent => @charges.is_drained(before.charges, [], time)
    (:steady, some(position)) =>
      @charges.is_drained(before.charges, before.watched_from(position), time)
    else => true
  }
}

// A blink costs no attention, and any longer without tracked time costs all of it. A glance that's
// too short to settle doesn't even outlast the longest gap.
spec fn Pointer.outlasts_only_a_blink(self, before: Pointer, sample: Sample) -> Bool {
  if before.seen_until(sample) > 0s { return @gaze.last_tracked == sample.at }
  if before.gaze.is_cut_off_before(sample, @settings) and not @gaze.has_no_glance_before(sample) {
    return false
  }

  @gaze.last_tracked == before.gaze.last_tracked
    and if before.gaze.was_tracked_lately(sample, @settings) {
      @charges.keeps(before.charges) or (@mode is :dragging(_) and gaze.is_seen(sample))
    } else {
      @charges.entries.size == 0
    }
}

// Acting is the same by dwell and by the switch. A look with one candidate can only fire it, and
// one with more can only ask to magnify them. Either spends the look, and clears all attention.
spec fn Pointer.acts_on_its_look(self, before: Pointer, actions: [Action]) -> Bool {
  choice = chosen(actions)
  if choice.size == 0 { return identical(@drift, before.drift) }
  position = @gaze.position() else return false
  watched = before.watched_from(position)
  @has_latched(position, choice)
    and @charges.entries.size == 0
    and if watched is [only] {
      is_for(choice, only) and @has_fired(before, only, position)
    } else {
      watched.size > 1
        and choice is [:magnify(request)]
        and request.is_about(watched, @drift.correct(position), @settings)
        and identical(@drift, before.drift)
        and @press is none
    }
}

// A target that fires is in the layout, and wasn't held. It's remembered, as the choice that can be
// confirmed too, with the uncorrected gaze. If it's pressed, that starts with nothing gathered.
spec fn Pointer.has_fired(self, before: Pointer, target: Target, position: Point) -> Bool {
  (any shown in @targets { identical(shown, target) })
    and not before.latch.holds(target, position, @settings)
    and identical(@latch.fired?.target, some(target))
    and @drift.awaits(target, position)
    and if @press is some(press) {
      identical(press.target, target) and @gaze.previous is some(latest) and press.is_new(latest.at)
    }
}

// Whether these actions, at this position, are the last for what's spent and held.
spec fn Pointer.has_latched(self, position: Point, actions: [Action]) -> Bool {
  @latch.is_spent
    and identical(@latch.spot, some(Anchor { point: position }))
    and identical(@latch.hold, some(Hold { cursor: @drift.correct(position), gaze: position }))
    and (actions is [:magnify(_)]
      or (@latch.fired is some(fired)
        and is_for(actions, fired.target)
        and fired.started_rest == (fired.target.role is :rest)
        and identical(fired.anchor, Anchor { point: position })))
}

// One look acts once. The look first goes along with any target that the sample has followed, and
// from there only a steady look changes the latch.
spec fn Pointer.acts_once_per_look(self, before: Pointer, sample: Sample, frame: Frame) -> Bool {
  carried = before.after_pursuing(sample)
  if frame.motion is not :steady {
    return identical(@latch, carried.latch) and chosen(frame.actions).size == 0
  }

  @gaze.position() is some(position)
    and @respects_latch(carried, position, before.seen_until(sample), frame.actions)
}

// A look at the spot that acted, or at just that target or a held one, does nothing while they're
// remembered, and a look at any other target isn't spent. Short of a new action, they're forgotten
// just when the gaze has clearly left them.
spec fn Pointer.respects_latch(
  self,
  before: Pointer,
  position: Point,
  time: Duration,
  actions: [Action],
) -> Bool {
  watched = before.watched_from(position)
  is_covered = before.latch.covers(position, watched, @settings)
  if chosen(actions).size > 0 { return not (is_covered or before.latch.is_spent) }
  if is_covered and not @latch.is_spent { return false }
  if @latch.is_spent and not before.latch.may_cover(position, watched, @settings) { return false }

  // A repeat is the last action for what's spent and held.
  if actions is [:repeat(_, _), ..] { return @has_latched(position, actions[..1]) }
  @latch.remembers(before.latch, position, watched, time, @settings)
}

// Rest mode only wakes, and a drag ends exactly once. This is all that one call may return in each
// mode, and the mode that it then has to leave.
spec fn is_allowed(before: Mode, actions: [Action], after: Mode) -> Bool {
  if actions.size == 0 { return after == before }
  match before {
    :resting => actions is [:wake] and after is :pointing
    :pointing => match chosen(actions) {
      [] | [:click(_)] | [:press(_)] | [:magnify(_)] => after is :pointing
      [:pick_up(picked)] => after is :dragging(item) and item == picked
      [:rest] => after is :resting
      else => false
    }
    :dragging(item) => match chosen(actions) {
      [] | [:press(_)] | [:magnify(_)] => after == before
      [:drop(drop)] => drop.item == item and after is :pointing
      [:cancel_drag(returned)] => returned == item and after is :pointing
      [:cancel_drag(returned), :rest] => returned == item and after is :resting
      else => false
    }
  }
}

// A press is released exactly once. Only the target that's pressed repeats, with the next
// number, and it stays pressed until its release, which comes before anything that's chosen.
spec fn is_paired(before: Press?, actions: [Action], after: Press?) -> Bool {
  press = before else return starts_press(actions, after)
  id = press.target.id
  next = press.repeats + 1
  match actions {
    [] => after is some(kept) and kept.target.id == id and kept.repeats == press.repeats
    [:repeat(repeated, number)] => repeated == id
      and number == next
      and after is some(kept)
      and kept.target.id == id
      and kept.repeats == next
    [:repeat(repeated, number), :release(released)] =>
      repeated == id and number == next and released == id and after is none
    [:release(released), ..] => released == id and starts_press(actions[1..], after)
    else => false
  }
}

// The same, when nothing is pressed.
spec fn starts_press(actions: [Action], after: Press?) -> Bool {
  if actions is [:press(id)] {
    return after is some(press) and press.target.id == id and press.repeats == 0
  }

  after is none
    and every action in actions { action is not :press(_) | :repeat(_, _) | :release(_) }
}

// A press gains no time but what was seen of a steady look at just its target, and gains all of
// that while the look holds. Any other sample leaves it as it was, or releases it for a reason.
spec fn Pointer.repeats_on_time(self, before: Pointer, sample: Sample, frame: Frame) -> Bool {
  press = before.press else return true
  seen = before.seen_until(sample)
  is_watched = frame.motion is :steady
    and frame.cursor is some(cursor)
    and press.is_alone_in(aim.candidates(before.targets, before.mode, cursor, @settings))
  (is_watched and seen > 0s and @has_gathered(press, seen, sample.at, frame.actions))
    or (not (is_watched and before.is_continued_by(sample))
      and @has_paused(press, sample.at, frame.actions))
}

// Whether the press has had this much more time, in a look that's spent. It's only released if that
// brought it to its limit.
spec fn Pointer.has_gathered(
  self,
  before: Press,
  time: Duration,
  now: Duration,
  actions: [Action],
) -> Bool {
  @latch.is_spent
    and chosen(actions).size == 0
    and if @press is some(press) {
      not press.is_over and press.has_gained(before, time, now, @settings)
    } else {
      actions is [:repeat(_, number), :release(_)]
        and before.is_due(time, @settings)
        and before.target.repeat_limit == number
    }
}

// Whether a press that was brought no time is released if it should be, and is otherwise as it was.
spec fn Pointer.has_paused(self, before: Press, now: Duration, actions: [Action]) -> Bool {
  has_looked_away = @gaze.motion is :steady and @latch.fired is none
  if before.is_over
      or has_looked_away
      or now - before.last_gain > @settings.longest_blink
      or chosen(actions).size > 0 {
    actions is [:release(_), ..]
  } else {
    actions.size == 0 and identical(@press, some(before))
  }
}

// The same rule for this much of a steady look, before `feed` releases a press that's over.
spec fn Pointer.presses_for(
  self,
  before: Pointer,
  position: Point,
  time: Duration,
  now: Duration,
  actions: [Action],
) -> Bool {
  press = before.press else return true
  is_alone = press.is_alone_in(before.watched_from(position))
  if chosen(actions).size > 0 { return not is_alone }
  actions is [] | [:repeat(_, _)]
    and @press is some(after)
    and if is_alone and time > 0s {
      @latch.is_spent and after.has_gained(press, time, now, @settings)
    } else {
      identical(after, Press { ..press, is_over: press.is_over or @latch.fired is none })
    }
}

// Whether a hit of the switch would act now.
spec fn Pointer.is_ready_to_act(self) -> Bool {
  position = @gaze.position() else return false
  watched = @watched_from(position)
  @gaze.motion is :steady
    and watched.size > 0
    and not @latch.covers(position, watched, @settings)
    and not (watched is [only]
      and (@is_seen_on_another(only) or @pursuit.is_behind_another(only.id)))
}

// A hit needs the latest sample to have seen the user, and not on another target than it fires. Nor
// does it fire the one that last fired, unless that wakes, and didn't start the rest.
spec fn Pointer.has_hit_the_latest_look(self, before: Pointer, choice: [Action]) -> Bool {
  if not (@gaze.previous is some(latest) and gaze.is_seen(latest)) { return false }
  if choice is [:magnify(_)] { return true }
  @gaze.position() is some(position) and any target in @targets {
    is_for(choice, target)
      and not before.latch.holds(target, position, @settings)
      and (before.latch.fired?.target.id != target.id
        or (target.role is :wake and before.latch.fired?.started_rest == false))
      and not before.is_seen_on_another(target)
  }
}

spec fn Pointer.is_seen_on_another(self, target: Target) -> Bool {
  @gaze.previous is some(latest)
    and latest.position is some(point)
    and aim.shows_another(@targets, @mode, @drift.correct(point), target.id)
}

// The rest are terms that several rules share.

// What a dwell or a call chose to do, which is all but its repeat and its release.
spec fn chosen(actions: [Action]) -> [Action] {
  match actions {
    [:repeat(_, _)] | [:repeat(_, _), :release(_)] => []
    [:release(_), ..] => actions[1..]
    else => actions
  }
}

spec fn is_for(actions: [Action], target: Target) -> Bool {
  match actions {
    [:click(id)] => target.id == id and target.role is :button
    [:pick_up(id)] | [:cancel_drag(id)] => target.id == id and target.role is :draggable
    [:drop(drop)] => target.id == drop.zone and target.role is :drop_zone
    [:rest] | [:cancel_drag(_), :rest] => target.role is :rest
    [:wake] => target.role is :wake
    [:press(id)] | [:repeat(id, _)] => target.id == id and target.role is :repeater
    else => false
  }
}

spec fn Pointer.watched_from(self, position: Point) -> [Target] {
  aim.candidates(@targets, @mode, @drift.correct(position), @settings)
}

spec fn Pointer.seen_until(self, sample: Sample) -> Duration {
  gaze.seen_between(@gaze.previous, sample, @settings)
}

spec fn Pointer.after_pursuing(self, sample: Sample) -> Pointer {
  var carried = self
  carried.pursue(sample)
  carried
}

// Whether the sample goes on with a steady look, once that has gone along with its target.
spec fn Pointer.is_continued_by(self, sample: Sample) -> Bool {
  @after_pursuing(sample).gaze.is_continued_by(sample, @settings)
}
