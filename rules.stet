// The definitions that a Pointer's claims are written in. They're never compiled.
part of dwell

spec fn is_valid_layout(targets: [Target]) -> Bool {
  targets.count(target => target.role is :wake) <= 1 and every at, target in targets {
    target.bounds.has_area() and every earlier in targets[..at] { earlier.id != target.id }
  }
}

spec fn stands_still(before: [Target], after: [Target]) -> Bool {
  every target in after {
    every earlier in before { earlier.id != target.id or earlier.bounds == target.bounds }
  }
}

// What a dwell or a call chose to do, which is all but its repeat and its release.
spec fn chosen(actions: [Action]) -> [Action] {
  match actions {
    [:repeat(_, _)] | [:repeat(_, _), :release(_)] => []
    [:release(_), ..] => actions[1..]
    else => actions
  }
}

// All that one call may return in each mode, and the mode that it then has to leave.
spec fn is_allowed(before: Mode, actions: [Action], after: Mode) -> Bool {
  if actions.size == 0 { return after == before }
  match before {
    :resting => actions is [:wake] and after is :pointing
    :pointing => match chosen(actions) {
      [] | [:click(_)] | [:press(_)] | [:magnify(_)] => after is :pointing
      [:pick_up(picked)] => after is :dragging(item) and item == picked
      [:rest] => after is :resting
      else => false
    }
    :dragging(item) => match chosen(actions) {
      [] | [:press(_)] | [:magnify(_)] => after == before
      [:drop(drop)] => drop.item == item and after is :pointing
      [:cancel_drag(returned)] => returned == item and after is :pointing
      [:cancel_drag(returned), :rest] => returned == item and after is :resting
      else => false
    }
  }
}

// All that one call may do with a press. Only the target that's pressed repeats, with the next
// number, and it stays pressed until its release, which comes before anything that's chosen.
spec fn is_paired(before: Press?, actions: [Action], after: Press?) -> Bool {
  press = before else return starts_press(actions, after)
  id = press.target.id
  next = press.repeats + 1
  match actions {
    [] => after is some(kept) and kept.target.id == id and kept.repeats == press.repeats
    [:repeat(repeated, number)] => repeated == id
      and number == next
      and after is some(kept)
      and kept.target.id == id
      and kept.repeats == next
    [:repeat(repeated, number), :release(released)] =>
      repeated == id and number == next and released == id and after is none
    [:release(released), ..] => released == id and starts_press(actions[1..], after)
    else => false
  }
}

// The same, when nothing is pressed.
spec fn starts_press(actions: [Action], after: Press?) -> Bool {
  if actions is [:press(id)] {
    return after is some(press) and press.target.id == id and press.repeats == 0
  }

  after is none
    and every action in actions { action is not :press(_) | :repeat(_, _) | :release(_) }
}

// Whether the press has had this much more time, in a look that's spent. It's only released if that
// brought it to its limit.
spec fn Pointer.has_gathered(
  self,
  before: Press,
  time: Duration,
  now: Duration,
  actions: [Action],
) -> Bool {
  @latch.is_spent
    and chosen(actions).size == 0
    and if @press is some(press) {
      not press.is_over and press.has_gained(before, time, now, @settings)
    } else {
      actions is [:repeat(_, number), :release(_)]
        and before.is_due(time, @settings)
        and before.target.repeat_limit == number
    }
}

// Whether a press that was brought no time is released if it should be, and is otherwise as it was.
spec fn Pointer.has_paused(self, before: Press, now: Duration, actions: [Action]) -> Bool {
  has_looked_away = @gaze.motion is :steady and @latch.fired is none
  if before.is_over
      or has_looked_away
      or now - before.last_gain > @settings.longest_blink
      or chosen(actions).size > 0 {
    actions is [:release(_), ..]
  } else {
    actions.size == 0 and identical(@press, some(before))
  }
}

// Whether this much more time completes the dwell of a target that these actions are for.
spec fn Pointer.is_earned(self, actions: [Action], time: Duration) -> Bool {
  any target in @targets {
    if actions is [:magnify(_)] {
      @charges.could_reach(target.id, :magnify, @settings.dwell, time)
    } else {
      is_for(actions, target)
        and @charges.could_reach(target.id, :activate, target.dwell_time(@settings), time)
    }
  }
}

// Whether each candidate has gained this much attention, and has yet to reach its dwell. A drag
// whose cursor has left the spot for the drop starts again from nothing.
spec fn Pointer.is_still_filling(self, before: Pointer, cursor: Point, time: Duration) -> Bool {
  watched = aim.candidates(before.targets, before.mode, cursor, @settings)
  purpose: Purpose = if watched.size == 1 { :activate } else { :magnify }
  goes_on = before.mode is not :dragging(_)
    or (before.drop_spot is some(spot) and spot.distance_to(cursor) <= @settings.look_radius)
  every target in watched {
    full = if watched.size == 1 { target.dwell_time(@settings) } else { @settings.dwell }
    @charges.has_at_least(target.id, purpose, time)
      and not @charges.has_at_least(target.id, purpose, full)
      and (not goes_on or @charges.has_gained(before.charges, target.id, purpose, time))
  }
}

spec fn Pointer.after_pursuing(self, sample: Sample) -> Pointer {
  var carried = self
  carried.pursue(sample)
  carried
}

spec fn Pointer.is_ready_to_act(self) -> Bool {
  position = @gaze.position() else return false
  watched = @watched_from(position)
  @gaze.motion is :steady
    and watched.size > 0
    and not @latch.covers(position, watched, @settings)
    and not (watched is [only]
      and (@is_seen_on_another(only) or @pursuit.is_behind_another(only.id)))
}

spec fn Pointer.is_seen_on_another(self, target: Target) -> Bool {
  @gaze.previous is some(latest)
    and latest.position is some(point)
    and aim.shows_another(@targets, @mode, @drift.correct(point), target.id)
}

// Whether it has done all that a full dwell of a look at this position does.
spec fn Pointer.has_acted(
  self,
  before: Pointer,
  position: Point,
  now: Duration,
  actions: [Action],
) -> Bool {
  watched = before.watched_from(position)
  is_answer_to(watched, actions)
    and @has_latched(position, actions)
    and @charges.entries.size == 0
    and match actions {
      [:magnify(request)] => request.is_about(watched, @drift.correct(position), @settings)
        and identical(@drift, before.drift)
      else =>
        @drift.awaits(watched[0], position) and identical(@latch.fired?.target, some(watched[0]))
    }
    and match @press {
      some(press) => press.is_new(now) and identical(press.target, watched[0])
      none => true
    }
}

spec fn Pointer.watched_from(self, position: Point) -> [Target] {
  aim.candidates(@targets, @mode, @drift.correct(position), @settings)
}

spec fn is_for(actions: [Action], target: Target) -> Bool {
  match actions {
    [:click(id)] => target.id == id and target.role is :button
    [:pick_up(id)] | [:cancel_drag(id)] => target.id == id and target.role is :draggable
    [:drop(drop)] => target.id == drop.zone and target.role is :drop_zone
    [:rest] | [:cancel_drag(_), :rest] => target.role is :rest
    [:wake] => target.role is :wake
    [:press(id)] | [:repeat(id, _)] => target.id == id and target.role is :repeater
    else => false
  }
}

spec fn is_answer_to(watched: [Target], actions: [Action]) -> Bool {
  if watched is [only] {
    is_for(actions, only)
  } else {
    watched.size > 1 and actions is [:magnify(_)]
  }
}

spec fn Pointer.has_latched(self, position: Point, actions: [Action]) -> Bool {
  @latch.is_spent
    and identical(@latch.spot, some(Anchor { point: position }))
    and identical(@latch.hold, some(Hold { cursor: @drift.correct(position), gaze: position }))
    and (actions is [:magnify(_)]
      or (@latch.fired is some(fired)
        and is_for(actions, fired.target)
        and fired.started_rest == (fired.target.role is :rest)
        and identical(fired.anchor, Anchor { point: position })))
}

spec fn Pointer.respects_latch(
  self,
  position: Point,
  cursor: Point,
  time: Duration,
  actions: [Action],
  after: Latch,
) -> Bool {
  watched = aim.candidates(@targets, @mode, cursor, @settings)
  has_chosen = chosen(actions).size > 0
  if not has_chosen and after.is_spent and not @latch.may_cover(position, watched, @settings) {
    return false
  }

  if @latch.covers(position, watched, @settings) and (has_chosen or not after.is_spent) {
    return false
  }

  has_chosen
    or actions is [:repeat(_, _), ..]
    or after.remembers(@latch, position, watched, time, @settings)
}
