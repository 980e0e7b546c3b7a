// Remembers a look that has acted, so that it can't act again until the user has looked away.
//
// A stare wanders, and now and then it slips off what it's on. So the latch opens as soon as the
// gaze is off, which lets the next target start to charge, but closes again if the gaze comes back
// before it has clearly left. What lies under the action gets no such head start, and is held until
// then.
import ./geometry { Point }
import ./targets { Target }
import ./tuning { Settings, Span }

// A place that the gaze has to leave, and the steady time that it has spent off it since it was
// last there. It's an uncorrected position, or a change of offset could pass for looking away.
pub data Anchor { point: Point, time_away: Span = 0s }

// The target that fired.
pub data Fired {
  target: Target,
  anchor: Anchor,      // The last place where the gaze was on it.
  started_rest: Bool,  // Its role can't say, since a toggle may keep its id as it turns to wake.
}

// Where the cursor and the uncorrected gaze were at the last action. No target under that cursor
// can fire until the gaze has been far from there, however long that takes.
pub data Hold { cursor: Point, gaze: Point }

// The spot protects whatever appears under a still gaze, and the target protects a large one that
// the gaze wanders over. Each is forgotten once the user has clearly left it.
pub data Latch {
  spot: Anchor? = none,
  trail: Anchor? = none,  // A second spot, which goes along as a spent look follows a target.
  fired: Fired? = none,
  hold: Hold? = none,
  is_spent: Bool = false,
}

// A look that asked for magnification has no target.
pub fn Latch.spent_at(gaze: Point, cursor: Point, target: Target?) -> Latch {
  anchor = Anchor { point: gaze }
  Latch {
    spot: anchor,
    fired: target.map(fired => Fired { target: fired, anchor, started_rest: fired.role is :rest }),
    hold: Hold { cursor, gaze },
    is_spent: true,
  }
}

// Takes note of this much more of a steady look, and of its candidates.
pub fn Latch.note_look(
  edit self,
  gaze: Point,
  cursor: Point,
  watched: [Target],
  time: Span,
  settings: Settings,
) {
  if @hold is some(hold) and is_far(hold.gaze, gaze, settings) { @hold = none }

  @is_spent = @has_spot_at(gaze, settings)
  update_spot(edit @spot, gaze, time, settings)
  update_spot(edit @trail, gaze, time, settings)

  if edit @fired is some(fired) {
    if @is_spent or is_on(fired.target, cursor, watched, settings) {
      fired.anchor = Anchor { point: gaze }

      // A new look between this target and another may ask for magnification. Otherwise a target
      // that fills the screen would lock the user out of the small ones on it.
      is_exempt = watched.size > 1 or (watched is [only] and fired.spares(only))
      if not is_exempt or @hold is not none { @is_spent = true }
    } else if fired.anchor.leave(gaze, time, settings) {
      @fired = none
    }
  }

  // This comes last, since a look at a held target still counts as leaving the one that fired.
  if @hold is some(hold) and watched is [only] and only.bounds.has(hold.cursor) { @is_spent = true }
}

pub fn Latch.has_spot_at(self, gaze: Point, settings: Settings) -> Bool {
  (@spot is some(spot) and spot.is_near(gaze, settings))
    or (@trail is some(trail) and trail.is_near(gaze, settings))
}

// Whether this is the target that fired, and needs a look away from it altogether.
pub fn Latch.has_spent(self, target: Target) -> Bool {
  @fired is some(fired) and fired.target.id == target.id and not fired.spares(target)
}

fn update_spot(edit spot: Anchor?, gaze: Point, time: Span, settings: Settings) {
  edit anchor = spot else return
  if anchor.is_near(gaze, settings) {
    anchor.time_away = 0s
  } else if anchor.leave(gaze, time, settings) {
    spot = none
  }
}

fn Anchor.is_near(self, gaze: Point, settings: Settings) -> Bool {
  @point.distance_to(gaze) <= settings.look_radius
}

// A wake target may be too large to look away from, so a new look within it will do. But reading
// along a wide rest toggle mustn't undo it.
fn Fired.spares(self, target: Target) -> Bool { target.role is :wake and not @started_rest }

// Whether a steady look here, with these candidates, is spent. Between samples, `is_closed` can't
// say, since the layout, the mode or the offset may have changed.
pub fn Latch.would_close(
  self,
  gaze: Point,
  cursor: Point,
  watched: [Target],
  settings: Settings,
) -> Bool {
  var trial = copy self
  trial.note_look(gaze, cursor, watched, 0s, settings)
  trial.is_spent
}

// Returns true once the gaze is too far away, or has been away too long, to be just wandering.
fn Anchor.leave(edit self, gaze: Point, time: Span, settings: Settings) -> Bool {
  @time_away += time
  @time_away >= settings.dwell or is_far(@point, gaze, settings)
}

fn is_far(place: Point, gaze: Point, settings: Settings) -> Bool {
  place.distance_to(gaze) > settings.look_radius + settings.wander
}

fn is_on(target: Target, cursor: Point, watched: [Target], settings: Settings) -> Bool {
  if watched.is_empty() { return target.bounds.distance_to(cursor) <= settings.reach }

  // To the user, a target that takes another's exact place is the same button.
  watched.any(other => other.id == target.id or other.bounds == target.bounds)
}

// Keeps up with a target that moves. One that's gone is remembered where it last was.
pub fn Latch.note_layout(edit self, layout: [Target]) {
  edit fired = @fired else return
  if layout.first_where(target => target.id == fired.target.id) is some(moved) {
    fired.target = moved
  }
}

// The claims in dwell.stet are written in terms of these definitions, which are never compiled.

// Whether a steady look here, with these candidates, is on the spot or the target that acted, or
// on just a held target. Once the gaze has been far from where it acted, a look at that target
// with other candidates too isn't, and nor is one at the wake target, unless a rest target fired.
pub spec fn Latch.covers(self, gaze: Point, watched: [Target], settings: Settings) -> Bool {
  @is_on_spot(gaze, settings)
    or (@fired is some(fired)
      and fired.is_among(watched)
      and (@has_stayed_near(gaze, settings)
        or (watched.size == 1 and (watched[0].role is not :wake or fired.started_rest))))
    or (watched is [only] and @holds(only, gaze, settings))
}

// The same, but also for an empty place, which may be near the spent target.
pub spec fn Latch.may_cover(self, gaze: Point, watched: [Target], settings: Settings) -> Bool {
  @covers(gaze, watched, settings) or (@fired is not none and watched.size == 0)
}

// Whether the target lies under the last action, which a steady look here hasn't clearly left.
pub spec fn Latch.holds(self, target: Target, gaze: Point, settings: Settings) -> Bool {
  @has_stayed_near(gaze, settings)
    and @hold is some(hold)
    and target.bounds.left <= hold.cursor.x <= target.bounds.right
    and target.bounds.top <= hold.cursor.y <= target.bounds.bottom
}

spec fn Fired.is_among(self, watched: [Target]) -> Bool {
  any other in watched { other.id == @target.id or other.bounds == @target.bounds }
}

spec fn Latch.is_on_spot(self, gaze: Point, settings: Settings) -> Bool {
  (@spot is some(spot) and spot.point.distance_to(gaze) <= settings.look_radius)
    or (@trail is some(trail) and trail.point.distance_to(gaze) <= settings.look_radius)
}

spec fn Latch.has_stayed_near(self, gaze: Point, settings: Settings) -> Bool {
  @hold is some(hold) and not (hold.gaze.distance_to(gaze) > settings.look_radius + settings.wander)
}

// Whether it has all that it should and no more, after this much more of a steady look here.
pub spec fn Latch.remembers(
  self,
  before: Latch,
  gaze: Point,
  watched: [Target],
  time: Duration,
  settings: Settings,
) -> Bool {
  keeps_target = match (before.fired, @fired) {
    (none, after) => after is none
    (some(fired), none) => fired.anchor.is_left(gaze, time, settings)
      and not (before.is_on_spot(gaze, settings) or fired.is_among(watched))
    (some(fired), some(after)) => {
      is_back = before.is_on_spot(gaze, settings)
        or fired.is_among(watched)
        or (@is_spent and watched.size == 0)
      identical(after.target, fired.target)
        and after.started_rest == fired.started_rest
        and if is_back {
          identical(after.anchor, Anchor { point: gaze })
        } else {
          after.anchor.lingers(fired.anchor, gaze, time, settings)
        }
    }
  }

  keeps_hold =
    identical(@hold, if before.has_stayed_near(gaze, settings) { before.hold } else { none })
  keeps_spot(before.spot, @spot, gaze, time, settings)
    and keeps_spot(before.trail, @trail, gaze, time, settings)
    and keeps_target
    and keeps_hold
}

spec fn keeps_spot(
  before: Anchor?,
  after: Anchor?,
  gaze: Point,
  time: Duration,
  settings: Settings,
) -> Bool {
  match (before, after) {
    (none, _) => after is none
    (some(spot), none) => spot.is_left(gaze, time, settings)
      and not (spot.point.distance_to(gaze) <= settings.look_radius)
    (some(spot), some(kept)) => if spot.point.distance_to(gaze) <= settings.look_radius {
      identical(kept, Anchor { point: spot.point })
    } else {
      kept.lingers(spot, gaze, time, settings)
    }
  }
}

spec fn Anchor.is_left(self, gaze: Point, time: Duration, settings: Settings) -> Bool {
  @time_away + time >= settings.dwell
    or @point.distance_to(gaze) > settings.look_radius + settings.wander
}

spec fn Anchor.lingers(
  self,
  before: Anchor,
  gaze: Point,
  time: Duration,
  settings: Settings,
) -> Bool {
  identical(@point, before.point)
    and @time_away <= before.time_away + time
    and not @is_left(gaze, 0s, settings)
}

// Whether it differs only in where its target is, and what that's like.
pub spec fn Latch.is_same_look_as(self, other: Latch) -> Bool {
  @is_spent == other.is_spent
    and identical(@spot, other.spot)
    and identical(@trail, other.trail)
    and identical(@fired?.anchor, other.fired?.anchor)
    and identical(@hold, other.hold)
    and @fired?.target.id == other.fired?.target.id
    and @fired?.started_rest == other.fired?.started_rest
}
