// Remembers a look that has acted, so that it can't act again until the user has looked away.
//
// A stare wanders, and now and then it slips off what it's on. So a look stops being spent as soon
// as the gaze is off, which lets the next target start to charge, but is spent again if the gaze
// comes back before it has clearly left. What lies under the action gets no such head start, and is
// held until then.
import ./aim { Look }
import ./geometry { Point }
import ./targets { Target }
import ./tuning { Settings, Span }

// A place that the gaze has to leave, and the steady time that it has spent off it since it was
// last there. It's an uncorrected position, or a change of offset could pass for looking away.
pub data Anchor { point: Point, time_away: Span = 0s }

// The target that fired.
pub data Fired {
  target: Target,
  anchor: Anchor,      // The last place where the gaze was on it.
  started_rest: Bool,  // Its role can't say, since a toggle may keep its id as it turns to wake.
}

// Where the cursor and the uncorrected gaze were at the last action. No target under that cursor
// can fire until the gaze has been far from there, however long that takes.
pub data Hold { cursor: Point, gaze: Point }

// Each of the four things that it remembers is forgotten once the user has clearly left it.
pub data Latch {
  spot: Anchor? = none,    // Where the look acted. It protects whatever appears under a still gaze.
  trail: Anchor? = none,   // A second spot, which goes along as a spent look follows a target.
  fired: Fired? = none,    // It protects a large target that the gaze wanders over.
  hold: Hold? = none,      // It protects whatever lies under the action.
  is_spent: Bool = false,  // Whether the latest steady look acted, or was blocked by one of those.
}

// The latch just after this look has acted. One that asked for magnification has no target.
pub fn Latch.after_acting(look: Look, target: Target?) -> Latch {
  anchor = Anchor { point: look.gaze }
  Latch {
    spot: anchor,
    fired: target.map(fired => Fired { target: fired, anchor, started_rest: fired.role is :rest }),
    hold: Hold { cursor: look.cursor, gaze: look.gaze },
    is_spent: true,
  }
}

// Whether this look is spent. Between samples, `is_spent` can't say, since the layout, the mode or
// the offset may have changed.
pub fn Latch.blocks(self, look: Look, settings: Settings) -> Bool {
  if @has_spot_at(look.gaze, settings) { return true }

  if @hold is some(hold) and not is_far(hold.gaze, look.gaze, settings) {
    return (look.candidates is [only] and only.bounds.has(hold.cursor))
      or (@fired is some(fired) and fired.is_under(look, settings))
  }

  // The gaze has left the action, so a look between the target that fired and another may ask for
  // magnification. Otherwise one that fills the screen would lock the user out of those on it.
  if look.candidates.size > 1 { return false }

  fired = @fired else return false
  fired.is_under(look, settings) and not (look.candidates is [only] and fired.spares(only))
}

pub fn Latch.has_spot_at(self, gaze: Point, settings: Settings) -> Bool {
  (@spot is some(spot) and spot.is_near(gaze, settings))
    or (@trail is some(trail) and trail.is_near(gaze, settings))
}

// Notes this much more of a steady look, and forgets whatever it has clearly left. Returns true if
// that completes a look away from the target that fired.
pub fn Latch.note_look(edit self, look: Look, time: Span, settings: Settings) -> Bool {
  @is_spent = @blocks(look, settings)

  if @hold is some(hold) and is_far(hold.gaze, look.gaze, settings) { @hold = none }
  is_on_spot = update_spot(edit @spot, look.gaze, time, settings)
  is_on_trail = update_spot(edit @trail, look.gaze, time, settings)

  edit fired = @fired else return false
  if is_on_spot or is_on_trail or fired.is_under(look, settings) {
    fired.anchor = Anchor { point: look.gaze }
    return false
  }

  has_looked_away = fired.anchor.leave(look.gaze, time, settings)
  if has_looked_away { @fired = none }
  has_looked_away
}

// Notes that the gaze has followed a moving target to here. The look is spent here too if it set
// off spent, or if that's the target that fired.
pub fn Latch.carry(edit self, gaze: Point, target: Target, was_spent: Bool) {
  has_fired = @fired is some(fired) and fired.target.id == target.id and not fired.spares(target)
  if was_spent or has_fired { @trail = Anchor { point: gaze } }
}

// Keeps up with a target that moves. One that's gone is remembered where it last was.
pub fn Latch.note_layout(edit self, layout: [Target]) {
  edit fired = @fired else return
  if layout.first_where(target => target.id == fired.target.id) is some(moved) {
    fired.target = moved
  }
}

fn Fired.is_under(self, look: Look, settings: Settings) -> Bool {
  if look.candidates.is_empty() {
    return @target.bounds.distance_to(look.cursor) <= settings.reach
  }

  // To the user, a target that takes another's exact place is the same button.
  look.candidates.any(other => other.id == @target.id or other.bounds == @target.bounds)
}

// A wake target may be too large to look away from, so a new look within it will do. But reading
// along a wide rest toggle mustn't undo it.
fn Fired.spares(self, target: Target) -> Bool { target.role is :wake and not @started_rest }

// Forgets the spot once it's been left. Returns true if the gaze is on it.
fn update_spot(edit spot: Anchor?, gaze: Point, time: Span, settings: Settings) -> Bool {
  edit anchor = spot else return false
  if anchor.is_near(gaze, settings) {
    anchor.time_away = 0s
    return true
  }

  if anchor.leave(gaze, time, settings) { spot = none }
  false
}

fn Anchor.is_near(self, gaze: Point, settings: Settings) -> Bool {
  @point.distance_to(gaze) <= settings.look_radius
}

// Returns true once the gaze is too far away, or has been away too long, to be just wandering.
fn Anchor.leave(edit self, gaze: Point, time: Span, settings: Settings) -> Bool {
  @time_away += time
  @time_away >= settings.dwell or is_far(@point, gaze, settings)
}

fn is_far(place: Point, gaze: Point, settings: Settings) -> Bool {
  place.distance_to(gaze) > settings.look_radius + settings.wander
}

// The rules in rules.stet are written in terms of these definitions, which are never compiled.

// Whether a steady look here, with these candidates, is on the spot or the target that acted, or
// on just a held target. Once the gaze has been far from where it acted, a look at that target
// with other candidates too isn't, and nor is one at the wake target, unless a rest target fired.
pub spec fn Latch.covers(self, gaze: Point, watched: [Target], settings: Settings) -> Bool {
  @is_on_spot(gaze, settings)
    or (@fired is some(fired)
      and fired.is_among(watched)
      and (@has_stayed_near(gaze, settings)
        or (watched.size == 1 and (watched[0].role is not :wake or fired.started_rest))))
    or (watched is [only] and @holds(only, gaze, settings))
}

// The same, but also for an empty place, which may be near the spent target.
pub spec fn Latch.may_cover(self, gaze: Point, watched: [Target], settings: Settings) -> Bool {
  @covers(gaze, watched, settings) or (@fired is not none and watched.size == 0)
}

// Whether the target lies under the last action, which a steady look here hasn't clearly left.
pub spec fn Latch.holds(self, target: Target, gaze: Point, settings: Settings) -> Bool {
  @has_stayed_near(gaze, settings)
    and @hold is some(hold)
    and target.bounds.left <= hold.cursor.x <= target.bounds.right
    and target.bounds.top <= hold.cursor.y <= target.bounds.bottom
}

spec fn Fired.is_among(self, watched: [Target]) -> Bool {
  any other in watched { other.id == @target.id or other.bounds == @target.bounds }
}

spec fn Latch.is_on_spot(self, gaze: Point, settings: Settings) -> Bool {
  (@spot is some(spot) and spot.point.distance_to(gaze) <= settings.look_radius)
    or (@trail is some(trail) and trail.point.distance_to(gaze) <= settings.look_radius)
}

spec fn Latch.has_stayed_near(self, gaze: Point, settings: Settings) -> Bool {
  @hold is some(hold) and not (hold.gaze.distance_to(gaze) > settings.look_radius + settings.wander)
}

// Whether it has all that it should and no more, after this much more of a steady look here.
pub spec fn Latch.remembers(
  self,
  before: Latch,
  gaze: Point,
  watched: [Target],
  time: Duration,
  settings: Settings,
) -> Bool {
  keeps_target = match (before.fired, @fired) {
    (none, after) => after is none
    (some(fired), none) => fired.anchor.is_left(gaze, time, settings)
      and not (before.is_on_spot(gaze, settings) or fired.is_among(watched))
    (some(fired), some(after)) => {
      is_back = before.is_on_spot(gaze, settings)
        or fired.is_among(watched)
        or (@is_spent and watched.size == 0)
      identical(after.target, fired.target)
        and after.started_rest == fired.started_rest
        and if is_back {
          identical(after.anchor, Anchor { point: gaze })
        } else {
          after.anchor.lingers(fired.anchor, gaze, time, settings)
        }
    }
  }

  keeps_hold =
    identical(@hold, if before.has_stayed_near(gaze, settings) { before.hold } else { none })
  keeps_spot(before.spot, @spot, gaze, time, settings)
    and keeps_spot(before.trail, @trail, gaze, time, settings)
    and keeps_target
    and keeps_hold
}

spec fn keeps_spot(
  before: Anchor?,
  after: Anchor?,
  gaze: Point,
  time: Duration,
  settings: Settings,
) -> Bool {
  match (before, after) {
    (none, _) => after is none
    (some(spot), none) => spot.is_left(gaze, time, settings)
      and not (spot.point.distance_to(gaze) <= settings.look_radius)
    (some(spot), some(kept)) => if spot.point.distance_to(gaze) <= settings.look_radius {
      identical(kept, Anchor { point: spot.point })
    } else {
      kept.lingers(spot, gaze, time, settings)
    }
  }
}

spec fn Anchor.is_left(self, gaze: Point, time: Duration, settings: Settings) -> Bool {
  @time_away + time >= settings.dwell
    or @point.distance_to(gaze) > settings.look_radius + settings.wander
}

spec fn Anchor.lingers(
  self,
  before: Anchor,
  gaze: Point,
  time: Duration,
  settings: Settings,
) -> Bool {
  identical(@point, before.point)
    and @time_away <= before.time_away + time
    and not @is_left(gaze, 0s, settings)
}

// Whether it differs only in where its target is, and what that's like.
pub spec fn Latch.is_same_look_as(self, other: Latch) -> Bool {
  @is_spent == other.is_spent
    and identical(@spot, other.spot)
    and identical(@trail, other.trail)
    and identical(@fired?.anchor, other.fired?.anchor)
    and identical(@hold, other.hold)
    and @fired?.target.id == other.fired?.target.id
    and @fired?.started_rest == other.fired?.started_rest
}
