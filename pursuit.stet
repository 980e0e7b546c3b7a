// Notices when the gaze follows a target that moves.
//
// A sample that moves just as the target did shows that at once. But noise is usually far larger
// than one move. So the moves add up, and each sample is compared with where a gaze that followed
// them would be, and with where a still one would.
import ./aim
import ./drift { Drift }
import ./gaze { Gaze, Sample, weight_of }
import ./geometry { Point }
import ./latch { Latch }
import ./targets { Mode, Target }
import ./tuning { Settings, Span }

// A sample has moved just as the target did if it's off by less than this part of the move.
const tolerance = 0.1

// Roughly how long the moves add up for. It has to outlast the slow wander of a stare.
const memory = 1s

// A target that grows or shrinks by more than this factor at once hasn't moved. It's been laid out
// afresh, as in a magnified view, where a look at it has to be a new one.
const largest_zoom = 1.25

// The settings advise a look radius of this many times the tracker's jitter.
const jitters_per_look_radius = 3.0

// Taking a still gaze to follow would throw it off its spot by the lag. So this part of the lag is
// added to the evidence that's needed.
const doubt_per_lag = 0.5

const no_lag = Point(0.0, 0.0)

// Where the uncorrected gaze would be now, if it had followed a target.
type Forecast {
  target: Target,  // As the latest layout has it.
  margin: F64,     // A sample that's this far outside the target isn't on it.
  gaze: Point,
  lag: Point = no_lag,  // How much of the movement the steadied gaze would have yet to make.
}

// Two guesses at the gaze, from all the samples since a target set off, and which they favor.
type Evidence {
  if_still: Point,
  if_following: Forecast,
  is_following: Bool = false,
  is_spent: Bool = false,  // The look has acted, or set off from the spot that did.
}

// What a sample shows: the look has followed this target, and has to move by `shift` to catch up.
pub data CatchUp { target: Target, shift: Point, is_spent: Bool }

pub type Pursuit {
  last_seen: Point? = none,
  forecast: Forecast? = none,  // From that sample alone, for the target that was nearest to it.
  evidence: Evidence? = none,  // It starts when a sample bears out a forecast that has moved.
}

pub fn Pursuit.new() -> Pursuit { Pursuit {} }

// Moves each forecast along with its target.
pub fn Pursuit.note_layout(
  edit self,
  before: [Target],
  after: [Target],
  mode: Mode,
  drift: Drift,
  settings: Settings,
) {
  // A cursor that lags the samples could come within reach of anything this near to them.
  range = settings.reach + settings.look_radius
  if @forecast is none
      and @last_seen is some(point)
      and aim.nearest_target(before, mode, drift.correct(point), range) is some(target) {
    margin = target.bounds.distance_to(drift.correct(point)) + settings.separation
    @forecast = Forecast { target, margin, gaze: point }
  }

  if edit @forecast is some(forecast) and not forecast.note_layout(after, drift) {
    @forecast = none
  }

  if edit @evidence is some(evidence) and not evidence.if_following.note_layout(after, drift) {
    @evidence = none
  }
}

// Notes a sample before the gaze does. Returns none unless it has followed a target's movement.
pub fn Pursuit.note_sample(
  edit self,
  sample: Sample,
  gaze: Gaze,
  latch: Latch,
  drift: Drift,
  settings: Settings,
) -> CatchUp? {
  point = try sample.point()
  previous = try replace(edit @last_seen, some(point))
  @renew_evidence(previous, point, settings)

  edit evidence = try @evidence
  evidence.inherit_spent(latch, gaze, previous, point, settings)
  evidence.judge(point, settings)
  catch_up = evidence.catch_up(previous, point, drift, settings)
  evidence.absorb(point, gaze.tracked_until(sample, settings), settings)
  catch_up
}

// A look that acts stays spent for as long as it follows its target.
pub fn Pursuit.spend(edit self) {
  if edit @evidence is some(evidence) { evidence.is_spent = true }
}

// Whether the gaze has been on a moving target with another id, which has moved again since the
// latest sample. That sample can't say where the user is looking now.
pub fn Pursuit.is_behind_another(self, id: Str) -> Bool {
  @forecast is some(forecast)
    and forecast.has_moved()
    and @evidence?.if_following.target.id == forecast.target.id
    and forecast.target.id != id
}

// Drops the evidence if the gaze has gone elsewhere, and uses up the forecast from the previous
// sample. If this one bears that out, the evidence is about its target from now on.
fn Pursuit.renew_evidence(edit self, previous: Point, point: Point, settings: Settings) {
  if @evidence is some(evidence) and evidence.is_left(point, settings) { @evidence = none }

  forecast = @forecast.take() else return
  if not (forecast.has_moved() and forecast.is_near(point, settings)) { return }
  if edit @evidence is some(evidence) {
    evidence.join(forecast, previous, point)
  } else {
    @evidence = Evidence { if_still: previous, if_following: forecast }
  }
}

// A still gaze keeps its evidence, since the farther the target goes, the plainer it is that it's
// still.
fn Evidence.is_left(self, point: Point, settings: Settings) -> Bool {
  not @if_following.is_near(point, settings)
    and (@is_following or @if_still.distance_to(point) > settings.look_radius + settings.wander)
}

// A sample that has moved just as the target did starts both guesses afresh. Otherwise they're
// kept, since noise takes a look from one row of a list to the next, and their moves still add up.
fn Evidence.join(edit self, take forecast: Forecast, previous: Point, point: Point) {
  if forecast.is_matched_by(point, previous) {
    @if_still = previous
    @if_following = forecast
  } else {
    @if_following.margin = forecast.margin
    @if_following.target = forecast.target
  }
}

// Until the look follows, this notes whether it's setting off from a spent spot. A fast target can
// take it off that spot first, so it stays spent while it keeps up with the target.
fn Evidence.inherit_spent(
  edit self,
  latch: Latch,
  gaze: Gaze,
  previous: Point,
  point: Point,
  settings: Settings,
) {
  if @is_following { return }
  @is_spent = latch.has_spot_at(gaze.steadied(previous, settings), settings)
    or (@is_spent and @if_following.is_near(point, settings))
}

// The nearer guess wins. But to start following, a sample has to match the target's move, or else
// favor it by more than the tracker's jitter and a part of the lag.
fn Evidence.judge(edit self, point: Point, settings: Settings) {
  jitter = settings.look_radius / jitters_per_look_radius
  is_plain = @is_following or @if_following.is_matched_by(point, @if_still)
  doubt = if is_plain {
    0.0
  } else {
    jitter + no_lag.distance_to(@if_following.lag) * doubt_per_lag
  }

  @is_following = @if_following.gaze.distance_to(point) + doubt <= @if_still.distance_to(point)
}

// Hands over the lag, if this sample has gone along with the target and is still on it.
fn Evidence.catch_up(
  edit self,
  previous: Point,
  point: Point,
  drift: Drift,
  settings: Settings,
) -> CatchUp? {
  // An exact tracker shows at once that the gaze has stopped, before the guesses can.
  if not @is_following or point == previous { return none }
  if not @if_following.has_moved_to(point, drift, settings) { return none }
  shift = replace(edit @if_following.lag, no_lag)
  CatchUp { target: @if_following.target, shift, is_spent: @is_spent }
}

// Draws both guesses toward the sample. The steadied gaze takes it too, which makes up some lag.
fn Evidence.absorb(edit self, point: Point, tracked: Span, settings: Settings) {
  weight = weight_of(tracked, memory)
  @if_still = @if_still.toward(point, weight)
  @if_following.gaze = @if_following.gaze.toward(point, weight)
  if @if_following.has_moved() {
    @if_following.lag = @if_following.lag.toward(no_lag, weight_of(tracked, settings.smoothing))
  }
}

// Returns false if the target has been laid out afresh. One that's gone stays where it last was.
fn Forecast.note_layout(edit self, layout: [Target], drift: Drift) -> Bool {
  moved = layout.first_where(target => target.id == @target.id) else return true
  if moved.bounds != @target.bounds {
    if is_abrupt(@target.bounds.width(), moved.bounds.width())
        or is_abrupt(@target.bounds.height(), moved.bounds.height()) {
      return false
    }

    shift = @target.bounds.shift_at(drift.correct(@gaze), moved.bounds)
    @gaze = @gaze.plus(shift)
    @lag = @lag.plus(shift)
  }

  @target = moved
  true
}

fn is_abrupt(side: F64, new_side: F64) -> Bool {
  max(side, new_side) > min(side, new_side) * largest_zoom
}

fn Forecast.has_moved(self) -> Bool { @lag != no_lag }

fn Forecast.is_near(self, point: Point, settings: Settings) -> Bool {
  @gaze.distance_to(point) <= settings.look_radius
}

fn Forecast.has_moved_to(self, point: Point, drift: Drift, settings: Settings) -> Bool {
  @has_moved()
    and @is_near(point, settings)
    and @target.bounds.distance_to(drift.correct(point)) < @margin
}

// Whether the gaze has gone from the start to this point just as the target would have taken it.
fn Forecast.is_matched_by(self, point: Point, start: Point) -> Bool {
  @gaze.distance_to(point) < @gaze.distance_to(start) * tolerance
}

// Whether no target near the gaze has moved.
pub spec fn Pursuit.is_idle(self) -> Bool {
  @evidence is none and not (@forecast is some(forecast) and forecast.lag != no_lag)
}

// The same, even if this layout brings back a target that has gone since the latest sample.
pub spec fn Pursuit.is_idle_in(self, layout: [Target]) -> Bool {
  @is_idle() and every target in layout {
    if @forecast is some(forecast) and forecast.target.id == target.id {
      forecast.target.bounds == target.bounds
    }
  }
}
