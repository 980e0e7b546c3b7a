// Notices when the gaze follows a target that moves.
//
// A sample that moves just as the target did shows that at once. But noise is usually far larger
// than one step. So the steps add up, and each sample is compared with where a gaze that followed
// them would be, and with where a still one would.
import ./aim
import ./drift { Drift }
import ./gaze { Gaze, Sample, weight_of }
import ./geometry { Point }
import ./latch { Latch }
import ./targets { Mode, Target }
import ./tuning { Settings, Span }

// A sample has moved just as the target did if it's off by less than this part of the step.
const tolerance = 0.1

// Roughly how long the steps add up for. It has to outlast the slow wander of a stare.
const memory = 1s

// A target that grows or shrinks by more than this factor at once hasn't moved. It's been laid out
// afresh, as in a magnified view, where a look at it has to be a new one.
const largest_zoom = 1.25

const no_lag = Point(0.0, 0.0)

// Two guesses at the uncorrected gaze, from the samples that have been on a target.
type Course {
  target: Target,  // As the latest layout has it.
  margin: F64,     // A sample that's this far outside it isn't on it.
  if_still: Point,
  if_following: Point,
  lag: Point = no_lag,  // How much of its movement the steadied gaze would have yet to make.
  is_followed: Bool = false,
  is_spent: Bool = false,  // The look has acted, or set off from the spot that did.
}

// A sample has followed this target, and left the steadied gaze behind by this much.
pub data Stride { target: Target, lag: Point, is_spent: Bool }

pub type Pursuit {
  last_seen: Point? = none,
  step: Course? = none,    // From that sample alone, on the target that was nearest to it.
  course: Course? = none,  // From all the samples since a target set off.
}

pub fn Pursuit.new() -> Pursuit { Pursuit {} }

pub fn Pursuit.note_layout(
  edit self,
  before: [Target],
  after: [Target],
  mode: Mode,
  drift: Drift,
  settings: Settings,
) {
  // A cursor that lags the samples could come within reach of anything this near to them.
  range = settings.reach + settings.look_radius
  if @step is none
      and @last_seen is some(point)
      and aim.nearest_target(before, mode, drift.correct(point), range) is some(target) {
    margin = target.bounds.distance_to(drift.correct(point)) + settings.separation
    @step = Course { target, margin, if_still: point, if_following: point }
  }

  if edit @step is some(step) and not step.note_layout(after, drift) { @step = none }
  if edit @course is some(course) and not course.note_layout(after, drift) { @course = none }
}

// Takes a sample before the gaze does. Returns none unless it has followed a target's movement.
pub fn Pursuit.note_sample(
  edit self,
  sample: Sample,
  gaze: Gaze,
  latch: Latch,
  drift: Drift,
  settings: Settings,
) -> Stride? {
  point = try sample.point()
  previous = try replace(edit @last_seen, some(point))
  if @course is some(course) and course.is_left(point, settings) { @course = none }
  if @step.take() is some(step) and step.has_moved() and step.leads_to(point, settings) {
    @join(step, point)
  }

  edit course = try @course
  if not course.is_followed {
    // A fast target can take the gaze off the spot before it's clear that it's followed.
    course.is_spent = latch.has_spot_at(gaze.steadied(previous, settings), settings)
      or (course.is_spent and course.leads_to(point, settings))
  }

  course.judge(point, settings)

  // An exact tracker shows at once that the gaze has stopped, before the guesses can.
  has_followed =
    course.is_followed and point != previous and course.has_moved_to(point, drift, settings)
  stride = if has_followed { some(course.take_stride()) } else { none }
  course.absorb(point, gaze.tracked_until(sample, settings), settings)
  stride
}

// A look that acts stays spent for as long as it follows its target.
pub fn Pursuit.spend(edit self) {
  if edit @course is some(course) { course.is_spent = true }
}

// Whether the gaze has been on a moving target with another id, which has moved again since the
// latest sample. That sample can't say where the user is looking now.
pub fn Pursuit.is_behind_another(self, id: Str) -> Bool {
  @step is some(step)
    and step.has_moved()
    and @course?.target.id == step.target.id
    and step.target.id != id
}

// Noise takes a look from one row of a list to the next, and their steps still add up.
fn Pursuit.join(edit self, take step: Course, point: Point) {
  @course = match @course {
    none => step
    some(course) if step.is_matched_by(point) => Course {
      ..step,
      is_followed: course.is_followed,
      is_spent: course.is_spent,
    }
    some(course) => Course { ..course, target: step.target, margin: step.margin }
  }
}

// Returns false if the target has been laid out afresh. One that's gone stays where it last was.
fn Course.note_layout(edit self, layout: [Target], drift: Drift) -> Bool {
  moved = layout.first_where(target => target.id == @target.id) else return true
  if moved.bounds != @target.bounds {
    if is_abrupt(@target.bounds.width(), moved.bounds.width())
        or is_abrupt(@target.bounds.height(), moved.bounds.height()) {
      return false
    }

    shift = @target.bounds.shift_at(drift.correct(@if_following), moved.bounds)
    @if_following = @if_following.plus(shift)
    @lag = @lag.plus(shift)
  }

  @target = moved
  true
}

fn is_abrupt(side: F64, new_side: F64) -> Bool {
  max(side, new_side) > min(side, new_side) * largest_zoom
}

fn Course.has_moved(self) -> Bool { @lag != no_lag }

fn Course.leads_to(self, point: Point, settings: Settings) -> Bool {
  @if_following.distance_to(point) <= settings.look_radius
}

fn Course.has_moved_to(self, point: Point, drift: Drift, settings: Settings) -> Bool {
  @has_moved()
    and @leads_to(point, settings)
    and @target.bounds.distance_to(drift.correct(point)) < @margin
}

fn Course.is_matched_by(self, point: Point) -> Bool {
  @if_following.distance_to(point) < @if_following.distance_to(@if_still) * tolerance
}

// A still gaze keeps its course, since the farther the target goes, the plainer it is that it's
// still.
fn Course.is_left(self, point: Point, settings: Settings) -> Bool {
  not @leads_to(point, settings)
    and (@is_followed or @if_still.distance_to(point) > settings.look_radius + settings.wander)
}

// To start following, a sample has to favor that by more than the tracker's jitter. It takes more
// still if the lag is large, since a mistake would then throw a still gaze off its spot.
fn Course.judge(edit self, point: Point, settings: Settings) {
  jitter = settings.look_radius / 3.0
  is_plain = @is_followed or @is_matched_by(point)
  doubt = if is_plain { 0.0 } else { jitter + no_lag.distance_to(@lag) / 2.0 }
  @is_followed = @if_following.distance_to(point) + doubt <= @if_still.distance_to(point)
}

fn Course.take_stride(edit self) -> Stride {
  Stride { target: @target, lag: replace(edit @lag, no_lag), is_spent: @is_spent }
}

// The steadied gaze takes the sample too, which makes up some of any lag.
fn Course.absorb(edit self, point: Point, tracked: Span, settings: Settings) {
  @if_still = @if_still.toward(point, weight_of(tracked, memory))
  @if_following = @if_following.toward(point, weight_of(tracked, memory))
  if @lag != no_lag {
    @lag = @lag.toward(no_lag, weight_of(tracked, settings.smoothing))
  }
}

// Whether no target near the gaze has moved.
pub spec fn Pursuit.is_idle(self) -> Bool {
  @course is none and not (@step is some(step) and step.lag != no_lag)
}

// The same, even if this layout brings back a target that has gone since the latest sample.
pub spec fn Pursuit.is_idle_in(self, layout: [Target]) -> Bool {
  @is_idle() and every target in layout {
    if @step is some(step) and step.target.id == target.id { step.target.bounds == target.bounds }
  }
}
