// Separates steady looks from jumps, blinks and stray samples, and measures the time in each.
import ./geometry { Point }
import ./tuning { Settings, Span }

// One report from the tracker, timed from any fixed origin. Its position is none if tracking was
// lost. One that isn't finite means the same, since that's how many trackers report a loss.
pub data Sample { at: Duration, position: Point? }

pub type Motion =
  | steady    // The user is looking at one place.
  | wavering  // Samples have left the look, too briefly to tell a jump from noise.
  | jumping   // The gaze is on its way somewhere.
  | blinking  // Tracking is lost, but only for as long as a blink so far.
  | lost

// What became of the time since the previous sample.
pub data Interval {
  tracked: Span,         // All of it if the user was seen throughout, and otherwise zero.
  steady: Span,          // All of it if it was also spent in one steady look, and otherwise zero.
  is_interrupted: Bool,  // Tracking has been lost for longer than a blink, which ends the look.
  is_stale: Bool,        // No time has been tracked for longer than a blink, lone samples or not.
}

// Samples that are close together. Its support is the time that the gaze has spent there.
type Cluster { center: Point, samples: F64 = 1.0, support: Duration = 0s }

pub type Gaze {
  pub readonly previous: Sample? = none,
  pub readonly motion: Motion = :lost,
  pub readonly last_tracked: Duration? = none,  // The latest sample that brought tracked time.
  last_seen: Duration? = none,                  // The look lasts for a blink from here.
  look: Cluster? = none,
  // The latest samples outside the look, which replace it if they settle.
  landing: Cluster? = none,
  time_outside_look: Duration = 0s,
  // Time outside the look that a loss has excused, and that time inside has yet to make up for.
  time_excused: Duration = 0s,
}

pub fn Gaze.new() -> Gaze { Gaze {} }

// The steadied position. It holds still through a blink or a stray sample.
pub fn Gaze.position(self) -> Point? { @look?.center else @landing?.center }

// The steadied position if the point is part of it, and otherwise the point itself.
pub fn Gaze.steadied(self, point: Point, settings: Settings) -> Point {
  position = @position() else return point
  if position.distance_to(point) <= settings.look_radius { position } else { point }
}

// The caller has checked that the sample is no earlier than the previous one.
pub fn Gaze.note_sample(edit self, sample: Sample, settings: Settings) -> Interval {
  claim result.tracked == seen_between(old @previous, sample, settings)
  claim result.steady <= result.tracked
  claim if result.steady > 0s { @motion is :steady }
  claim if @motion is :steady { is_seen(sample) and @position() is not none }
  claim if (old self).is_continued_by(sample, settings) {
    @motion is :steady and result.steady == result.tracked
  }

  claim identical(@previous, some(sample))
  claim @last_seen
    == if is_seen(sample) and not (old self).is_lone_stray(sample, settings) {
      some(sample.at)
    } else if result.is_interrupted {
      none
    } else {
      old @last_seen
    }

  claim result.is_interrupted
    == (result.tracked == 0s and not (old self).is_within_blink(sample, settings))

  claim @last_tracked == if result.tracked > 0s { some(sample.at) } else { old @last_tracked }
  claim result.is_stale
    == (result.tracked == 0s and not (old self).was_tracked_lately(sample, settings))

  // Nothing that hasn't settled outlasts a loss of more than the longest gap.
  claim if (old self).is_cut_off_before(sample, settings) { @has_no_glance_before(sample) }

  tracked = @tracked_until(sample, settings)
  if tracked > 0s { @last_tracked = sample.at }
  is_stale = not is_recent(@last_tracked, sample.at, settings.longest_blink)
  is_interrupted = tracked == 0s and not is_recent(@last_seen, sample.at, settings.longest_blink)
  if is_interrupted { self = Gaze { last_tracked: @last_tracked } }
  if not is_recent(@last_tracked, sample.at, settings.longest_gap) { @forget_glance() }
  @previous = sample

  point = sample.point() else {
    @motion = if is_interrupted { :lost } else { :blinking }
    return Interval { tracked: 0s, steady: 0s, is_interrupted, is_stale }
  }

  was_steady = @motion is :steady
  stayed = @extend_look(point, tracked, settings)

  // A lone sample outside the look has no time with which to end it, so it mustn't prolong it.
  if stayed or tracked > 0s or @look is none { @last_seen = sample.at }
  if not stayed { @leave_look(point, tracked, settings) }
  steady = if was_steady and stayed { tracked } else { 0s }
  Interval { tracked, steady, is_interrupted, is_stale }
}

// Moves what it remembers along with a target that's followed, so that the position doesn't lag.
pub fn Gaze.carry(edit self, shift: Point) {
  if edit @look is some(look) { look.center = look.center.plus(shift) }
  if edit @landing is some(landing) { landing.center = landing.center.plus(shift) }
}

internal fn Sample.point(self) -> Point? {
  point = try @position
  if point.is_finite() { point } else { none }
}

// Nobody knows when tracking was lost or came back between two samples, so both have to be good.
pub fn Gaze.tracked_until(self, sample: Sample, settings: Settings) -> Span {
  previous = @previous else return 0s
  if previous.point() is none or sample.point() is none { return 0s }
  gap = sample.at - previous.at
  if 0s <= gap <= settings.longest_gap { gap } else { 0s }
}

fn is_recent(time: Duration?, now: Duration, limit: Span) -> Bool {
  time is some(then) and now - then <= limit
}

// The strays before a blink don't count against the look either, or with those after it they could
// end it. That's only excused once, so a faltering tracker can't keep a look that the user has
// left.
fn Gaze.forget_glance(edit self) {
  @landing = none
  if @time_excused == 0s { @time_excused = replace(edit @time_outside_look, 0s) }
}

// Returns false if the point isn't part of the current look.
fn Gaze.extend_look(edit self, point: Point, tracked: Span, settings: Settings) -> Bool {
  edit look = @look else return false
  if not look.absorb(point, tracked, settings) { return false }
  @weaken_landing(tracked)
  @time_outside_look = max(@time_outside_look - tracked, 0s)
  @time_excused = max(@time_excused - tracked, 0s)
  @motion = :steady
  true
}

fn Gaze.leave_look(edit self, point: Point, tracked: Span, settings: Settings) {
  if @motion is not :steady { @time_outside_look += tracked }
  if @time_outside_look >= settings.settle { @look = none }

  if not (edit @landing is some(landing) and landing.absorb(point, tracked, settings)) {
    @weaken_landing(tracked)
    if @landing is none { @landing = Cluster { center: point } }
  }

  if @landing is some(landing) and landing.support >= settings.settle {
    @look = @landing.take()
    @time_outside_look = 0s
    @time_excused = 0s
    @motion = :steady
  } else {
    @motion = if @look is none { :jumping } else { :wavering }
  }
}

// A sample elsewhere only counts against the landing. If it ended it, a fast tracker would hardly
// ever settle, since it has a stray sample in almost every tenth of a second.
fn Gaze.weaken_landing(edit self, tracked: Span) {
  edit landing = @landing else return
  landing.support -= tracked
  if landing.support <= 0s { @landing = none }
}

// Adds the point if it's close enough. The center starts as a plain mean, and later favors recent
// samples so that it keeps up with a slowly turning head.
fn Cluster.absorb(edit self, point: Point, tracked: Span, settings: Settings) -> Bool {
  if @center.distance_to(point) > settings.look_radius { return false }
  @samples += 1.0
  @support += tracked
  @center = @center.toward(point, max(1.0 / @samples, weight_of(tracked, settings.smoothing)))
  true
}

// How much a sample counts for in an average over about this much of the past.
pub fn weight_of(tracked: Span, past: Span) -> F64 {
  memory = past + tracked
  if memory > 0s { tracked.float_seconds() / memory.float_seconds() } else { 1.0 }
}

pub spec fn is_seen(sample: Sample) -> Bool {
  sample.position is some(point) and point.x.is_finite() and point.y.is_finite()
}

// The time between two consecutive samples for which the tracker is known to have seen the user.
pub spec fn seen_between(previous: Sample?, sample: Sample, settings: Settings) -> Duration {
  earlier = previous else return 0s
  is_prompt = earlier.at <= sample.at and sample.at - earlier.at <= settings.longest_gap
  if is_seen(earlier) and is_seen(sample) and is_prompt { sample.at - earlier.at } else { 0s }
}

// Whether the user was last seen no more than a blink before this sample.
spec fn Gaze.is_within_blink(self, sample: Sample, settings: Settings) -> Bool {
  @last_seen is some(seen) and sample.at - seen <= settings.longest_blink
}

// Whether some time was tracked no more than a blink before this sample.
pub spec fn Gaze.was_tracked_lately(self, sample: Sample, settings: Settings) -> Bool {
  @last_tracked is some(tracked) and sample.at - tracked <= settings.longest_blink
}

// Whether this sample brings no tracked time, and none has come for more than the longest gap.
pub spec fn Gaze.is_cut_off_before(self, sample: Sample, settings: Settings) -> Bool {
  seen_between(@previous, sample, settings) == 0s
    and not (@last_tracked is some(tracked) and sample.at - tracked <= settings.longest_gap)
}

// Whether no earlier sample, and no earlier time, can count toward a new look.
pub spec fn Gaze.has_no_glance_before(self, sample: Sample) -> Bool {
  landing = @landing else return true
  sample.position is some(point) and identical(landing, Cluster { center: point })
}

// Whether this sample comes during a blink or a short silence, and falls outside the look.
spec fn Gaze.is_lone_stray(self, sample: Sample, settings: Settings) -> Bool {
  seen_between(@previous, sample, settings) == 0s
    and @is_within_blink(sample, settings)
    and @look is some(look)
    and sample.position is some(point)
    and look.center.distance_to(point) > settings.look_radius
}

// Whether this sample comes promptly, and falls within a look that's steady.
pub spec fn Gaze.is_continued_by(self, sample: Sample, settings: Settings) -> Bool {
  @motion is :steady
    and seen_between(@previous, sample, settings) > 0s
    and @look is some(look)
    and sample.position is some(point)
    and look.center.distance_to(point) <= settings.look_radius
}
