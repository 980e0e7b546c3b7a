// Learns how far the tracker's aim is off, from choices that turned out to be right.
import ./geometry { Point }
import ./targets { Target }
import ./tuning { Settings }

// A target that was chosen, and where the tracker placed that look, before any correction.
type Choice { target: Target, gaze: Point, is_partly_covered: Bool }

pub type Drift { pub readonly offset: Point = Point(0.0, 0.0), unconfirmed: Choice? = none }

pub fn Drift.new() -> Drift { Drift {} }

pub fn Drift.correct(self, gaze: Point) -> Point { gaze.plus(@offset) }

pub fn Drift.note_choice(edit self, take target: Target, gaze: Point, is_partly_covered: Bool) {
  @unconfirmed = Choice { target, gaze, is_partly_covered }
}

// Learns from the latest choice, if it was of this target and hasn't been confirmed already.
pub fn Drift.confirm(edit self, id: Str, settings: Settings) -> Bool {
  choice = @unconfirmed else return false
  if choice.target.id != id { return false }

  // The user aims at what shows, so a partly covered target's center says nothing about the aim.
  if not choice.is_partly_covered {
    bounds = choice.target.bounds
    center = bounds.center()
    @offset = Point(
      learned(@offset.x, center.x - choice.gaze.x, bounds.width(), settings),
      learned(@offset.y, center.y - choice.gaze.y, bounds.height(), settings),
    )
  }

  @unconfirmed = none
  true
}

// Each axis learns by itself, so a wide row of a menu still says how far off the height is.
fn learned(offset: F64, miss: F64, target_size: F64, settings: Settings) -> F64 {
  if target_size > settings.largest_guide { return offset }
  moved = offset + (miss - offset) * settings.learning_rate
  moved.clamp(-settings.largest_offset, settings.largest_offset)
}

pub spec fn Drift.is_within(self, limit: F64) -> Bool {
  not (@offset.x.abs() > limit or @offset.y.abs() > limit)
}

// Whether this is the choice that waits to be confirmed.
pub spec fn Drift.awaits(self, target: Target, gaze: Point) -> Bool {
  @unconfirmed is some(choice) and identical(choice.target, target) and identical(choice.gaze, gaze)
}

// Only the waiting choice is accepted, which uses it up. A refusal changes nothing.
pub spec fn Drift.answers_confirmation(self, before: Drift, id: Str, is_accepted: Bool) -> Bool {
  if before.unconfirmed is some(choice) and choice.target.id == id {
    is_accepted and @unconfirmed is none
  } else {
    not is_accepted and identical(self, before)
  }
}
