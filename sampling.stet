// The steps that `feed` takes a sample through, in their order.
part of dwell

// Following a moving target is one look, so the look goes along with it, and stays spent if it was.
fn Pointer.pursue(edit self, sample: Sample) {
  // It only moves the look and its trail. So it ends no hold, and frees no target that has fired.
  claim identical(self, Pointer { ..old self, gaze: @gaze, pursuit: @pursuit, latch: @latch })
  claim identical(@latch, Latch { ..old @latch, trail: @latch.trail })

  // Among still targets, it does nothing.
  claim if (old @pursuit).is_idle() {
    @pursuit.is_idle() and identical(@gaze, old @gaze) and identical(@latch, old @latch)
  }

  point = sample.point() else return
  catch_up = @pursuit.note_sample(sample, @gaze, @latch, @drift, @settings) else return
  @gaze.carry(catch_up.shift)
  @latch.carry(@gaze.steadied(point, @settings), catch_up.target, catch_up.is_spent)
}

// Charges what a steady look is on, and acts once a charge is full or a repeat is due.
fn Pointer.watch(
  edit self,
  position: Point,
  interval: gaze.Interval,
  now: Duration,
) -> List<Action> {
  proved require @gaze.motion is :steady and identical(@gaze.position(), some(position))
  claim @drains_the_unwatched(old self, interval.tracked)

  // feed's rules go by the time that was tracked. These say that only the steady part of it counts.
  claim @counts_no_more_than(old self, interval.steady, result)
  claim @charges_all_of(old self, position, interval.steady, result)
  claim @presses_for(old self, position, interval.steady, now, result)
  claim @respects_latch(old self, position, interval.steady, result)

  look = @look_at(position)
  was_spent = @latch.is_spent
  @leave_behind(look, interval)
  if interval.steady > 0s and @press is some(press) and press.is_watched(look.candidates) {
    return @keep_pressing(look, interval.steady, now)
  }

  // The time since the previous sample only counts if the look was free at both ends of it.
  if was_spent or @latch.is_spent { return [] }
  if @charge(look, interval.steady) { @act(look, now) } else { [] }
}

inline fn Pointer.look_at(self, position: Point) -> Look {
  cursor = @drift.correct(position)
  Look { gaze: position, cursor, candidates: aim.candidates(@targets, @mode, cursor, @settings) }
}

// Lets go of what the look isn't on. The latch forgets it, its press ends and its attention drains.
fn Pointer.leave_behind(edit self, look: Look, interval: gaze.Interval) {
  has_looked_away = @latch.note_look(look, interval.steady, @settings)
  if has_looked_away and edit @press is some(press) { press.is_over = true }
  @charges.drain(if @latch.is_spent { [] } else { look.candidates[..] }, interval.tracked)
}

// Gives the press this much more time, and returns its repeat if that makes one due.
fn Pointer.keep_pressing(edit self, look: Look, time: Span, now: Duration) -> List<Action> {
  proved require @press?.is_over == false

  edit press = @press else panic("a target is pressed")
  if not press.gather(time, now, @settings) { return [] }
  @latch = Latch.after_acting(look, press.target)
  [:repeat(press.target.id, press.repeats)]
}

// Gives each candidate this much more attention. Returns true if that fills any of their charges.
fn Pointer.charge(edit self, look: Look, time: Span) -> Bool {
  if @mode is :dragging(_) { @restart_dwell_if_moved(look.cursor) }
  if time == 0s { return false }

  purpose: Purpose = if look.candidates.size == 1 { :activate } else { :magnify }
  @charges.add(look.candidates, purpose, time)
  look.candidates.any(
    target => @charges.has_reached(target.id, purpose, needed(target, purpose, @settings))
  )
}

// A drop chooses a place as well as a zone, so in a drag any dwell has to be spent in one spot.
fn Pointer.restart_dwell_if_moved(edit self, cursor: Point) {
  is_under_way = @charges.entries.size > 0
  if is_under_way
      and @drop_spot is some(spot)
      and spot.distance_to(cursor) <= @settings.look_radius {
    return
  }

  @drop_spot = cursor
  @charges = Charges()
}

fn needed(target: Target, purpose: Purpose, settings: Settings) -> Dwell {
  if purpose is :magnify { settings.dwell } else { target.dwell_time(settings) }
}

inline fn Pointer.rings(self) -> List<Ring> {
  var rings = @charges.entries.map(charge => @ring(charge))
  if @press is some(press) {
    rings.push(ring_on(press.target, :repeat, press.gathered, press.needed(@settings)))
  }

  rings
}

fn Pointer.ring(self, charge: Charge) -> Ring {
  target = @targets.first_where(target => target.id == charge.id)
    else panic("only a target in the layout has a charge")

  ring_on(target, charge.purpose, charge.attention, needed(target, charge.purpose, @settings))
}

fn ring_on(target: Target, purpose: Purpose, gathered: Span, full: Dwell) -> Ring {
  // A new layout can shorten what a target needs to less than it has gathered. Its ring is then
  // full.
  progress = min(gathered, full).float_seconds() / full.float_seconds()
  Ring { target: target.id, purpose, center: target.bounds.center(), progress }
}
