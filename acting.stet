// What a look does once a full dwell or the switch sets it off.
part of dwell

// Activates a look's one candidate, or asks to magnify several. That spends the look.
fn Pointer.act(edit self, look: Look, now: Duration) -> List<Action> {
  proved require every target in look.candidates { target.is_live(@mode) }

  released = @release()
  @pursuit.spend()
  @charges = Charges()
  if look.candidates is [target] {
    @latch = Latch.after_acting(look, target)
    @drift.note_choice(target, look.gaze, aim.is_partly_covered(target, @targets, @mode, @settings))
    activated = @activate(target, look.cursor, now)
    prove identical(chosen(released + activated), activated)
    prove is_paired(old @press, released + activated, @press)
    return released + activated
  }

  @latch = Latch.after_acting(look, none)
  released + [:magnify(magnifier.request(look.candidates, look.cursor, @settings))]
}

fn Pointer.activate(edit self, target: Target, cursor: Point, now: Duration) -> List<Action> {
  proved require @press is none and target.is_live(@mode) and @latch.fired?.target.id == target.id
  claim is_for(result, target) and is_allowed(old @mode, result, @mode)
  claim starts_press(result, @press) and @charges.entries.size <= old @charges.entries.size
  claim if @press is some(press) { press.is_new(now) and identical(press.target, target) }

  match target.role {
    :button => [:click(target.id)]
    :draggable if @mode is :dragging(_) => @cancel_drag()
    :draggable => {
      @enter(:dragging(target.id))
      [:pick_up(target.id)]
    }
    :drop_zone => {
      :dragging(item) = copy @mode else panic("a drop zone is only live during a drag")
      @enter(:pointing)
      [:drop(Drop { item, zone: target.id, at: target.bounds.nearest_to(cursor) })]
    }
    :rest => @rest()
    :wake => @wake()
    :repeater => {
      @press = Press { target, last_gain: now }
      [:press(target.id)]
    }
  }
}

// Attention that was gathered in one mode means nothing in another.
fn Pointer.enter(edit self, mode: Mode) {
  proved require mode is not :resting or @press is none

  @mode = mode
  @charges = Charges()
}
