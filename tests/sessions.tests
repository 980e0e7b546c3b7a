// Runs generated sessions, and watches them from outside for what would harm a user.
import dwell { Action, Frame, Point, Pointer, Rect, Role, Sample, Settings, Target }
import random

// A grid of few places makes targets touch and overlap, and looks land on them and between them.
type Cell = Int where 0 <= it <= 4
type Placement = (Cell, Cell, Role)
type Tenths = Int where 1 <= it <= 20

type Event =
  | lose(Tenths)
  | fall_silent(Tenths)
  | lay_out(List<Placement>)
  | confirm
  | rest
  | wake
  | cancel_drag
  | release
  | restart
  | hit_switch

// Each look is followed by any number of other events.
type Step = (Cell, Cell, Tenths, List<Event>)

fn layout(placements: [Placement]) -> List<Target> {
  var targets = List<Target>()
  for (column, row, role) in placements {
    if role is :wake and targets.any(target => target.role is :wake) { continue }
    bounds = Rect(F64(column) * 60.0 - 60.0, F64(row) * 60.0 - 60.0, 120.0, 120.0)
    targets.push(Target { id: "{targets.size}", bounds, role })
  }

  targets
}

const first_layout: List<Placement> = [
  (0, 0, :button),
  (2, 0, :button),
  (4, 0, :rest),
  (0, 2, :draggable),
  (2, 2, :draggable),
  (4, 2, :drop_zone),
  (0, 4, :wake),
  (2, 4, :drop_zone),
  (4, 4, :repeater),
]

// Where the user acted, with and without the aiming correction.
data Place { cursor: Point, gaze: Point }

fn Place.is_over(self, bounds: Rect) -> Bool {
  bounds.left <= @cursor.x <= bounds.right and bounds.top <= @cursor.y <= bounds.bottom
}

// Whether a dwell on this target could have returned these actions.
fn could_cause(target: Target, actions: [Action]) -> Bool {
  match actions {
    [:click(id)] | [:pick_up(id)] | [:cancel_drag(id)] | [:press(id)] => target.id == id
    [:drop(drop)] => target.id == drop.zone
    [:wake] => target.role is :wake
    else => target.role is :rest
  }
}

// It works out what it knows from the samples and the actions alone.
type Session {
  pointer: Pointer,
  rng: random.Rng,
  now: Duration = 0s,
  was_seen: Bool = false,
  latest_position: Point? = none,
  steady_gaze: Point? = none,  // It's none unless the latest sample showed a steady look.
  seen_since_action: Duration = 0s,
  is_resting: Bool = false,
  carried: Text? = none,
  pressed: Text? = none,
  repeats: Int = 0,
  latest_click: Text = "",
  acted_at: Place? = none,  // It's none once the gaze has clearly left.
  activations: Int = 0,
}

fn Session.new(seed: Int) -> Session {
  var pointer = Pointer()
  pointer.set_targets(layout(first_layout))
  Session { pointer, rng: random.new(seed) }
}

// No two samples of one look are as much as the look radius apart.
fn Session.look(edit self, column: Cell, row: Cell, tenths: Tenths) {
  for _ in 0..tenths * 5 {
    x = F64(column) * 60.0 + (@rng.float() - 0.5) * 28.0
    y = F64(row) * 60.0 + (@rng.float() - 0.5) * 28.0
    _ = @report(Point(x, y))
  }
}

// Holds perfectly still, and returns the actions.
fn Session.stare(edit self, point: Point, tenths: Tenths = 20) -> List<Action> {
  var actions = List<Action>()
  for _ in 0..tenths * 5 { actions += @report(point) }
  actions
}

// Every sample goes through here, to have its frame checked. Returns the actions.
fn Session.report(edit self, position: Point?) -> List<Action> {
  @now += 20ms
  if @was_seen and position is not none { @seen_since_action += 20ms }
  @was_seen = position is not none
  @latest_position = position

  frame = @pointer.feed(Sample { at: @now, position })
  for ring in frame.rings {
    expect 0.0 < ring.progress < 1.0 or (ring.purpose is :repeat and ring.progress == 0.0)
  }

  by_dwell = frame.actions.filter(action => action is not :repeat(_, _) | :release(_))
  if not by_dwell.is_empty() {
    expect @was_seen and @seen_since_action >= (if @is_resting { 1500ms } else { 600ms })
    expect frame.cursor is not none
  }

  @note_place(frame, by_dwell)
  @carry_out(frame.actions)
  frame.actions
}

// Any hit that acts has to come in a steady look, at a target within reach that isn't held.
fn Session.hit_switch(edit self) {
  actions = @pointer.hit_switch()
  if actions.is_empty() { return }
  gaze = @steady_gaze else panic("the switch acted without a steady look")
  cursor = Point(gaze.x + @pointer.offset().x, gaze.y + @pointer.offset().y)
  chosen = actions.filter(action => action is not :release(_))
  expect chosen is [:magnify(_)]
    or @pointer.targets.any(
      target => could_cause(target, chosen) and target.bounds.distance_to(cursor) <= 30.0
    )

  @act_at(Place { cursor, gaze }, chosen)
  @carry_out(actions)
}

fn Session.note_place(edit self, frame: Frame, by_dwell: [Action]) {
  @steady_gaze = none
  cursor = frame.cursor else return
  gaze = Point(cursor.x - @pointer.offset().x, cursor.y - @pointer.offset().y)
  if frame.motion is :steady and @was_seen { @steady_gaze = gaze }
  if frame.motion is :steady and @acted_at is some(place) and place.gaze.distance_to(gaze) > 80.0 {
    @acted_at = none
  }

  if frame.actions is [:repeat(_, _), ..] { @acted_at = Place { cursor, gaze } }
  if not by_dwell.is_empty() { @act_at(Place { cursor, gaze }, by_dwell) }
}

// Nothing that lies under the last action may fire until the gaze has clearly left that place.
fn Session.act_at(edit self, here: Place, chosen: [Action]) {
  if @acted_at is some(place) and chosen is not [:magnify(_)] {
    expect @pointer.targets.any(
      target => could_cause(target, chosen) and not place.is_over(target.bounds)
    )
  }

  @acted_at = here
  @seen_since_action = 0s
  @activations += 1
}

fn Session.carry_out(edit self, actions: [Action]) {
  for action in actions {
    expect @is_resting == (action is :wake)
    expect (@pressed is not none) == (action is :repeat(_, _) | :release(_))
    match action {
      :click(id) => {
        expect @carried is none
        @latest_click = id
      }
      :pick_up(id) => expect replace(edit @carried, some(id)) is none
      :drop(drop) => expect @carried.take() == drop.item
      :cancel_drag(id) => expect @carried.take() == id
      :magnify(request) => expect request.between.size >= 2
      :rest => {
        expect @carried is none
        @is_resting = true
      }
      :wake => @is_resting = false
      :press(id) => {
        @pressed = id
        @repeats = 0
        @latest_click = id
      }
      :repeat(id, number) => {
        @repeats += 1
        expect @pressed == id and number == @repeats
      }
      :release(id) => expect @pressed.take() == id
    }
  }
}

fn Session.undergo(edit self, event: Event) {
  match event {
    :lose(tenths) => for _ in 0..tenths * 5 { _ = @report(none) }
    :fall_silent(tenths) => {
      @now += tenths * 100ms
      @was_seen = false
    }
    :lay_out(placements) => @pointer.set_targets(layout(placements))
    :confirm => _ = @pointer.confirm(@latest_click)
    :rest => @carry_out(@pointer.rest())
    :wake => @carry_out(@pointer.wake())
    :cancel_drag => @carry_out(@pointer.cancel_drag())
    :release => {
      @carry_out(@pointer.release())
      expect @pressed is none
    }
    :restart => {
      @pointer.restart_tracking()
      @now = 0s
      @was_seen = false
      @steady_gaze = none
    }
    :hit_switch => @hit_switch()
  }

  expect @pointer.offset().x.abs() <= 40.0 and @pointer.offset().y.abs() <= 40.0
}

test "every action is earned, and fits what came before it" (seed: u32, steps: List<Step>) {
  var session = Session(seed)
  for (column, row, tenths, events) in steps {
    session.look(column, row, tenths)
    for event in events { session.undergo(event) }
  }
}

test "a gaze that stays in one place acts at most once, whatever else happens" (
  seed: u32,
  column: Cell,
  row: Cell,
  events: List<Event>,
) {
  var session = Session(seed)
  for event in events {
    session.look(column, row, 20)
    session.undergo(event)
  }

  expect session.activations <= 1
}

test "a gaze that stays in one place acts at most once, however often the switch is hit" (
  seed: u32,
  column: Cell,
  row: Cell,
  events: List<Event>,
) {
  var session = Session(seed)
  for event in events {
    session.look(column, row, 2)
    session.undergo(event)
    session.hit_switch()
  }

  expect session.activations <= 1
}

// What a full dwell would do from here, as a copy of the pointer shows when the gaze stays still.
// A repeat or a release may come meanwhile, so they're left out.
fn Session.full_dwell(self) -> List<Action> {
  gaze = @steady_gaze else return []
  var patient = copy self
  patient.stare(gaze).filter(action => action is not :repeat(_, _) | :release(_))
}

// Whether these actions fire a target other than the one that the latest sample lies on.
fn Session.has_moved_on_from(self, actions: [Action]) -> Bool {
  gaze = @latest_position else return false
  place = Place { cursor: Point(gaze.x + @pointer.offset().x, gaze.y + @pointer.offset().y), gaze }
  live = @pointer.targets.filter(target => target.is_live(@pointer.mode))
  top = live.last_where(target => place.is_over(target.bounds)) else return false
  actions is not [:magnify(_)] and not could_cause(top, actions)
}

// A drop's place and a request's area may differ by rounding.
fn gist(action: Action) -> Text {
  match action {
    :drop(drop) => "drop {drop.item} on {drop.zone}"
    :magnify(request) => "magnify {request.between}"
    else => "{action}"
  }
}

test "a hit does just what a full dwell of the latest look would" (seed: u32, steps: List<Step>) {
  var session = Session(seed)
  for (column, row, tenths, events) in steps {
    // The look is too short for a dwell, and may be too short to settle.
    session.look(column, row, 1 + tenths % 4)
    for event in events.first_items(2) { session.undergo(event) }
    var trial = copy session.pointer
    chosen = trial.hit_switch().filter(action => action is not :release(_))
    var expected = session.full_dwell()
    if session.has_moved_on_from(expected) { expected = [] }
    expect chosen.map(gist) == expected.map(gist)
    session.hit_switch()
  }
}

// A pile of targets that fill the screen, so that one is live in every mode.
fn pages(top: Role) -> List<Target> {
  roles: List<Role> = [:button, :drop_zone, :wake]
  (roles.filter(role => role != top) + [top]).map(role => {
    Target { id: role.name, bounds: Rect(-1000.0, -1000.0, 2000.0, 2000.0), role }
  })
}

// A stare that's this far off on both axes is still within 80 pixels.
type Slip = Int where -56 <= it <= 56

test "after any action, what lies under it waits until the gaze has clearly left, and then fires" (
  opening: List<(Cell, Cell)>,
  top: Role,
  slips: List<(Slip, Slip, Tenths, List<Event>)>,
) {
  var session = Session(0)
  _ = session.stare(Point(0.0, 0.0))
  for (column, row) in opening {
    _ = session.stare(Point(F64(column) * 60.0, F64(row) * 60.0))
  }

  // The opening may have ended with a look elsewhere, which leaves nothing to wait for.
  spot = session.acted_at?.gaze else return
  opened = session.activations
  for (across, down, tenths, events) in slips {
    session.pointer.set_targets(pages(top))
    _ = session.stare(Point(spot.x + F64(across), spot.y + F64(down)), tenths)
    for event in events {
      // Like each look, a hit has to meet the pile, since another layout may have more to offer.
      if event is :hit_switch { session.pointer.set_targets(pages(top)) }
      session.undergo(event)
    }
  }

  expect session.activations == opened
  session.pointer.set_targets(pages(top))
  _ = session.stare(Point(spot.x + 200.0, spot.y))
  expect session.activations == opened + 1
}

test "after a whole dwell off the spot, a hit between held targets magnifies, as a dwell would" {
  var session = Session(0)
  _ = session.stare(Point(0.0, 0.0))
  session.pointer.set_targets(pages(:draggable))
  for (y, tenths) in [(41.0, 3), (40.0, 5), (0.0, 2)] { _ = session.stare(Point(0.0, y), tenths) }
  session.undergo(:lay_out([(0, 0, :draggable), (0, 1, :rest)]))
  expect session.full_dwell() is [:magnify(_)] and session.pointer.hit_switch() is [:magnify(_)]
}

// Looks at two places that are this many cells apart are clearly different looks.
const far = 2

test "after a look far from the last action, a look between neighbors is offered magnification" (
  seed: u32,
  placements: List<Placement>,
  first: (Cell, Cell),
  glance: (Cell, Cell),
  last: (Cell, Cell),
) {
  targets = layout(placements + first_layout).map(target => Target { ..target, role: :button })
  page = Target { id: "page", bounds: Rect(-1000.0, -1000.0, 2000.0, 2000.0) }
  var session = Session(seed), fresh = Session(seed)
  session.pointer.set_targets([page] + targets)
  fresh.pointer.set_targets([page] + targets)

  session.look(first.0, first.1, 10)
  if max((glance.0 - first.0).abs(), (glance.1 - first.1).abs()) < far { return }
  session.look(glance.0, glance.1, 2)

  // A user who has done nothing yet shows whether the last look is unclear.
  point = Point(F64(last.0) * 60.0, F64(last.1) * 60.0)
  if fresh.stare(point) is [:magnify(_)] { expect session.stare(point) is [:magnify(_)] }
}

test "any numbers from a tracker leave the cursor and the offset finite" (
  settings: Settings,
  bounds: List<Rect>,
  reports: List<(Duration, Point?)>,
) {
  // The times are short enough that three samples can click.
  var pointer = Pointer(Settings { ..settings, dwell: 1ms, settle: 0s, longest_gap: 1s }), now = -1h
  usable = bounds.filter(rect => rect.has_area())
  pointer.set_targets(List.filled_by(usable.size, at => Target { id: "{at}", bounds: usable[at] }))
  for (start, position) in reports {
    for _ in 0..3 {
      now = max(now, start) + 1ms
      frame = pointer.feed(Sample { at: now, position })
      if frame.cursor is some(cursor) { expect cursor.is_finite() }
      if frame.actions is [:click(id)] {
        expect pointer.confirm(id) and pointer.offset().is_finite()
      }
    }
  }
}
