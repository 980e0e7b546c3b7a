# Notes

## Rules that must always hold
1. However long I keep looking at something, it's activated only once. So one continuous look
   presses only once, and nothing but a pressed repeater ever repeats.
2. Time when the tracker couldn't see me never counts toward a click.
3. If my look can't separate two neighbors, neither is chosen, and I'm offered magnification.
4. While I rest, nothing but the wake target can fire.
5. A single blink doesn't cost me my progress, and a steady look does click.
6. Whatever I pick up is dropped or put back exactly once.
7. The aiming correction stays small, and only my confirmed choices teach it.
8. Nothing that lies under the place where I last acted fires until my gaze has clearly left that
   place. A repeater that's pressed there goes on repeating.
9. Progress never outlasts more than a blink without tracked time.
10. Every press is released exactly once, and its repeats come only between the two.
11. Only time in which I'm seen looking at that target alone counts toward a repeat.
12. The switch only fires a target that I'm seen looking at steadily.
13. An app that never reports the switch is unaffected by it.
14. A glance too short to settle never outlasts a loss of tracking longer than the longest gap.
15. However large the wake target is, I can wake again with my eyes alone. The one exception is that
    after a rest target fires, a wake target with its id or bounds needs a look off it altogether.
16. With an exact tracker, a moving target that I follow is activated once at most, and its
    neighbors never.

## Other rules that a user would notice
- A ring starts once a look has settled, so a click by dwell takes `settle` plus `dwell`.
- A position that isn't finite is lost tracking, and so is a silence longer than `longest_gap`.
- All progress is cleared at any sample that brings no tracked time and comes more than
  `longest_blink` after the last one that did. So lone samples never keep it, wherever they fall.
- A trickle of tracked time keeps progress alive, since any of it starts the blink again, and a ring
  only drains by the time that's tracked.
- A loss that's longer than `longest_blink` hides the cursor, though a lone sample inside the look
  starts that count again. No loss ends a drag or rest mode.
- A glance that hasn't settled is forgotten at any sample that brings no tracked time and comes more
  than `longest_gap` after the last that did. With no settled look, the cursor is then at that
  sample, or hidden if it's lost.
- A forgotten glance doesn't count against a settled look. Later ones do, until the gaze has been
  back in the look for as long, so a run of them elsewhere still ends it.
- A target that isn't watched loses attention twice as fast as it gained it.
- Time spent between neighbors counts toward magnifying them, and never toward activating one.
- Lost tracking never ends a look that has acted, however long it lasts. So closing the eyes isn't a
  way to click again, and a second page that fills the screen can't fire. Strays around a blink
  are a look away only if they settle by themselves.
- The same place acts again after a look more than 80 pixels away (`look_radius` plus `wander`), a
  whole dwell away, or another action, except as the hold below says.
- A neighbor within `look_radius` of a click needs a glance away first. Rule 1 wins over rule 5.
- After a repeat, or a dwell or the switch that acts even by asking for magnification, a target is
  *held* while its bounds contain the point where the cursor then was. Edges count, and so does
  every role, whether the target was there already, or appears or moves there later.
- A held target can't fire, and a look at it alone is spent. It still rivals its neighbors, so a
  look between them can ask for magnification.
- The hold ends when a steady gaze has been more than `look_radius` plus `wander` (80 pixels) from
  where it was at the action, even within the target. The next repeat, or action by dwell or
  by the switch, replaces it. Time, lost tracking, a release and the caller's other calls don't end
  it.
- A target with the same id or the same bounds as the one that fired needs a look away from it
  altogether. A look at another target counts, even if that one is held.
- The wake target alone is freed sooner, by a steady look more than 80 pixels from the last action,
  even within its bounds, and before or during the rest. That doesn't apply if what last fired was
  then a rest target.
- Once the gaze has been more than 80 pixels from where a target fired, even without leaving it, a
  look between that target and another asks for magnification. Either can then be chosen.
- The next target, unless it's held, starts to charge as soon as the gaze is off the one that fired.
  If the gaze slips back, the look is spent again, and every target loses attention.
- A target that isn't live in the current mode neither rivals nor covers one that is.
- A target only counts as covered where a single later one covers it. A panel that two buttons hide
  between them can still be a rival, and be named in a request for magnification.
- The dwell to drop has to be spent within `look_radius` of where it started, so searching a large
  zone doesn't drop.
- A drag goes on if its item leaves the layout.
- A target keeps its progress through a new layout if its id and role stay the same.
- The caller confirms choices, since only it knows whether a click was kept or undone.
- Only the latest choice can be confirmed, and only once. Along a side that's longer than
  `largest_guide`, it teaches nothing. Nor does a target that a later live one overlaps by more than
  `separation` both ways, though `confirm` still returns true.

### Moving targets
- Following a target is one look, and the cursor goes along with it. It fires when it would if it
  stood still, without waiting for it to stop, and a press goes on repeating. In a drag it can fire
  later, since any dwell there starts again when the cursor moves more than `look_radius`.
- Following the target that fired, or any target from the spot that acted, keeps the look spent. The
  place where it last followed is then a second spot, which is left just as the first is.
- The first spot and the hold stay where they were on the screen.
- A target whose width or height changes by a factor of more than 1.25 in one layout hasn't moved,
  but has been laid out afresh.
- If a target that hasn't fired is followed under another, the look is at the one that shows.

### Repeaters
- A repeater is live while pointing and in a drag, which goes on. Its press is the look's one
  activation, and the choice that can be confirmed. A repeat is no new choice.
- A press gathers the tracked time of a steady look whose only candidate it is. Anything else pauses
  it and loses nothing. What was left over from the dwell doesn't count.
- The first repeat takes `repeat_delay` of that time, and each later one `repeat_interval` or the
  target's own interval. They're numbered from 1 for each press.
- A sample gives one repeat at most, and only if it brings time. What's left over counts toward the
  next, unless it's a whole interval or more, when it's dropped.
- A pressed target always has a ring, even an empty one, and a look at it is spent.
- Each repeat is the last action for what's spent and held. Neither a repeat nor a release clears
  another target's progress, which drains as usual.
- Through a new layout, a press keeps its count and its time, and the target's new values apply.
- The release comes at the first of these:
  - A look away from the target, of more than 80 pixels or for a whole dwell. A whole dwell just
    beside it counts, even while it's still held.
  - A sample that brings it no time, more than `longest_blink` after the press and after the last
    that did. So a look between it and a neighbor that outlasts a blink releases it, since stopping
    early is the safer mistake.
  - The repeat that reaches the target's limit, which it follows in the same sample.
  - Any other action, by dwell, by the switch or by the caller, which it comes before. A call that
    does nothing, such as `cancel_drag` with no drag, releases nothing.
  - The caller's `release`.
  - A restart of tracking, or a layout that lacks the target, changes its role, or lowers its limit
    to the count or below. No repeat follows, even if the next layout undoes that. The release comes
    with the next sample, unless one of the caller's calls brings it sooner.
- A release isn't a look away, and doesn't change what's spent or held.

### The switch
- A hit does at once what a full dwell of that look would, for every role and whatever its progress.
  It's the look's one activation and the choice that can be confirmed, and it clears all progress.
- It goes by the steadied gaze at the latest sample, however old that is, with the layout, mode and
  offset as they are at the call. Those also decide whether the look is spent.
- A drop lands by that cursor. A press starts at that sample's time, and repeats and is released as
  usual.
- Between neighbors, it chooses neither, and asks for magnification at once (rule 3).
- It does nothing unless the latest sample shows a steady look, a live target is within reach, and
  the look isn't spent. One sample back inside the look after a blink is steady enough.
- So it doesn't fire in a look that has acted, or on a held target (rules 1 and 8).
- A hit that would fire a target does nothing if the latest sample itself, with the offset, lies on
  a different live target. Edges count, and where targets overlap, it lies on the top one.
- If the gaze has been on a moving target that has moved again since the latest sample, a hit fires
  no other target.
- A hit that does nothing returns no actions and changes nothing. It isn't saved for later, and
  doesn't bring a release that's waiting.
