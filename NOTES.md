# Notes

## Open questions about the spec
- **Should a whole dwell spent just beside a repeater release it, while it's still held?** It does.
  That's as long as a button needs before it can fire again, though a held one also needs a glance
  of over 80 pixels. The alternative is to stay pressed until then, so that a look back goes on
  repeating. It only matters where `dwell` is shorter than `longest_blink`, so not by default.
- **Should a look between a pressed target and its neighbor release it after just a blink's time?**
  It does, as asked. But a stare wanders, so a repeater of 60 pixels that others touch is released
  within 30 s in most simulated stares (README.md has the rates). The alternative is to wait longer
  while the user is seen and the target is still a candidate.

## Rules that must always hold
1. However long I keep looking at something, it's activated only once. So one continuous look
   presses only once, and nothing but a pressed repeater ever repeats.
2. Time when the tracker couldn't see me never counts toward a click.
3. If my look can't separate two neighbors, neither is chosen, and I'm offered magnification.
4. While I rest, nothing but the wake target can fire.
5. A single blink doesn't cost me my progress, and a steady look does click.
6. Whatever I pick up is dropped or put back exactly once.
7. The aiming correction stays small, and only my confirmed choices teach it.
8. Nothing that lies under the place where I last acted fires until my gaze has clearly left that
   place. A repeater that's pressed there goes on repeating.
9. Progress never outlasts more than a blink without tracked time.
10. Every press is released exactly once, and its repeats come only between the two.
11. Only time in which I'm seen looking at that target alone counts toward a repeat.

## Other rules that a user would notice
- A ring starts once a look has settled, so a click takes `settle` plus `dwell`.
- A position that isn't finite is lost tracking, and so is a silence longer than `longest_gap`.
- All progress is cleared at any sample that brings no tracked time and comes more than
  `longest_blink` after the last one that did. So lone samples never keep it, wherever they fall.
- A trickle of tracked time keeps progress alive, since any of it starts the blink again, and a ring
  only drains by the time that's tracked.
- A loss that's longer than `longest_blink` hides the cursor, though a lone sample inside the look
  starts that count again. No loss ends a drag or rest mode.
- A target that isn't watched loses attention twice as fast as it gained it.
- Time spent between neighbors counts toward magnifying them, and never toward activating one.
- Lost tracking never ends a look that has acted, however long it lasts. So closing the eyes isn't a
  way to click again, and a second target that fills the screen can't fire.
- The same place acts again after a look more than 80 pixels away (`look_radius` plus `wander`), a
  whole dwell away, or another action, except as the hold below says.
- A neighbor within `look_radius` of a click needs a glance away first. Rule 1 wins over rule 5.
- After a repeat, or a dwell that acts even by asking for magnification, a target is *held* while
  its bounds contain the point where the cursor then was. Edges count, and so does every role,
  whether the target was there already, or appears or moves there later.
- A held target can't fire, and a look at it alone is spent. It still rivals its neighbors, so a
  look between them can ask for magnification.
- The hold ends when a steady gaze has been more than `look_radius` plus `wander` (80 pixels) from
  where it was at the action, even within the target. The next repeat or action by dwell
  replaces it. Time, lost tracking, a release and the caller's own calls don't end it.
- A target with the same id or the same bounds as the one that fired needs a look away from it
  altogether. A look at another target counts, even if that one is held.
- Once the gaze has been more than 80 pixels from where a target fired, even without leaving it, a
  look between that target and another asks for magnification. Either can then be chosen.
- The next target, unless it's held, starts to charge as soon as the gaze is off the one that fired.
  If the gaze slips back, the look is spent again, and every target loses attention.
- A target that isn't live in the current mode neither rivals nor covers one that is.
- A target only counts as covered where a single later one covers it. A panel that two buttons hide
  between them can still be a rival, and be named in a request for magnification.
- The dwell to drop has to be spent within `look_radius` of where it started, so searching a large
  zone doesn't drop.
- A drag goes on if its item leaves the layout.
- A target keeps its progress through a new layout if its id and role stay the same.
- The caller confirms choices, since only it knows whether a click was kept or undone.
- Only the latest choice can be confirmed, and only once. Along a side that's longer than
  `largest_guide`, it teaches nothing. Nor does a target that a later live one overlaps by more than
  `separation` both ways, though `confirm` still returns true.

### Repeaters
- A repeater is live while pointing and in a drag, which goes on. Its press is the look's one
  activation, and the choice that can be confirmed. A repeat is no new choice.
- A press gathers the tracked time of a steady look whose only candidate it is. Anything else pauses
  it and loses nothing. What was left over from the dwell doesn't count.
- The first repeat takes `repeat_delay` of that time, and each later one `repeat_interval` or the
  target's own interval. They're numbered from 1 for each press.
- A sample gives one repeat at most, and only if it brings time. What's left over counts toward the
  next, unless it's a whole interval or more, when it's dropped.
- A pressed target always has a ring, even an empty one, and a look at it is spent.
- Each repeat is the last action for what's spent and held. Neither a repeat nor a release clears
  another target's progress, which drains as usual.
- Through a new layout, a press keeps its count and its time, and the target's new values apply.
- The release comes at the first of these:
  - A look away from the target, of more than 80 pixels or for a whole dwell.
  - A sample that brings it no time, more than `longest_blink` after the press and after the last
    that did.
  - The repeat that reaches the target's limit, which it follows in the same sample.
  - Any other action, by dwell or by the caller, which it comes before. A call that does nothing,
    such as `cancel_drag` with no drag, releases nothing.
  - The caller's `release`.
  - A restart of tracking, or a layout that lacks the target, changes its role, or lowers its limit
    to the count or below. No repeat follows, even if the next layout undoes that. The release comes
    with the next sample, unless one of the caller's calls brings it sooner.
- A release isn't a look away, and doesn't change what's spent or held.
