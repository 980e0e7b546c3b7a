# Notes

## Open questions about the spec
- **Should a trickle of tracked time keep progress alive?** It does, since any tracked time starts
  the blink again, and a ring only drains by the time that's tracked. With two samples 10 ms apart
  every 420 ms, all elsewhere, a ring of 92% is still at 25% after 8 s. The alternative is to drain
  by the clock while the user is seen elsewhere.

## Rules that must always hold
1. However long I keep looking at something, it's activated only once.
2. Time when the tracker couldn't see me never counts toward a click.
3. If my look can't separate two neighbors, neither is chosen, and I'm offered magnification.
4. While I rest, nothing but the wake target can fire.
5. A single blink doesn't cost me my progress, and a steady look does click.
6. Whatever I pick up is dropped or put back exactly once.
7. The aiming correction stays small, and only my confirmed choices teach it.
8. Nothing that lies under the place where I last acted fires until my gaze has clearly left that
   place.
9. Progress never outlasts more than a blink without tracked time.

## Other rules that a user would notice
- A ring starts once a look has settled, so a click takes `settle` plus `dwell`.
- A position that isn't finite is lost tracking, and so is a silence longer than `longest_gap`.
- All progress is cleared at any sample that brings no tracked time and comes more than
  `longest_blink` after the last one that did. So lone samples never keep it, wherever they fall.
- A loss that's longer than `longest_blink` hides the cursor, though a lone sample inside the look
  starts that count again. No loss ends a drag or rest mode.
- A target that isn't watched loses attention twice as fast as it gained it.
- Time spent between neighbors counts toward magnifying them, and never toward activating one.
- Lost tracking never ends a look that has acted, however long it lasts. So closing the eyes isn't a
  way to click again, and a second target that fills the screen can't fire.
- The same place acts again after a look more than 80 pixels away (`look_radius` plus `wander`), a
  whole dwell away, or another action, except as the hold below says.
- A neighbor within `look_radius` of a click needs a glance away first. Rule 1 wins over rule 5.
- After a dwell acts, even by asking for magnification, a target is *held* while its bounds contain
  the point where the cursor then was. Edges count, and so does every role, whether the target was
  there already, or appears or moves there later.
- A held target can't fire, and a look at it alone is spent. It still rivals its neighbors, so a
  look between them can ask for magnification.
- The hold ends when a steady gaze has been more than `look_radius` plus `wander` (80 pixels) from
  where it was at the action, even within the target. The next action by dwell replaces it. Time,
  lost tracking and the caller's own calls don't end it.
- A target with the same id or the same bounds as the one that fired needs a look away from it
  altogether. A look at another target counts, even if that one is held.
- Once the gaze has been more than 80 pixels from where a target fired, even without leaving it, a
  look between that target and another asks for magnification. Either can then be chosen.
- The next target, unless it's held, starts to charge as soon as the gaze is off the one that fired.
  If the gaze slips back, the look is spent again, and every target loses attention.
- A target that isn't live in the current mode neither rivals nor covers one that is.
- A target only counts as covered where a single later one covers it. A panel that two buttons hide
  between them can still be a rival, and be named in a request for magnification.
- The dwell to drop has to be spent within `look_radius` of where it started, so searching a large
  zone doesn't drop.
- A drag goes on if its item leaves the layout.
- A target keeps its progress through a new layout if its id and role stay the same.
- The caller confirms choices, since only it knows whether a click was kept or undone.
- Only the latest choice can be confirmed, and only once. Along a side that's longer than
  `largest_guide`, it teaches nothing. Nor does a target that a later live one overlaps by more than
  `separation` both ways, though `confirm` still returns true.
