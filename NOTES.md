# Notes
README.md explains the terms that are used here.

## Rules that must always hold
1. However long I keep looking at something, it's activated only once. So one continuous look
   presses only once, and nothing but a pressed repeater ever repeats. With an exact tracker, that
   goes for a moving target that I follow too, and its neighbors are never activated.
2. Time when the tracker couldn't see me never counts toward a click. A single blink doesn't cost me
   my progress, but any longer without tracked time does. A glance too short to settle never
   outlasts a loss longer than the longest gap.
3. If my look can't separate two neighbors, neither is chosen, and I'm offered magnification.
4. While I rest, nothing but the wake target can fire.
5. A steady look does click.
6. Whatever I pick up is dropped or put back exactly once.
7. The aiming correction stays small, and only my confirmed choices teach it.
8. Nothing that lies under the place where I last acted fires until my gaze has clearly left that
   place. A repeater that's pressed there goes on repeating.
9. Every press is released exactly once, and its repeats come only between the two. Only time in
   which I'm seen looking at that target alone counts toward a repeat.
10. The switch only fires a target that I'm seen looking at steadily.
11. However large the wake target is, I can wake again with my eyes alone. The one exception is that
    after a rest target fires, a wake target with its id or bounds needs a look off it altogether.

Where they clash, as for a neighbor within `look_radius` of a click, rule 1 wins over rule 5.

## Other rules that a user would notice
### Lost tracking
- A position that isn't finite is lost tracking.
- A loss is measured from the last sample that brought tracked time. So lone samples keep neither
  progress nor an unsettled glance, but a trickle of tracked time does, and a ring only drains by
  the time that's tracked.
- The cursor stays on a settled look through a blink, which a lone sample inside the look starts
  again. Once a loss has ended a look or a glance, the cursor is at the latest sample, or is hidden
  if that has no position.
- A glance that a loss has ended doesn't count against a settled look. Later ones do, until the gaze
  has been back in the look for as long, so a run of them elsewhere still ends it.
- No loss or restart is a look away, however long it lasts, or ends a hold, a drag or rest mode.

### Progress and candidates
- Time spent between neighbors counts toward magnifying them, and never toward activating one.
- A target only counts as covered where a single later one covers it. A panel that two buttons hide
  between them can still be a candidate.
- A drag goes on if its item leaves the layout.

### Spent looks and holds
- A target of any role is held while its bounds, with their edges, contain the place where the
  cursor was at the last action. Each repeat counts as the last action, for what's spent too.
- A held target is still a candidate, so a look between it and a neighbor can ask for magnification.
  A look at it counts as a look away from the target that fired.
- A far look ends a hold even within the held target. Time, a release and the app's calls other than
  the switch don't end it.
- The next target, unless it's held, starts to charge as soon as the gaze is off the one that fired.
  If the gaze slips back, the look is spent again.
- The far look that frees the wake target may come before or during the rest.

### Moving targets
- Following the target that fired, or any target from the spot that acted, keeps the look spent.
  That spot and the hold stay where they were on the screen.
- A target whose width or height changes by a factor of more than 1.25 in one layout hasn't moved,
  but has been laid out afresh.
- If a target that hasn't fired is followed under another, the look is at the one that shows.

### Repeaters
- Repeats are numbered from 1 for each press, and a drag goes on through them.
- A sample gives one repeat at most, and only if it brings time. What's left over counts toward the
  next, unless it's a whole interval or more. What was left over from the dwell doesn't count.
- A pressed target always has a ring, even an empty one.
- A release doesn't change what's spent.
- Neither a repeat nor a release clears another target's progress, which drains as usual.
- Through a new layout, a press keeps its count and its time, and the target's new values apply.

### The switch
- A hit goes by the layout, mode and offset as they are at the call. A drop lands by that cursor,
  and a press starts at the latest sample's time.
- One sample back inside the look after a blink is steady enough for a hit.
- The latest sample lies on the top live target that contains it, with the offset. Edges count.
- A hit that does nothing doesn't bring a release that's waiting.

### The offset
- Whatever fires, by dwell or by the switch, becomes the choice that can be confirmed. A repeat or a
  request for magnification is no new choice.
- A choice teaches nothing along a side that's longer than `largest_guide`. Nor does a target that a
  later live one overlaps by more than `separation` both ways, though `confirm` still returns true.
