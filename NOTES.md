# Notes

## Open questions about the spec
- **When does a continuous look end?** Only when the user is seen to look steadily somewhere else.
  Losing tracking, for however long, doesn't end it, so a flaky tracker can't cause a double click.
  The cost is that closing the eyes isn't a way to click the same target again.
- **Who confirms a choice?** The caller does, since only it knows whether a click was kept or
  undone. Learning from every click would reinforce the wrong ones.

## Rules that must always hold
1. However long I keep looking at something, it's activated only once.
2. Time when the tracker couldn't see me never counts toward a click.
3. If my look can't separate two neighbors, neither is chosen, and I'm offered magnification.
4. While I rest, nothing but the wake target can fire.
5. A blink doesn't cost me my progress, and a steady look does click.
6. Whatever I pick up is dropped or put back exactly once.
7. The aiming correction stays small, and only my confirmed choices teach it.
