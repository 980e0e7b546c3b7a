# Reviews

## 2027-01-07, at efd114c
Inputs use the default settings, and a sample every 10 ms with no jitter, unless they say otherwise.
Bounds are left, top, width and height.

### What I tried
I called the package from a program that isn't committed.
- Blinks, losses, lone samples and strays, before and after a look settles, with dwells and hits.
- Small neighbors, covered targets, drags with repeaters, rest with a full-screen wake target,
  settings of zero and of forever, and times that are negative or huge.
- 20,000 random sessions of 3,000 calls, with random settings, layouts and magnifiers. Their 488,000
  actions had no panic, no unpaired press or drag, and nothing but a wake in rest mode.
- Layouts of up to a million targets, and crowded ones.
- README.md's example, its rates for the switch, and two rows of its table. All came out as it says.
- Slips planted in a copy, to see what the claims let through. README.md is corrected to match.

### Bug: a faltering tracker freezes the cursor on an old glance, and the switch then fires it
Erase is a button at (0, 0, 100, 100).
1. Look at (50, 50) for 100 ms, which is just too short to settle.
2. For 60 s, give one sample every 150 ms, all at (500, 500).
3. Give one sample at (50, 50), 10 ms after the last, and hit the switch.

**The right answer.** In step 2 the cursor follows the user or is hidden. NOTES.md says that such
silences are lost tracking, and that only a lone sample inside the look keeps the cursor through a
loss. In step 3 the hit does nothing, since a new look takes 100 ms to become steady (README.md),
and the switch only fires a target that's seen being looked at steadily (rule 12). That's what
happens if step 1 lasts 110 ms.

**What it did.** The cursor was still at (50, 50) after the whole minute. The one sample of step 3
was `:steady`, and the hit returned `[:click("erase")]`. It's the same if step 2 is at 100 Hz with
every other sample lost.

The old glance can also end a stare, with no switch. Play is at (0, 0, 100, 100). Look at (50, 50)
for 1 s, at (450, 50) for 100 ms, and at (50, 50) for 60 s with a sample every 150 ms. Then give one
stray sample at (450, 50), and look at (50, 50) for 1 s. Play should click once (rule 1), as it does
if that minute is at 100 Hz. It clicked at 710 ms and again at 61.82 s.

### For the owner to decide
I saw each of these. They look deliberate, or the rules allow them, but they could hurt a user. The
worst come first.
1. **A blink with strays on both sides is a look away.** After a click at (50, 50), give 60 ms at
   (50, 150), 200 ms lost, and 60 ms at (50, 150), as a tracker may while the eyelid moves. The
   stare then clicks again, and did after each of three such blinks. Neither run of strays is long
   enough to settle alone. README.md says that closing the eyes is never a look away.
2. **A wake target that fills the screen can lock the user in rest mode.** The app calls `rest()`,
   and the user wakes it and looks at no target, as when watching a film. The app calls `rest()`
   again. Now no look, hit of the switch or restart wakes it. README.md warns of full-screen
   targets, but its advice on rest only says to keep a wake target in the layout.
3. **After a small move, the switch fires the target that was just left.** Delete is at
   (0, 0, 24, 24) and Save at (40, 0, 24, 24). Look at Delete's center for 400 ms and at Save's for
   90 ms, and hit: it clicks Delete. From 100 to 200 ms it magnifies. After a longer move, a hit
   that's too early does nothing. Likewise a gaze that glides at 190 pixels a second is steady, and
   a hit fired the key that it had left by 20 pixels.
4. **A stare at the line between two targets often clicks one.** With the tracker of
   tests/wander.tests and two targets of 100 pixels, the first action was a click in 1,618 of 5,000
   tries. Rule 3 holds for the steadied gaze, but README.md's table doesn't give this rate.
5. **A nearly full ring can outlast a minute of looking elsewhere.** Fill Erase's ring to 97%. If
   two of every three samples are then at (500, 500) and the third is on Erase, it's still 97% after
   60 s, and 20 ms more on Erase clicks it. If 1 ms is tracked every 400 ms, all at (500, 500), it's
   80% after 60 s, and a glance of 240 ms clicks it. The owner has settled that second case.
6. **A thin target that's partly covered teaches a wrong offset.** A track at (0, 0, 10, 140) lies
   under a thumb at (0, 0, 10, 100). With a perfect tracker, two confirmed clicks at (5, 125) make
   the offset (0, -24), and that look then only magnifies. NOTES.md lets this through, since the
   overlap isn't more than `separation` both ways.
7. **In a drag, a look at a button drops the item in the zone beneath it.** With Help on top of a
   Trash zone, 800 ms at Help's center drops on Trash, since what isn't live covers nothing.
8. **In a drag, a repeater's dwell starts again when the gaze moves along it.** Look at a strip of
   1000 by 60 pixels, moving 50 pixels every 500 ms. It presses at 820 ms while pointing, and hadn't
   after 2 s in a drag. NOTES.md only gives that rule for the dwell to drop.
9. **Thousands of targets under the gaze are too slow to keep up with a tracker.** In a scatter plot
   of 10,000 dots, a sample took 8 ms with 900 candidates, 91 ms with 3,100 and 770 ms with all.
10. **The gaps that README.md and NOTES.md name are as they say.** A hit fires the last look however
    long the tracker has been silent. A second hit in one look does nothing, nor does one at the
    next key of 30 pixels. A panel that two buttons hide can turn a click into a magnification.

## 2027-01-07, a second review, at a88f59d
The code is the same as in the review above, so that bug is still open. Inputs are given as there.

### What I tried
I added the package to a program that isn't committed, by README.md's `stet add`, and looked where
the first review didn't.
- Targets that scroll, jump, or come and go under the gaze, with dwells, hits and repeaters.
- 1,000 random sessions, each run again in other units, mirrored, with its axes swapped, with a far
  origin of time, and with the same layout and two refused calls after every sample. All gave the
  same actions at the same samples.
- 5,000 double magnifications in views of random shapes. Each clicked the target that was aimed at,
  and mapped back into it. I also tried a view with a close button, rest mode and a long `reach`.
- Trackers with a known error. The offset converged on each, or stopped at `largest_offset`.
- Trackers from 10 to 2,000 Hz, and samples that share a time. Each stare clicked once.

### Bug: following a row as it scrolls clicks its neighbor, and then clicks the row again
A, B and C are buttons at (0, 0, 300, 30), (0, 30, 300, 30) and (0, 60, 300, 30), as in a list.
Every sample is exactly at B's center, where the latest layout has it.
1. Look at (150, 45) for 1 s.
2. For 2 s, the list scrolls at 150 pixels a second, and the user follows B. Before each sample,
   call `set_targets` with all three 1.5 pixels lower, and move the sample down by as much.
3. The list stops. Look on at B's center, now (150, 345), for 2 s.

**The right answer.** B is clicked at 710 ms, and nothing more happens. The user never stops looking
at B, so it's activated only once (rule 1), and no sample is ever nearer to A than 15 pixels. That's
what happens if the list stands still, or if B moves with no neighbors. Targets are allowed to move,
and dwell.tests has "following a moving target clicks it once".

**What it did.** It clicked B at 710 ms, **A at 2.05 s, and B again at 3.96 s.**
- A hit of the switch at 1.8 s clicks A too (rule 12).
- If B is a repeater with a limit of 1, it's released at 1.54 s, A is clicked, and B is pressed
  again at 3.96 s. A repeater of 30 by 30 pixels on a live page gets the page clicked the same way.
- B was also clicked twice with rows of 48 pixels at 100 pixels a second, and of 60 at 150, with a
  request for magnification between. Rows of 80 and 100 were right from 50 to 500 pixels a second.
- With 8 pixels of jitter, the steps above clicked A in 54 of 1,000 tries, and B twice in 160. With
  rows of 40 pixels, B was clicked twice in 280. A list that stood still never went wrong.

### For the owner to decide
I saw each of these. The rules allow them, but they could hurt a user. The worst come first.
1. **`rest()` while a magnified view is open can leave no way to wake.** The screen has a wake
   target, but `request.layout` leaves it out unless it's in the area. After the app's `rest()`, as
   from an idle timer, neither 10 s at that target's place nor a hit wakes it. The app has to close
   the view on the actions of its own calls too, but README.md and the demo only show a frame's.
2. **Moving or half-shown targets teach a wrong offset to a perfect tracker.** Ten confirmed clicks
   at the center of a 100-pixel target that moves right at 100 pixels a second made it (18, 0). The
   center of a still 30-pixel key beside another then only magnified. Six confirmed clicks at
   (150, 20), on a row at (0, -100, 300, 140) that's mostly off the screen, made it (0, -40).
3. **A target that comes and goes can end a stare.** Click Send, (0, 0, 300, 60), at (50, 30), and
   then stare at (150, 30). Show a tip at (120, 0, 60, 60) on top for 600 ms. Once it's gone, Send
   clicks again, though the gaze never left it. NOTES.md counts a look at another target.
4. **A sweep away and back isn't a look away.** After a click, take the pointer around a circle that
   is 1,000 pixels across in 3 s, as a head can without settling. Back on the button, neither 3 s
   nor a hit fires it. README.md only says to glance more than 80 pixels away.
5. **A button that fired is still spent across the screen.** Click Next at (50, 50), and let the
   next page put Next at (600, 400, 100, 100). Look on at the empty (50, 50) for 2 s, and then at
   the new Next. Neither 5 s nor a hit fires it, though the gaze was 650 pixels off it for 2 s.
6. **Progress toward magnifying one pair is kept for another.** A, B and C touch in a row, and B is
   600 pixels wide with a dwell of 5 s. Look between A and B for 700 ms, and at B's center for 4 s.
   B then has two rings, at 98% to magnify and 78% to activate. A look of 120 ms between B and C
   then asks to magnify those two.
7. **A long `reach` makes the magnifier shrink things.** With a `reach` of 300, a view of 600 pixels
   shows two 18-pixel buttons at 15 pixels. With the largest `reach`, its layout is empty.
   README.md doesn't say how large a view has to be.
