# Reviews

## 2027-01-08, at 26f5f05

**No bug found.**

### What was tried

- **The built page, in Chromium,** by mouse, touch and keys: stacked dialogs and Escape, a held
  Enter, double clicks, a pour held through the deadline or let go outside the window, a second
  finger, a hidden tab, dark mode, wins in two tabs, and storage that refuses every call.
- **About 530 random steps in that page,** through free play, all four shifts and three of their
  overtimes. The figures always came to 4,663, no allowance grew, and the clock, ledger and tray
  stood still on pause, under a dialog and under a last card.
- **20 sizes of window,** from 320 by 568 to 1,440 by 790. Nothing overflowed, and the picture stayed
  put as supplies were picked, and as three of the shifts were lost and went into overtime.
- **239 games from a full tower, on the rules alone,** with one lobby window open. Half had random
  upper windows open too, and half began with 150 random gestures. The slowest was spotless ten
  minutes after being left alone, the longest mishap took 8.6 seconds, and everyone stayed indoors.
- **Eight mistakes planted in a copy,** all of which `stet prove` passed. They forgot an unsaved best
  time, swapped in an earlier tower, poured water for soap, refunded a press, ran the tower twice a
  tick, never paused, cut Lights Out's ten seconds to one, and let fire spread through a floor. The
  program makes none of them, and README.md now says where its proofs stop. The lamp's tests pass
  with the last one too.

Other browsers and real phones weren't tried.

### For the owner to decide

Each of these was seen in the page. None breaks a rule, but each can cost a player something.

1. **Overtime is offered when it can't be finished.** In Lights Out, hold Night on the sky for three
   seconds, wait for the deadline and press Overtime. There's no ink in the tower and no Night left,
   so the goal can never be met. The clock counts up, and the report still asks for three unlit
   rooms. README.md says that nothing more is issued. Should the card say so, or leave the button out?
2. **A late click on the tray can throw a lost shift away.** At 1,200 by 892, Try again appears where
   Night was. A click that's meant for Night and lands just after the deadline restarts the shift
   without asking, and the chance of overtime is gone. Should the card ignore clicks at first?
3. **A double click on "Start the shift" uses a supply.** The second click, 0.15 seconds later, lands
   on the tower. Last Tuesday then begins with 29 lamps, and the others a tenth of a second short.
4. **A 17th lamp removes the first while it's still lit.** In Last Tuesday, drop 17 lamps in seven
   seconds. The first vanishes some three seconds early, though it was paid for. Neither the page nor
   README.md mentions a limit of 16.

## 2027-01-08, at 987712b

**Two bugs.** This review looked where the one above didn't.

### Bugs

1. **The picture stays broken after the browser resets its graphics.**
   - *Input:* Start Bubble Bath at 1,200 by 892, in a Chromium whose canvas is drawn by the GPU
     process, and end that process, as a driver's reset would. I used `Browser.crashGpuProcess` over
     the DevTools protocol, with `--enable-gpu --use-angle=swiftshader --enable-unsafe-swiftshader
     --ignore-gpu-blocklist --enable-gpu-rasterization`. The canvas gets `contextlost` and then
     `contextrestored`, and the page runs on.
   - *Right:* The same picture comes back. SPEC.md says that a room's brightness always shows its
     ink, and that what's thrown out is the night sky.
   - *Seen, in both of two tries:* The walls, stairs, city and night are gone, though the ledger has
     4,294 drops in the sky. The rest is drawn 344 pixels to the left and 142 up, partly under the
     report, and everything that moves leaves a smear. Presses still go to where the tower was, so a
     press on the east skylight opens nothing and spends soap. The clock keeps running. Start over
     and Free play don't mend it, and a full tower then has beams beside its unlit rooms. Resizing
     the window put the tower back in its place.

2. **After a big fire, the crew miss the 15 minutes that README.md promises.**
   - *Input:* In free play, with every window shut, pick Wax. From the lobby up, drag it across each
     floor twice, 54 and 24 units above the boards, at two seconds a pass. Then pick Lamp, and from
     the lobby up drop three on each floor, at x = 100, 260 and 420, 0.6 seconds apart. That's under
     a minute of play. Open one lobby window, and touch nothing more.
   - *Right:* "So long as either lobby window is open, they finish within 15 minutes of being left
     alone."
   - *Seen:* In the built page, two of three games still had ink after 15 minutes of ticks, with 185
     and 122 drops left. On the rules alone, 17 of 20 games took longer than 15 minutes (seeds 0 to
     19, with the west window for even seeds and the east for odd). Seed 9 was the slowest, at 23:14.
     A lamp lasts ten seconds, but seed 8 still had 2,221 drops of embers and soot after ten minutes.
     Every game did finish in the end.

### What else was tried

- **Other hard starts, on the rules alone,** with one lobby window: a tower left shut for 10 or 30
  minutes, two minutes' sweeping with soap, water or wax, and 300 lamps with no wax. All 12 games
  finished within nine minutes. With every window open, two of bug 2's fires took 3:10 and 4:05.
- **Wax poured on piled-up soot,** to crowd the ink and slow a tick. It got little more crowded than
  a full tower.
- **The built page:** shortcuts with nothing focused, with Caps Lock, and under each kind of dialog,
  where they rightly do nothing. Nine sizes of window up to 3,840 by 2,160, in which no slip covered
  a side window. Default fonts of 20 and 24 pixels, forced colors, and presses on the skylights after
  turning an emulated phone or changing the pixel ratio.

Other browsers, real phones and a real graphics card weren't tried.

### For the owner to decide

1. **A pour goes on after the left button is let go, if the right one is down.** In Lights Out, hold
   Night, press the right button too, and let go of the left. A second later Night has gone from
   2.7 s to 1.7 s, and it stops when the right button comes up. Should the left button alone end it?
