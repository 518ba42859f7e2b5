# Reviews

## 2027-01-08, at 26f5f05

**No bug found.**

### What was tried

- **The built page, in Chromium,** by mouse, touch and keys: stacked dialogs and Escape, a held
  Enter, double clicks, a pour held through the deadline or let go outside the window, a second
  finger, a hidden tab, dark mode, wins in two tabs, and storage that refuses every call.
- **About 530 random steps in that page,** through free play, all four shifts and three of their
  overtimes. The figures always came to 4,663, no allowance grew, and the clock, ledger and tray
  stood still on pause, under a dialog and under a last card.
- **20 sizes of window,** from 320 by 568 to 1,440 by 790. Nothing overflowed, and the picture stayed
  put as supplies were picked, and as three of the shifts were lost and went into overtime.
- **239 games from a full tower, on the rules alone,** with one lobby window open. Half had random
  upper windows open too, and half began with 150 random gestures. The slowest was spotless ten
  minutes after being left alone, the longest mishap took 8.6 seconds, and everyone stayed indoors.
- **Eight mistakes planted in a copy,** all of which `stet prove` passed. They forgot an unsaved best
  time, swapped in an earlier tower, poured water for soap, refunded a press, ran the tower twice a
  tick, never paused, cut Lights Out's ten seconds to one, and let fire spread through a floor. The
  program makes none of them, and README.md now says where its proofs stop. The lamp's tests pass
  with the last one too.

Other browsers and real phones weren't tried.

### For the owner to decide

Each of these was seen in the page. None breaks a rule, but each can cost a player something.

1. **Overtime is offered when it can't be finished.** In Lights Out, hold Night on the sky for three
   seconds, wait for the deadline and press Overtime. There's no ink in the tower and no Night left,
   so the goal can never be met. The clock counts up, and the report still asks for three unlit
   rooms. README.md says that nothing more is issued. Should the card say so, or leave the button out?
2. **A late click on the tray can throw a lost shift away.** At 1,200 by 892, Try again appears where
   Night was. A click that's meant for Night and lands just after the deadline restarts the shift
   without asking, and the chance of overtime is gone. Should the card ignore clicks at first?
3. **A double click on "Start the shift" uses a supply.** The second click, 0.15 seconds later, lands
   on the tower. Last Tuesday then begins with 29 lamps, and the others a tenth of a second short.
4. **A 17th lamp removes the first while it's still lit.** In Last Tuesday, drop 17 lamps in seven
   seconds. The first vanishes some three seconds early, though it was paid for. Neither the page nor
   README.md mentions a limit of 16.
