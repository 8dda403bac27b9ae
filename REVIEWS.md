# Reviews

## 9 January 2027, after Undo

**No bug found.** I read the rules and the input code, and played the built page in Chromium:

- All 28 numbered and 182 dated nights, by their riddles, at 360×640 and at 740×360. Each gave three
  stars, with its riddle, advice and buttons in sight. Every route of the 28 takes its par.
- About 6,000 random keys, clicks, drags, dialogs and reloads, beside a plain stack of earlier screens.
  Every Undo, carry and "Leave dream" gave the screen that it should.
- Undo by held keys, quick taps, Caps Lock and other keyboard layouts, during a drag, from a second tab,
  and after 2,000 moves. Double clicks on "Play again" and on a night in the calendar.
- Full and blocked storage, which both warn. Odd links, noon on the day that the clocks go forward, a
  change of zone in an open page, and going back to two earlier versions.

### For the owner to decide

None of these breaks a stated rule, but each could hurt a player. I saw each one.

1. **One waking under a wrong, later date holds the streak at 1 until that date comes.** Wake from
   9 January 2027, then from Tonight with the clock at 10 January 2028, and put the clock right. After
   waking from 10, 11 and 12 January 2027 on time, it shows "Streak 1 · Longest run 4". That follows the
   rule, since the run ends at the latest on-time date, but the player can't mend it.
2. **A slip onto Whisper can't be undone.** On night 1, press Whisper and Undo, and wake in par. The
   morning has "1 whisper" and two stars. This is README.md's open question. At 740×360, Whisper also
   appears right under "Play again", so a second tap about half a second later whispers. A faster one doesn't.
3. **An earlier version of the page erases the streak for good.** Wake from tonight's, make one move in
   the version from before dated nights, and come back. No date is on time. The version from before Undo
   forgets undone whispers in the same way. README.md states both. They matter if you roll back.
4. **One bad entry in a saved game loses every star and the streak, with no message,** as README.md says.
   I saw it only by editing the save, to give a night four stars. It was accepted before there were
   streaks to lose.
5. **Undo can move from under the thumb.** At 360×640, go down, type NOD, carry O and D, and press Clear,
   which makes a rack of nine tiles. One tap on Undo shortens the rack, and a second in the same place
   misses the button.
6. **An upright tablet has to scroll to its buttons.** At 768×1024, on night 1, the row with Undo is cut
   off, and the row below it is out of sight.

## 9 January 2027, a second look

**Three bugs.** I played the released page in Chromium, and looked where the review above didn't:

- A phone's gestures: long presses, quick taps, two thumbs, and drags with and without a rest first.
- Storage that fills and then has room again, a frozen tab, Back and Forward, and two tabs that take
  turns on different nights.
- Playing by Tab and Enter, a held Enter on the buttons, tiles and gaps, and where the keys go after a
  dialog or a notice. Double taps on a dialog's buttons, the last carry and "Next night".
- A made-up save of five years (1.2 MB), 25 spare tiles, 17 screen sizes and forced colors.
- All 799 riddles, for a repeat, a clue that gives its answer away, or a dream's answer that the
  dictionary lacks.

### Bugs, worst first

1. **After one refused save, a tab can stop saving for good, though there's room again.** It's rare,
   since storage has to have been full.
   - Input: on night 1, type PI. Fill the site's `localStorage` with other keys, and type L. Dismiss
     the notice that it couldn't be saved, and remove those keys. Open `/?date=2027-01-04` in a second
     tab, and close that. In the first, type LOW, Enter, WORLD, Enter, WOOD, Enter and NOD, and carry O,
     D and W. Reload, and open the calendar.
   - Right: night 1 has three stars, as it does if the second tab is never opened. README.md says that
     the browser keeps your place and your best stars, and it had room for every move after the L.
   - Seen: the morning shows three stars and no warning. After the reload, night 1 is "0 stars, begun",
     with only P and I saved. If the notice isn't dismissed, it stays up, and the same is lost.
2. **A finger that rests on a tile for 0.7 seconds or more doesn't tap it.**
   - Input: with a phone's gestures (see below), go down on night 1 and type NOD. Press its O for a
     second without moving, and let go.
   - Right: O is carried, and the word is WOOD. README.md says, "A press on a tile is a tap unless it
     moves more than ten pixels." Someone who presses slowly has no other way to carry by touch.
   - Seen: the tile lifts and drops back, and the word is still NOD. Laying a tile and taking one out
     fail in the same way. A press of 0.65 seconds lays its tile.
3. **A quick tap on a laid tile is lost if the tap before it was on another tile nearby.**
   - Input: with a phone's gestures, type PILLO on night 1. Tap O, L, L and I, from right to left, with
     0.15 or 0.2 seconds between lifting the finger and the next tap.
   - Right: `P.....`, since a tap takes a tile out, and each tile was tapped once. That's what a pause
     of 0.25 seconds gives, and quick taps on the rack all count.
   - Seen: `PI.L..`. Every second tap did nothing. A carry is lost too: in the dream of NOD, with NO
     laid, tap D and then O as quickly.

I saw 2 and 3 at 360×640 in Chromium's emulation of a phone, and not on a real one, whose times may
differ. To get it, send `Emulation.setEmitTouchEventsForMouse` with `configuration: "mobile"` by the
DevTools protocol, and then mouse events. Plain `Input.dispatchTouchEvent` didn't show 2, even after
two seconds.

### For the owner to decide

1. **A finger has to rest on a tile before it can drag it, and nothing says so.** A drag from the rack
   that sets off within 0.15 seconds does nothing, and one after 0.3 works. That's how Stet's `dragging`
   leaves room for scrolling, but README.md says only "Tap or drag its tile".
2. **The smallest phones on their side show no tile without scrolling.** At 568×320, in the dream of
   WORLD, the gaps, the rack and the buttons all end below the screen. No rule names that size.
