# Reviews

## 9 January 2027, after Undo

**No bug found.** I read the rules and the input code, and played the built page in Chromium:

- All 28 numbered and 182 dated nights, by their riddles, at 360×640 and at 740×360. Each gave three
  stars, with its riddle, advice and buttons in sight. Every route of the 28 takes its par.
- About 6,000 random keys, clicks, drags, dialogs and reloads, beside a plain stack of earlier screens.
  Every Undo, carry and "Leave dream" gave the screen that it should.
- Undo by held keys, quick taps, Caps Lock and other keyboard layouts, during a drag, from a second tab,
  and after 2,000 moves. Double clicks on "Play again" and on a night in the calendar.
- Full and blocked storage, which both warn. Odd links, noon on the day that the clocks go forward, a
  change of zone in an open page, and going back to two earlier versions.

### For the owner to decide

None of these breaks a stated rule, but each could hurt a player. I saw each one.

1. **One waking under a wrong, later date holds the streak at 1 until that date comes.** Wake from
   9 January 2027, then from Tonight with the clock at 10 January 2028, and put the clock right. After
   waking from 10, 11 and 12 January 2027 on time, it shows "Streak 1 · Longest run 4". That follows the
   rule, since the run ends at the latest on-time date, but the player can't mend it.
2. **A slip onto Whisper can't be undone.** On night 1, press Whisper and Undo, and wake in par. The
   morning has "1 whisper" and two stars. This is README.md's open question. At 740×360, Whisper also
   appears right under "Play again", so a second tap about half a second later whispers. A faster one doesn't.
3. **An earlier version of the page erases the streak for good.** Wake from tonight's, make one move in
   the version from before dated nights, and come back. No date is on time. The version from before Undo
   forgets undone whispers in the same way. README.md states both. They matter if you roll back.
4. **One bad entry in a saved game loses every star and the streak, with no message,** as README.md says.
   I saw it only by editing the save, to give a night four stars. It was accepted before there were
   streaks to lose.
5. **Undo can move from under the thumb.** At 360×640, go down, type NOD, carry O and D, and press Clear,
   which makes a rack of nine tiles. One tap on Undo shortens the rack, and a second in the same place
   misses the button.
6. **An upright tablet has to scroll to its buttons.** At 768×1024, on night 1, the row with Undo is cut
   off, and the row below it is out of sight.
