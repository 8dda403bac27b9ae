# Dreams Within Dreams

A word game in a web page. The sleeper has to spell a word to wake up, but the bedside rack is short
of letters. Fall asleep in a gap, and the unfinished word becomes the rack for a smaller riddle, in a
smaller bedroom. Solve that, and carry one letter back. That word may have gaps too.

    stet run --watch    # serves it at http://127.0.0.1:8080
    stet test --scripts # needs Chromium, as well as Node 22.15 or later
    stet release        # writes the site to site/dist

It's written in Stet, whose pages are experimental. It has only been tried in Chromium, and not on a
real phone.

## Playing

| To | Do this | Or press |
|-|-|-|
| Lay a letter, or take one out | Tap or drag its tile | The letter, or Backspace |
| Call off a drag | | Esc |
| Choose a gap | Tap it | ← or → |
| Dream the gap | "Dream this gap" | Enter |
| Carry a letter back | Tap it in the finished word | The letter |
| Give up on a dream | "Leave dream" | Esc |
| Take back a move | "Undo" | Ctrl+Z or ⌘Z |

There are 28 numbered nights, and a night for every date. Each can earn three stars: for waking, for
taking no more dreams than par, and for asking for no whispers. The browser keeps your place in each
night, and your best stars. The calendar marks each night that has moves and is unfinished, and its
total out of 84 counts only the 28.

**Dated nights** begin on 1 January 2027, and a date's night is the same for everyone. There are 182,
with answers that the 28 don't use. **They repeat every 182 days,** so 2 July 2027 has the night of
1 January, but each date keeps its own moves and stars. Par is 3 on Mondays, then 4, 5, 6, 6, 9, and 10
on Sundays. No riddle comes twice in a night that's played by its riddles, to par.

**Tonight** opens the night of the device's local date, and is marked until you've woken from it. It
follows midnight, but the night on screen stays. Earlier dates can be played, and a later one only if
it has been opened before. Before 2027 there's no Tonight. After a dated night or night 28, the
morning's main button opens tonight's if you haven't woken from it, and otherwise the calendar.

**The streak.** A date is on time once you've woken from its night before noon on the following day.
The streak is the whole unbroken run that holds the latest on-time date that has come, by the device's
date, and that run may go on into later dates. It's 0 if no on-time date has come, or once the date after
the run can no longer be on time. No date ever stops being on time, and the longest run counts them all.

**A link,** such as `/?date=2027-03-01`, ends a dated night's "Copy result". It opens that night with
the visitor's own progress, or else the page opens as usual and says why. Either way the date is taken
out of the address, so a reload opens the night last played.

**A tap** is a press on a tile that stays within ten pixels, however long it lasts. It makes one move at
most, and taps on different tiles all count, however quick, even with two thumbs. A second tap that
begins within half a second, where the first one's tile was, is a double tap and does nothing. Nor does
a double tap on a dialog or a morning's button reach a tile that takes its place. To drag with a finger,
rest it on the tile for a moment first.

**A typed letter that the rack lacks** keeps its gap chosen, in every room. Enter, "Dream this gap",
Whisper and a tapped tile all use that gap, and the arrows move from it. A letter that's typed next
goes to the following gap, so a whole answer can be typed straight through. Backspace takes the refused
letter back and moves no tile. So does tabbing to another gap, since Enter would dream that one. As on
any page, Enter presses a button that has been reached with Tab.

**Leaving a dream** asks first if the dream holds a letter that was carried from a deeper one, in its
word or on its rack, and says how many would be lost. "Stay" has the focus, and changes nothing. A
fresh press of Esc means Stay, one that's still held down does nothing, and other keys don't reach the
game. If another tab makes a move in the night, the question closes without leaving. A dream with no
carried letter is left at once. A dream that's left forgets its whispers, which still cost their star.

**Undo** takes back the last move in this night, and each press goes one further, back to the night's
start. It works after a reload or a visit to another night, but not in the morning, while a dialog is
open, or past "Play again". There's no redo, so a key that's held down undoes only one move.

- A drag is one move, and so is Clear. Whatever changed nothing isn't one, such as a refused letter,
  Backspace on a gap, or a tile that's dropped where it was. Those don't mark a night as begun either.
  Swapping two tiles is a move even if they have the same letter.
- Undoing a carry or "Leave dream" goes back into that dream. An undone dream isn't in the journal, and
  doesn't count against par. Undoing costs no star, but a whisper that's undone still costs its own.
  Otherwise every letter could be had for free.
- If the undone move filled or dreamed a gap, that gap is chosen again. Otherwise the first gap is.

**If the browser refuses a save,** a notice says so, and play goes on. Once there's room, that tab's next
move saves what was refused too, and keeps what other tabs have saved meanwhile. If both played the same
night, the refused moves win, and the night keeps the stars and the on-time date from either. A move
that has room saves every star and on-time date that its tab has earned since it was opened.

**Screens.** The riddle, word, rack, advice and buttons are in sight on every upright screen of at least
360×640, and at 740×360, by touch or mouse. So are the morning's buttons. For a finger, the five buttons
are at least 44 pixels tall. Smaller screens may scroll, and so may a rack of more than eight tiles,
counting the places of those that have been laid.

## Limits

- **The device's clock and time zone are trusted.** Setting them forward opens later nights, and
  setting them back lets an old date be woken from on time, even by playing it again. That date may
  then be the latest on-time one that has come, which is the only way in which playing again can
  shorten a streak.
- A night is played "by its riddles" if all that the rack allows is laid before each dream. Someone who
  dreams with tiles held back gets other dreams, and may meet a riddle twice.
- A drag that was saved before there was Undo may take up to three presses to undo.
- A saved game that can't be read starts afresh, with no stars, no streak and no message. One bad entry
  is enough. The old text is kept under `diary.unread`, but nothing restores it.
- A version of the page from before the dated nights, after a rollback or in a tab that's been open
  since, keeps their moves and stars when it saves, but drops which dates were on time.
- One from before Undo keeps every move and star too, but drops which moves were one drag, and which
  whispers were undone. Those drags then take several presses, and those whispers no longer count.
- A year of nights saves about 200 KB, of the 5 MB that a browser allows.
- "The same letters" means laid in the same order. Another order gives the same riddle and strange
  letters, but each rack begins with the word as it was laid.
- Tabs on the same night follow each other, but can lose a move. One that has missed another's moves
  catches up at its next move or Undo, and drops that one. Its "Play again" replaces the other's moves.
  If two save within a few milliseconds, the later one wins. A tab whose last save was refused doesn't
  follow the others until its next move, and loses what was refused if it's closed or reloaded first.
- The built-in words aren't a full dictionary, so a dream may refuse a real word.

## Choices that the brief left open

- The sleeper's word has six letters, and each dream's has one fewer. So the depth limit is three.
- Every word has a riddle, and a dream's answer always has the letter that the gap needs.
- A dream also accepts any of about 5,900 built-in words that fits its slots, which is how to beat
  par. The bedroom accepts only its riddle's answer.
- Any letter of the finished word may be carried back. A wrong one stays as a spare tile.
- Par is the number of dreams that it takes to answer every riddle, if you lay all the letters that
  you can before each dream. An abandoned dream isn't counted, and nor are those inside it, but a
  whisper counts wherever it was heard.
- No answer has a Q, since no three-letter dream could supply one.

## The rules that it keeps

These are proved for every night and every position. The compiler also checks, in `app.stet`, that the
page makes and undoes its moves only through these rules. A room is the bedroom or a dream, and the
journal is the list of finished dreams.

| Rule | Where |
|-|-|
| A finished dream returns exactly one letter. The chosen one fills the gap directly above, no other tile in that room changes, and nor does any room above it. An unfinished dream returns nothing. | `moves.play` |
| Abandoning a dream restores the night as it was when the dream opened, whatever was done in it or deeper. Only its whispers still count against the stars. | `promises.stet` |
| Leaving a dream asks first if it holds a carried letter, and only then. It counts that dream's carried tiles. No move is made while it asks. Staying changes nothing, and agreeing leaves the very dream that was asked about. | `Sitting`, `Room.carried_count` |
| The same gap of the same word, with the same letters laid in the same order, gives the same dream that night. | `promises.stet` |
| Every night has a solution within the depth limit. From any position at all, a solver that makes a player's moves wakes the sleeper without starting again, and always ends. | `solver.wake` |
| Every legal move is accepted. Any tile on the rack can be laid in any slot or taken out again, and no other slot changes. An illegal move changes nothing, and nor does any move after waking. | `moves.play` |
| There are never more than three dreams open, and each one's word is a letter shorter than the last. | `Night` |
| A room's word is its laid letters, from left to right. A dream is finished just when that fills the slots, and is the answer or is found in the dictionary. The sleeper wakes only to the night's own answer. | `Room.word`, `Room.is_spelled`, `Night.is_awake` |
| A dream opens with an empty word. Its rack is the unfinished word's letters and three strange ones, and the gap's letter is both on that rack and in its answer. | `moves.play` |
| No two tiles in a room have the same id. Moving them about never makes, loses or alters one, or forgets the dream that it came from. | `Room`, `moves.play` |
| A room's journal has each dream that was finished in it, in order, followed by those inside that dream. | `Room.memories`, `moves.play` |
| A night earns no star until the sleeper wakes. Then it earns one, another if the journal is no longer than par, and another if there was no whisper, not even an undone one. | `score.earned` |
| Undo brings back the night, journal and all, as it was before the last move that changed it. A whisper that's undone still counts. That the button and the keys keep to this is only tested. | `Playthrough.undo`, `promises.stet` |
| Undo can go all the way back to the night's start. Short of that, the rules refuse it only in the morning, or while the question about leaving is open. | `Playthrough.can_undo`, `Sitting.undo` |
| An Undo changes no other night, and saving it loses no star and no on-time date. The night then reopens as Undo left it. | `promises.stet` |
| Saving keeps each night's best stars and every on-time date, whichever tab earned them. It replaces the moves only of nights that this tab has changed since its last accepted save. | `Notebook.note`, `Notebook.copy_into`, `Diary.record` |
| A move whose save was refused is saved with the next move. So are the stars and the date that it earned, even if they were saved before and then overwritten. That the page tries again, reads what other tabs have saved, and knows which saves were accepted, is only tested. | `promises.stet` |
| Every date from 1 January 2027 has a night, and no earlier one does. It depends on the date alone, and shares its progress with no other night. | `plans.dated` |
| A date is playable just when it has a night, and has come or has been opened. Saving opens no night that its tab hasn't, and closes none. | `Diary.playable`, `Notebook.note`, `Notebook.copy_into` |
| A date becomes on time just when a move wakes its sleeper before noon on the following day. Reopening a night never makes it so. Whatever the time, saving loses no star and no on-time date. | `Diary.record_move`, `Notebook.note`, `Notebook.copy_into`, `streak.can_be_on_time` |
| The streak is the whole run that holds the latest on-time date that has come. It's 0 if there's none, or once the date after that run can't be on time. A date that hasn't come never shortens it. The longest run is a run, and none is longer. Playing an on-time date again, or any date too late, changes neither. | `streak.stet`, `promises.stet` |
| A saved night reopens just as it was left, in the same version of the page. | `Playthrough`, `promises.stet` |
| Moving the cursor to the next or the previous gap finds one, if the word has any. | `cursor.stet` |

**Where the proofs stop:**

- The solver knows the answers, so its proof doesn't say that a riddle is fair. It relies on the
  riddles having every letter but Q at every length, which the build checks.
- They take the dictionary's verdict on a word, and each night's par, as given.
- They're about calls that return. `moves.play` and `solver.wake` are also proved to end and not to
  panic, short of running out of memory or stack.
- None covers which move a click or a key makes, what time the page reads from the device, or what it
  draws. Nor does any cover when the page saves, whether it saves a move or just a visit, or whether
  the browser keeps it.
- The page reaches the rule for Undo through `Sitting`, whose own claims say less. So it's only tested
  that a press in the page takes back exactly one move, that a drag is one move, and that an undone
  whisper still costs its star.

**Only tested:**

- That the moves in the browser's storage are those of the night on the screen, unless the browser
  has refused a save, and that the cursor rests on a gap. These are the two `tested claim`s in
  `game.stet`, which every page test checks after every event. The released page doesn't check them.
- That a move which has room saves all that its tab has played. Two tabs play three nights at random,
  while storage fills and empties, and what's stored is compared with what each player saw.
- Looking a word up. The search is compared with a plain set on every listed word, and on every
  three letters.
- Each night's par, what its bedside rack lacks, and how many gaps a dream has.
- That the 182 answers differ, and that each dated night takes its weekday's par and has no riddle
  twice. That's tried on every route: any order of gaps, either place for a letter that comes twice,
  and any missing letter carried back.
- Reading the local date and noon, following midnight, and that the calendar and links open only
  playable dates. The page tests cover several time zones, and clocks from before 2027. They can't
  change the clock or the zone of a page that's open.
- That saved nights reopen as they were left after the program changes. A fingerprint of each night,
  numbered or dated, covers its bedroom and every dream that's met in answering its riddles, in any
  order and with any part of an answer laid. It leaves out dreams that were opened with a wrong letter
  in the word. Six games that earlier versions saved are also reopened in the page.
- That Enter dreams the gap that the advice offers. A plain model of the cursor is played beside the
  page, at every depth.
- The question's controls: that only "Leave" agrees, where the focus is, what held and other keys do,
  and that another tab's move closes it.
- Undo's controls: which gap is then chosen, that it stops at "Play again", and that its keys do nothing
  in the calendar or the help. It's also played beside a plain stack of earlier nights, both in the
  rules and in the page.
- Taps. `test/taps.mjs` plays the built site with the gestures of Chromium's emulated phone, in any order
  and at any pace, since the page tests' fingers never make a long press or a double click.
- That a whisper shows the right letter.
- That the same letters in another order give the same riddle and strange letters.
- The rest of the page, which is its clicks, keys, dragging, saving and drawing. The page tests play
  the first and last nights through, and read back the board, the quilts, the journal and the
  calendar. They also wander through five nights beside the rules, comparing the screen and the saved
  moves at each step, and try two tabs, missed saves and full storage. They call off drags, tap slowly,
  and look for overlaps at eight screen sizes.
- What's in sight. That's tried by finger and by mouse, at 740×360 and on some seventy upright screens,
  with the fonts of the machine that runs the tests.

**Neither:** how the animations look, and how the music box sounds. The riddles and the dictionary were
written by hand, and weren't checked against another dictionary.

## The code

It's all in site/src, but for the script in test/.

| Part | Files |
|-|-|
| The rules, which have no vars or views | `room`, `dreams`, `night`, `moves`, `playthrough`, `sitting`, `promises`, `solver`, `score`, `diary`, `notebook`, `streak` |
| Lemmas about tiles' ids | proofs/ |
| The words | `letters`, `riddles`, `plans`, `dictionary`, and their text in words/ |
| The state and the input | `game`, `device`, `links`, `cursor`, `keys`, `hand`, `music_box`, `tunes` |
| The panel | `app`, `masthead`, `puzzle`, `trail`, `board`, `layout`, `coach`, `leaving`, `morning`, `calendar`, `runs`, `dates`, `help` |
| The picture | scene/, starting from `nest` |

A night is saved as its moves, and replayed through the rules, which pass over any that they refuse.
Undo cuts that list short, and replays what's left. A tab notes what it plays in its own `Notebook`, and
each save copies that into the newest diary.

**Before you edit the lists in words/:** a saved night has to reopen as it was left, so the dreams of
the 28 nights and of the dated ones are fixed. Adding, removing or moving one line of riddles.txt can
deal different dreams, and turn a player's finished night into an unfinished one. So can an edit to
numbered_nights.txt or dated_nights.txt, or to how rooms are made in `dreams`, `plans` and `dream_behind`.
`fingerprints.tests` then fails, as it does for a reworded clue, or `plans.tests` if a dated night is added.
Undo the edit, and don't replace the fingerprints. Words may be added to dictionary.txt, but don't
remove one: a saved dream may have been finished with it, and the tests don't check for that.

Of Stet's parts, the page uses the look, icons, dialogs, toasts, extra/sortable's `dragging`, and
widgets/shortcuts to recognize Ctrl+Z. It leaves `Sortable` itself, which closes up a list where a word
has to keep its gaps, and the shortcuts' `Listener`, since the keys are mostly letters being typed and
not commands. The question about leaving is an `AlertDialog` and not `dialog.confirm`, since it needs
its own handler to ignore held keys.
The calendar leaves extra/data_table, since a month is a grid of buttons with no rows to sort or
filter, and widgets/tabs, so that both kinds of night are one press away.
