# Dreams Within Dreams

This is a word game in a web page, for anyone who likes a riddle a day. A sleeper has to spell a word
to wake up, but the bedside rack is short of letters. You fall asleep in a gap, and the unfinished
word becomes the rack for a smaller riddle, in a smaller bedroom. When you've solved that, you carry
one of its letters back. That word may have gaps too, so one dream leads into another.

## Running it

    stet run --watch    # serves it at http://127.0.0.1:8080
    stet prove          # proves its rules
    stet test --scripts # needs Chromium, as well as Node 22.15 or later
    stet release        # writes the site to site/dist

It's written in Stet, whose pages are experimental. It has only been tried in Chromium, and not on a
real phone.

## Playing night 1

A new player starts on night 1, whose riddle is "Full of feathers, and under your head". Press the
keys in each row, and the page shows that word and rack. A dot stands for a gap.

| Press | Word | Rack | What happens |
|-|-|-|-|
| | `......` | `OPILL` | The sleeper needs six letters, and has five. |
| `pillow` | `PILLO.` | | There's no W, so its place stays a gap. |
| Enter | `.....` | `PILLORTW` | You dream the gap, and are asked "The whole wide one goes round once a day". |
| `world` | `WORL.` | `PILT` | The W is here, but this word lacks a D. |
| Enter | `....` | `WORLDEI` | You dream that gap too, and are asked "What logs are made of". |
| `wood` | `WO.D` | `RLEI` | Now you need a second O. |
| Enter | `...` | `WODENY` | The deepest dream asks "Say yes with your head". |
| `nod` | `NOD` | `WEY` | This word is finished, so you may carry one letter back. |
| `o` | `WOOD` | `RLEI` | The O finishes the dream above. |
| `d` | `WORLD` | `PILT` | The D finishes the first dream. |

Press `w` to carry the W into PILLOW, and the sleeper wakes. The morning shows a journal of your
dreams, and three stars. You woke, you took no more dreams than the night's target, which is called
par, and you asked for no hint, which is called a whisper.

You can also play by mouse or by touch.

| To | Do this | Or press |
|-|-|-|
| Lay a letter, or take one out | Tap or drag its tile | The letter, or Backspace |
| Call off a drag | | Esc |
| Choose a gap | Tap it | ← or → |
| Dream the gap | "Dream this gap" | Enter |
| Hear the gap's letter | "Whisper" | |
| Carry a letter back | Tap it in the finished word | The letter |
| Give up on a dream | "Leave dream" | Esc |
| Take back a move | "Undo" | Ctrl+Z or ⌘Z |

There are 28 numbered nights, and a dated night for every day, which "Tonight" opens. The button with
the night's name opens the calendar, where you can choose another.

## What is proved, and what is only tested

The heart of the game is proved for every night and every position. A room is the bedroom or a dream,
and a name in brackets says where a proof's claim is.

- A dream opens with an empty word. Its rack is the unfinished word's letters and three strange ones,
  and the gap's letter is both on that rack and in its answer. [`moves.play`]
- A finished dream returns exactly one letter, which may be any of its own. That fills the gap
  directly above, and no other tile in that room changes, nor does any room above it. An unfinished
  dream returns nothing. [`moves.play`]
- Abandoning a dream restores the night as it was when the dream opened, whatever was done in it or
  deeper. [`promises`]
- The same gap of the same word, with the same letters laid in the same order, gives the same dream
  that night. [`promises`]
- The sleeper's word has six letters, each dream's has one fewer, and there are never more than three
  dreams open. [`Night`]
- Every night has a solution within that depth. From any position at all, a solver that makes a
  player's moves wakes the sleeper without starting again. [`solver.wake`]

More is proved about tiles, stars, Undo, dates, the streak and saving. Those rules are under
[The finer rules](#the-finer-rules), where each has its brackets too. The compiler also checks, in
`app.stet`, that the page makes and undoes its moves only through the proved rules.

The proofs are about calls that return, though `moves.play` and `solver.wake` are also proved to end
and not to panic, short of running out of memory or stack. They take the dictionary's verdict on a
word, and each night's par, as given. The solver knows the answers, so its proof doesn't say that a
riddle is fair.

**The page itself is only tested.** No proof covers which move a click or a key makes, what time the
page reads, what it draws, or when and whether it saves, retries and follows other tabs. It reaches
Undo through `Sitting`, whose claims say less, so it's only tested that a press takes back exactly one
move and keeps a whisper's cost. Only tests check the dictionary's search, each night's par and gaps,
the letter that a whisper shows, and that saved nights outlast a change to the program.

How the animations look and how the music box sounds are neither proved nor tested. The riddles and the
dictionary were written by hand, and weren't checked against another dictionary.

## The finer rules

An item that ends with brackets is proved, and the others are at most tested.

### Words and tiles

- Every legal move is accepted. Any tile on the rack can be laid in any slot or taken out again, and
  no other slot changes. An illegal move changes nothing, and nor does any move after waking.
  [`moves.play`]
- No two tiles in a room have the same id. Moving them about never makes, loses or alters one, or
  forgets the dream that it came from. [`Room`, `moves.play`]
- A room's word is its laid letters, from left to right. A dream is finished just when that fills the
  slots, and is its riddle's answer or is found in the dictionary. The sleeper wakes only to the
  night's own answer. [`Room.word`, `Room.is_spelled`, `Night.is_awake`]
- Every word has a riddle, and finishing a dream with another word is how to beat par. The dictionary
  has only about 5,900, so a dream may refuse a real one.
- A wrong letter that's carried back stays as a spare tile.
- The same letters in another order give the same riddle and strange letters, but each rack begins with
  the word as it was laid.
- No answer has a Q, since no three-letter dream could supply one. The solver relies on the riddles
  having every other letter at every length, which the build checks.

### Stars and par

- A night earns no star until the sleeper wakes. Then it earns one, another if the journal is no longer
  than par, and another if there was no whisper. A whisper counts even if it has been undone, or
  forgotten with a dream that was left. [`score.earned`, `Playthrough.undo`]
- A room's journal has each dream that was finished in it, in order, followed by those inside that
  dream. [`Room.memories`, `moves.play`]
- An undone or abandoned dream isn't in the journal, and nor are those inside it.
- Par is the number of dreams that it takes to answer every riddle, if you lay all that the rack allows
  before each dream. A dated night that's played in that way has no riddle twice. Someone who dreams
  with tiles held back gets other dreams, and may meet one twice.

### Keys, taps and drags

- Moving the cursor to the next or the previous gap finds one, if the word has any. [`cursor`]
- A typed letter that the rack lacks is refused, and keeps its gap chosen, in every room. Enter, "Dream
  this gap", Whisper and a tapped tile all use that gap, and the arrows move from it. A letter that's
  typed next goes to the following gap, so a whole answer can be typed straight through.
- Backspace takes a refused letter back and moves no tile. So does tabbing to another gap, since Enter
  would dream that one. As on any page, Enter presses a button that has been reached with Tab.
- A capital is typed like any letter, and a digit or a space isn't a letter at all.
- A tap is a press on a tile, by a finger or the left mouse button, that stays within ten pixels,
  however long it lasts. It makes one move at most, and taps on different tiles all count, however
  quick, even with two thumbs.
- A second tap that begins within half a second, where the first one's tile was, is a double tap and
  does nothing. Nor does a double tap on a dialog or a morning's button reach a tile that takes its
  place.
- To drag with a finger, rest it on the tile for a moment first.

### Leaving a dream

- Leaving asks first just when the dream holds a letter that was carried from a deeper one, in its word
  or on its rack, and counts those that would be lost. No move is made while it asks. Staying changes
  nothing, and agreeing leaves the very dream that was asked about. [`Sitting`, `Room.carried_count`]
- "Stay" has the focus, and only "Leave" agrees. A fresh press of Esc means Stay, one that's still held
  down does nothing, and other keys don't reach the game. If another tab makes a move in the night, the
  question closes without leaving.

### Undo

- Undo brings back the night, journal and all, as it was before the last move that changed it, and
  changes no other night. So undoing a carry or "Leave dream" goes back into that dream.
  [`Playthrough.undo`, `promises`]
- Each Undo goes one further, back to the night's start. Short of that, the rules refuse it only in the
  morning, or while the question about leaving is open. [`Playthrough.can_undo`, `Sitting.undo`]
- It costs no star, and works after a reload or a visit to another night, but not past "Play again" or
  while any dialog is open. There's no redo, so a key that's held down undoes only one move.
- A drag is one move, and so is Clear. Whatever changed nothing isn't one, such as a refused letter,
  Backspace on a gap, or a tile that's dropped where it was. Swapping two tiles is a move even if they
  have the same letter.
- If the undone move filled or dreamed a gap, that gap is chosen again. Otherwise the first gap is.

### Dated nights and the calendar

- Every date from 1 January 2027 has a night, and no earlier one does. It depends on the date alone, so
  it's the same for everyone, and it shares its moves and stars with no other night. [`plans.dated`]
- There are 182 of them, whose answers differ from each other and from those of the 28. **They repeat
  every 182 days,** so 2 July 2027 has the night of 1 January. Par is 3 on Mondays, then 4, 5, 6, 6, 9,
  and 10 on Sundays.
- A date is playable just when it has a night, and has come or has been opened before.
  [`Diary.playable`]
- "Tonight" opens the night of the device's local date, if that has one, and isn't shown otherwise.
  It's marked until you've woken from that night. It follows midnight, but the night on screen stays.
- After a dated night or night 28, the morning's main button opens tonight's if you haven't woken from
  it, and otherwise the calendar.
- The calendar marks the night on screen, today's date, and each unfinished night in which a move has
  changed something. Its total out of 84 stars counts only the 28.
- A dated night's "Copy result" ends with a link, such as `/?date=2027-03-01`. That opens the night
  with the visitor's own progress if it's playable, or else the page opens as usual and says why. Either
  way the date is taken out of the address, so a reload opens the night last played.

### The streak

- A date becomes on time just when a move wakes its sleeper before noon on the following day.
  Reopening a night never makes it so. [`Diary.record`, `streak.can_be_on_time`]
- The streak is the whole unbroken run that holds the latest on-time date that has come, and that run
  may go on into later dates. It's 0 if no on-time date has come, or once the date after the run can no
  longer be on time. The longest run is the longest among all on-time dates. [`streak`]
- A date that hasn't come never shortens the streak. Playing an on-time date again, or any date too
  late, changes neither run. [`promises`]
- **The device's clock and time zone are trusted.** Setting them forward opens later nights, and
  setting them back lets an old date be woken from on time, even by playing it again. That date may
  then be the latest on-time one that has come, which is the only way in which playing again can
  shorten a streak.

### Saving

The browser keeps a diary, with your place in each night, its best stars, and the dates that were on
time. A year of nights takes about 200 KB, of the 5 MB that a browser allows.

- A saved night reopens just as it was left, by a move or by Undo, in the same version of the page.
  [`Playthrough`, `promises`]
- A save loses no star and no on-time date, whichever tab earned them and whatever the clock says. It
  also has all those that its own tab has earned since it was opened, even if they've been overwritten
  or cleared since. [`Diary.record`, `Notebook.copy_into`, `promises`]
- A save replaces the moves only of nights that its tab has changed since its last accepted save. It
  opens no night that its tab hasn't, and closes none. [`Notebook.note`, `Notebook.copy_into`]
- So moves whose save was refused are saved with the next move, and win over any that another tab has
  made in the same night. [`promises`]
- If the browser refuses a save, a notice says so, and play goes on. That tab doesn't follow the others
  until its next move, and loses what was refused if it's closed or reloaded first.
- Tabs on the same night follow each other, but can lose a move. One that has missed another's moves
  catches up at its next move or Undo, and drops that one. Its "Play again" replaces the other's moves.
  If two save within a few milliseconds, the later one wins.
- A diary that can't be read starts afresh, with no stars, no streak and no message. One bad entry is
  enough. The old text is kept under `diary.unread`, but nothing restores it.
- Nights that earlier versions saved reopen as they were left, but a drag that was saved before there
  was Undo may take up to three presses to undo.
- An earlier version keeps every move and star when it saves, after a rollback or in a tab that's been
  open since. One from before Undo drops which moves were one drag, and which whispers were undone, so
  those drags take several presses and those whispers no longer count. One from before the dated nights
  also drops which dates were on time.

### Screens

The riddle, word, rack, advice and buttons are in sight on every upright screen of at least 360×640,
and at 740×360, by touch or mouse. So are the morning's buttons. For a finger, the five buttons are at
least 44 pixels tall. Smaller screens may scroll, and so may a rack of more than eight tiles, counting
the places of those that have been laid.

## The code

It's all in site/src, but for site/style.css and the scripts in test/.

| Part | Files |
|-|-|
| The rules, which have no vars or views | `room`, `dreams`, `night`, `moves`, `playthrough`, `sitting`, `cursor`, `solver`, `score`, `diary`, `notebook`, `streak` |
| Claims that span several steps, and lemmas about tiles' ids | `promises`, proofs/ |
| The words | `letters`, `riddles`, `plans`, `dictionary`, and their text in words/ |
| The night on screen, with its cursor and its moves | `game` |
| Saving, and following other tabs | `saving` |
| The date, and the nights that it leads to | `device`, `tonight`, `links` |
| The input | `keys`, `hand`, and the presses, taps, drags and clicks in hand/ |
| The sound | `music_box`, `tunes` |
| The panel | `app`, `masthead`, `puzzle`, `trail`, `board`, `layout`, `coach`, `leaving`, `morning`, `calendar`, `runs`, `dates`, `help` |
| The heights that the layout allows for each part | app.css |
| The picture | scene/, starting from `nest` |

A night is saved as its moves, and replayed through the rules, which pass over any that they refuse.
Undo cuts that list short, and replays what's left. A tab notes what it plays in its own `Notebook`, and
each save copies that into the newest diary.

**Before you edit the lists in words/:** a saved night has to reopen as it was left, so the dreams of
the 28 nights and of the dated ones are fixed. Adding, removing or moving one line of riddles.txt can
deal different dreams, and turn a player's finished night into an unfinished one. So can an edit to
numbered_nights.txt or dated_nights.txt, or to how rooms are made in `dreams`, `plans` and
`dream_behind`. `fingerprints.tests` then fails, as it does for a reworded clue, or `plans.tests` if a
dated night is added. Undo the edit, and don't change fingerprints.txt. Words may be added to
dictionary.txt, but don't remove one: a saved dream may have been finished with it, and the tests don't
check for that.

Of Stet's parts, the page uses the look, icons, dialogs, toasts, extra/sortable's `dragging`, and
widgets/shortcuts to recognize Ctrl+Z. It leaves `Sortable` itself, which closes up a list where a word
has to keep its gaps, and the shortcuts' `Listener`, since the keys are mostly letters being typed and
not commands. The question about leaving is an `AlertDialog` and not `dialog.confirm`, since it needs
its own handler to ignore held keys. The calendar leaves extra/data_table, since a month is a grid of
buttons with no rows to sort or filter, and widgets/tabs, so that both kinds of night are one press away.

### The tests

The page tests share the helpers in player.tests. They play night 1 as it's shown above, and night 28,
and read back what's drawn. Others wander through nights beside the rules, or beside a plain model of
the cursor, of Undo, or of two tabs whose storage fills and empties. After every event they all check
two `tested claim`s, which the released page doesn't: that the stored moves are those on screen unless
a save was refused, and that the cursor rests on a gap.

- The dictionary's search is compared with a plain set, on every listed word and every three letters.
- A dated night is played by every route: any order of gaps, either place for a letter that comes twice,
  and any missing letter carried back.
- A night's fingerprint covers its bedroom and every dream that's met in answering its riddles, in any
  order and with any part of an answer laid. It leaves out dreams that were opened with a wrong letter
  in the word. Six games that earlier versions saved are also reopened.
- Dates are tried in several time zones and from before 2027, but a test can't change the clock or the
  zone of a page that's open.
- What's in sight is measured on some seventy screens, with the fonts of the machine that runs the tests.
- test/taps.mjs uses the gestures of Chromium's emulated phone, since the page tests' fingers never make
  a long press or a double click.
