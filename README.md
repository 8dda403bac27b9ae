# Dreams Within Dreams

A word game in a web page. The sleeper has to spell a word to wake up, but the bedside rack is short
of letters. Fall asleep in a gap, and the unfinished word becomes the rack for a smaller riddle, in a
smaller bedroom. Solve that, and carry one letter back. That word may have gaps too.

    stet run --watch    # serves it at http://127.0.0.1:8080
    stet test           # needs Chromium, as well as Node 22.15 or later
    stet release        # writes the site to site/dist

It's written in Stet, whose pages are experimental. It has only been tried in Chromium.

## Playing

| To | Do this | Or press |
|-|-|-|
| Lay a letter, or take one out | Tap or drag its tile | The letter, or Backspace |
| Choose a gap | Tap it | ← or →. Typing a letter that the rack lacks skips a gap |
| Dream the gap | "Dream this gap" | Enter |
| Carry a letter back | Tap it in the finished word | The letter |
| Give up on a dream | "Leave dream" | Esc |

There are 28 nights. Each can earn three stars: for waking, for taking no more dreams than par, and
for asking for no whispers. The browser keeps your place in each night, and your best stars.

## Choices that the brief left open

- The sleeper's word has six letters, and each dream's has one fewer. So the depth limit is three.
- Every word has a riddle, and a dream's answer always has the letter that the gap needs.
- A dream also accepts any of about 5,900 built-in words that fits its slots, which is how to beat
  par. That list isn't a full dictionary. The bedroom accepts only its riddle's answer.
- Any letter of the finished word may be carried back. A wrong one stays as a spare tile.
- "The same letters" are those that are laid in the word, in the same order.
- Par is the number of dreams that it takes to answer every riddle. An abandoned dream isn't counted,
  and nor are those inside it, but a whisper counts wherever it was heard.
- No answer has a Q, since no three-letter dream could supply one.

## The rules that it keeps

These are proved for every night and every position.

| Rule | Where |
|-|-|
| A finished dream returns exactly one letter. The chosen one fills the gap directly above, nothing else in that room changes, and nor does any room above it. An unfinished dream returns nothing. | `moves.play` |
| Abandoning a dream restores the night as it was when the dream opened, whatever was done in it or deeper. | `promises.stet` |
| The same gap of the same word, with the same letters laid, gives the same dream that night. | `promises.stet` |
| Every night has a solution within the depth limit. From any position at all, a solver that only moves tiles, dreams, carries and abandons wakes the sleeper, and always ends. | `solver.wake` |
| There are never more than three dreams open, and each one's word is a letter shorter than the last. | `Night` |
| A dream's rack is the unfinished word's letters and three strange ones, and its answer has the gap's letter. | `Night.dream` |
| Moving tiles about never makes or loses a letter. | `moves.play` |
| Recording a night never lowers any night's stars. | `Diary.record` |

The solver knows the answers, so its proof doesn't say that a riddle is fair. It relies on the riddles
having every letter but Q at every length, which the build checks.

**Only tested:** reading the laid letters off the slots, which the rules above take as given; looking
a word up in the dictionary; that the gap's letter is on the dream's rack; how many gaps a dream has;
par, stars and the journal; finding a tile by its id; and all of the page, which
is its clicks, keys, dragging, saving and drawing. The page tests play the first and last nights
through, and read back the board, the quilts, the journal and the calendar.

**Neither:** how the animations look, and how the music box sounds. The riddles and the dictionary were
written by hand, and weren't checked against another dictionary.

## The code

It's all in site/src.

| Part | Files |
|-|-|
| The rules, which have no vars or views | `room`, `dreams`, `night`, `moves`, `promises`, `solver`, `score`, `diary` |
| The words | `letters`, `riddles`, `plans`, `dictionary`, and their text in words/ |
| The state and the input | `game`, `cursor`, `keys`, `hand`, `music_box`, `tunes` |
| The panel | `app`, `masthead`, `puzzle`, `trail`, `board`, `layout`, `coach`, `morning`, `calendar`, `help` |
| The picture | scene/, starting from `nest` |

A night is saved as its moves, and replayed through the rules. So changing the riddles changes the
dreams under a night that's already saved, though its stars are kept.

Of Stet's parts, the page uses the look, icons, dialogs, toasts and extra/sortable's `dragging`. It
leaves `Sortable` itself, which closes up a list where a word has to keep its gaps, and
widgets/shortcuts, since the keys are mostly letters being typed and not commands.
