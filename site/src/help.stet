// How to play.
import widgets/dialog
import ./night { depth_limit }

pub view Help(on.close) {
  <dialog.Dialog aria-label="How to play" on.close={on.close()}>
    <h2 tabindex="-1" autofocus>"How to play"</h2>
    <ol>
      <li>
        <Example word="mar?le"/>
        <p>
          <b>"Answer the riddle to wake up. "</b>
          "The rack is short of letters, so lay what you have, and leave a gap."
        </p>
      </li>
      <li>
        <Example word="marleBDT"/>
        <p>
          <b>"Dream the gap. "</b>
          "Your unfinished word becomes the rack for a smaller riddle, with three strange letters. "
          "That word may have gaps too, down to {depth_limit} dreams deep."
        </p>
      </li>
      <li>
        <Example word="blade" carried={0}/>
        <p>
          <b>"Carry one letter back. "</b>
          "Any word that the dream knows will do, so one of your own may save you a deeper dream."
        </p>
      </li>
    </ol>
    <p>
      "If you're stuck, a " <b>"whisper"</b> " tells you a gap's letter, and costs a star. "
      "Leaving a dream costs only the letters that you've carried into it, "
      "and the same letters will open it again."
    </p>
    <p>
      <b>"Undo"</b> " takes back your last move, and each press goes one further. "
      "It costs no star, but won't give back the one for a whisper."
    </p>
    <p>
      <b>"Tonight"</b> " opens the night of your device's date, which is the same for everyone. "
      "Par rises from 3 on Mondays to 10 on Sundays. "
      "The calendar has the earlier dates, back to 1 January 2027, and marks the nights you've begun."
    </p>
    <p>
      "A date is on time if you wake from it before noon on the next day, and a later waking earns only stars. "
      "Your "
      <b>"streak"</b>
      " is your latest run of on-time dates, and ends when the next date is missed. "
      "Playing again never shortens it."
    </p>
    <p>
      "After a dated night, " <b>"Copy result"</b>
      " ends with a link that opens that night for a friend, and gives no word away."
    </p>
    <p class="keys">
      "Type to spell, and to carry a letter back. "
      <kbd>"←"</kbd> " " <kbd>"→"</kbd> " choose a gap, "
      <kbd>"Enter"</kbd> " dreams it, "
      <kbd>"Esc"</kbd> " leaves a dream, "
      <kbd>"Backspace"</kbd> " takes a letter out, and "
      <kbd>"Ctrl+Z"</kbd> " or " <kbd>"⌘Z"</kbd> " undoes a move."
    </p>
    <footer><button class="primary" on.click={on.close()}>"Back to sleep"</button></footer>
  </dialog.Dialog>
}

// In `word`, a question mark is a gap, and a capital is a strange letter.
view Example(word: Str, carried: Int? = none) {
  <div class="example" aria-hidden="true">
    for index, letter in word.bytes key index {
      <span
        class.missing={letter == '?'}
        class.odd={letter is 'A'..='Z'}
        class.carried={carried == index}
      >
        "{Char(letter)}"
      </span>
    }
  </div>
}
