import random { Rng }
import test_tabs { BrowserTab, css }
import ./player { advice, chosen_gap, descend, open_night, rack, riddle, type_keys, word }

with test_tabs

// The word that's waiting directly above the dream, with a question mark for the dream's gap.
fn waiting_word(tab: BrowserTab) -> Text {
  tab.texts(css(".trail li:last-child .letters span")).join("").replace("·", ".")
}

test "the gap of a letter that the rack lacks is the one that's dreamed" {
  tab = open_night(4)
  type_keys(tab, "wind")
  expect advice(tab) == "There's no D on the rack. You can dream its gap to borrow one."
  expect word(tab) == "WIN..." and chosen_gap(tab) == "Gap 4"
  if each(true, false) { tab.press("enter") } else { tab.click("Dream this gap") }
  expect waiting_word(tab) == "WIN?.." and riddle(tab) == "Where the bathwater goes"
}

test "a whisper is for the gap of the letter that the rack lacks" {
  tab = open_night(4)
  type_keys(tab, "wind")
  tab.click("Whisper")
  expect chosen_gap(tab) == "Gap 4, for D" and tab.texts(css(".gap")) == ["D", "", ""]
}

test "a whole answer is typed straight through, past the letters that the rack lacks" {
  (night, answer, laid, gap) = each(
    (4, "window", "WIN.OW", "Gap 4"),
    (3, "kettle", ".ETT.E", "Gap 1"),
    (17, "castle", ".A..LE", "Gap 1"),
  )
  tab = open_night(night)
  type_keys(tab, answer)
  expect word(tab) == laid and chosen_gap(tab) == gap
}

test "a refused letter's gap takes a letter that's typed after Backspace, or a tapped tile" {
  tab = open_night(4)
  type_keys(tab, "wind")
  if each(true, false) {
    tab.press("backspace")
    expect word(tab) == "WIN..."
      and advice(tab) == "Short of a letter? Choose its gap, and dream it."
    tab.press("o")
  } else {
    tab.click("Lay O")
  }

  expect word(tab) == "WINO.."
}

test "a refused last letter keeps its gap, though there's an earlier one" {
  tab = open_night(5)
  type_keys(tab, "garden")
  expect advice(tab) == "There's no N on the rack. You can dream its gap to borrow one."
  expect word(tab) == ".ARDE." and chosen_gap(tab) == "Gap 6"
  tab.press("enter")
  expect riddle(tab) == `Quoth this bird, "Nevermore"` and rack(tab) == "ARDENOT"
}

test "Backspace takes a tile from a finished word, even after a letter that it can't carry" {
  tab = open_night(1)
  descend(tab)
  type_keys(tab, "nodz")
  tab.press("backspace")
  expect word(tab) == "NO."
}

// Where a player means their letters to go. `word` has a dot for each gap. `is_refused` says that
// the last thing that they did was to type a letter for `gap` that the rack lacked.
data Typist { word: List<u8>, gap: Int = 0, is_refused: Bool = false }

fn Typist.choose(edit self, gap: Int) {
  @gap = gap
  @is_refused = false
}

fn Typist.step(edit self, direction: Int) {
  loop {
    @choose((@gap + direction).floor_mod(@word.size))
    if @word[@gap] == '.' { return }
  }
}

fn Typist.lay(edit self, letter: u8) {
  @word[@gap] = letter
  @step(1)
}

fn Typist.type(edit self, letter: u8, rack: Str) {
  if @is_refused { @step(1) }
  if rack.has(letter) { @lay(letter) } else { @is_refused = true }
}

// Types a letter, which is as likely as not to be on the rack.
fn type_something(tab: BrowserTab, edit typist: Typist, edit rng: Rng) {
  racked = rack(tab)
  pool = if racked.is_empty() or rng.below(2) == 0 { "AEJKQVXZ" } else { racked }
  letter = pool[rng.below(pool.size)]
  tab.press("{Char(letter)}".lower_ascii())
  typist.type(letter, racked)
}

fn do_something_else(tab: BrowserTab, edit typist: Typist, edit rng: Rng) {
  match rng.below(6) {
    0 | 1 if typist.is_refused => {
      tab.press("backspace")
      typist.choose(typist.gap)
    }
    2 => {
      is_left = rng.below(2) == 0
      tab.press(if is_left { "left" } else { "right" })
      typist.step(if is_left { -1 } else { 1 })
    }
    3 if tab.is_enabled("Whisper") => {
      tab.click("Whisper")
      typist.choose(typist.gap)
    }
    4 if rack(tab).bytes.first() is some(letter) => {
      tab.click(css(".tile:nth-child(1 of .tile:not(.laid))"))
      typist.lay(letter)
    }
    5 if advice(tab).contains("You can dream its gap") => {
      expect typist.is_refused
      tab.press("enter")
      expect tab.count(css(".trail li:last-child .wanted:nth-child({typist.gap + 1})")) == 1
      tab.press("escape")
      typist.choose(typist.gap)
    }
    else => {}
  }
}

test "in any room, each key and tap acts on the gap that the player means" {
  set_time_limit(120s)
  (night, depth) = each((4, 0), (17, 0), (5, 1), (24, 2), (28, 3))
  tab = open_night(night)
  tab.set_reduced_motion(true)
  for _ in 0..depth { tab.press("enter") }
  blank = Typist { word: List.filled(6 - depth, u8('.')) }
  var typist = copy blank, rng = random.new(night)
  for step in 0..80 {
    if typist.word.count(slot => slot == '.') == 1 {
      tab.click("Clear")
      typist = copy blank
    } else if step % 2 == 0 {
      type_something(tab, edit typist, edit rng)
    } else {
      do_something_else(tab, edit typist, edit rng)
    }

    expect word(tab).bytes == typist.word and chosen_gap(tab).starts_with("Gap {typist.gap + 1}")
  }
}

test "Enter follows the advice after a click on anything that leaves the advice standing" {
  set_time_limit(120s)
  tab = open_night(4)
  type_keys(tab, "wind")
  match each(0..6) {
    0 => tab.click("Turn the sound on")
    1 => for label in ["How to play", "Back to sleep"] { tab.click(label) }
    2 => for label in ["Night 4", "Close"] { tab.click(label) }
    3 => {
      tab.click("How to play")
      tab.press("escape")
    }
    4 => tab.click(css(".picture"))
    else => tab.click(css(".riddle"))
  }

  expect advice(tab).contains("You can dream its gap")
  tab.press("enter")
  expect waiting_word(tab) == "WIN?.."
}

test "the advice goes when the focus is on another gap, which Enter would dream" {
  tab = open_night(4)
  type_keys(tab, "wind")
  tab.focus("Gap 4")
  expect advice(tab).contains("You can dream its gap")
  tab.press("tab")
  expect tab.is_focused("Gap 5") and not advice(tab).contains("You can dream its gap")
  expect chosen_gap(tab) == "Gap 4"
  tab.press("enter")
  expect waiting_word(tab) == "WIN.?."
}
