// What the page tests do and see, in a player's terms.
import json
import test_tabs { BrowserTab, css, open_blank_tab, role }
import ./diary { Diary }

// The sound is off, since it would move the test to Chromium, which is slower.
pub fn open_night(number: Int) -> BrowserTab {
  tab = open_blank_tab()
  tab.store(:local, "sound", "false")
  tab.store(:local, "diary", json.encode(Diary { last_night: number }))
  tab.visit("/")
  tab
}

pub fn type_word(tab: BrowserTab, word: Str) {
  for letter in word.chars { tab.press("{letter}") }
}

// The word on the board, with a dot for each gap.
pub fn word(tab: BrowserTab) -> Text {
  size = tab.count(css(".gap")) + tab.count(css(".tile.laid"))
  List
    .filled_by(size, slot => tab.texts(css(".tile[data-slot='{slot}']")).first() else ".")
    .join("")
}

pub fn rack(tab: BrowserTab) -> Text { tab.texts(css(".tile:not(.laid)")).join("") }

pub fn riddle(tab: BrowserTab) -> Text { tab.texts(css(".riddle")).join("") }

pub fn advice(tab: BrowserTab) -> Text { tab.texts(css(".advice")).join("") }

pub fn chosen_gap(tab: BrowserTab) -> Text { tab.name_of(css(".gap[aria-pressed=true]")) }

// Goes from the first night's PILLO through WORL and WO.D, to the deepest dream.
pub fn descend(tab: BrowserTab) {
  for answer in ["pillow", "world", "wood"] {
    type_word(tab, answer)
    tab.press("enter")
  }
}

// Finishes the first night by its riddles.
pub fn wake_up(tab: BrowserTab) {
  descend(tab)
  type_word(tab, "nododw")
}
