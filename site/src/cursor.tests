import test_tabs { BrowserTab, css }
import ./player { advice, chosen_gap, descend, open_night, rack, riddle, type_word, word }

with test_tabs

// The word that's waiting directly above the dream, with a question mark for the dream's gap.
fn waiting_word(tab: BrowserTab) -> Text {
  tab.texts(css(".trail li:last-child .letters span")).join("").replace("·", ".")
}

test "the gap of a letter that the rack lacks is the one that's dreamed" {
  tab = open_night(4)
  type_word(tab, "wind")
  expect advice(tab) == "There's no D on the rack. You can dream its gap to borrow one."
  expect word(tab) == "WIN..." and chosen_gap(tab) == "Gap 4"
  if each(true, false) { tab.press("enter") } else { tab.click("Dream this gap") }
  expect waiting_word(tab) == "WIN?.." and riddle(tab) == "Where the bathwater goes"
}

test "a whisper is for the gap of the letter that the rack lacks" {
  tab = open_night(4)
  type_word(tab, "wind")
  tab.click("Whisper")
  expect chosen_gap(tab) == "Gap 4, for D" and tab.texts(css(".gap")) == ["D", "", ""]
}

test "a whole answer is typed straight through, past the letters that the rack lacks" {
  (night, answer, laid, gap) = each(
    (4, "window", "WIN.OW", "Gap 4"),
    (3, "kettle", ".ETT.E", "Gap 1"),
    (17, "castle", ".A..LE", "Gap 1"),
  )
  tab = open_night(night)
  type_word(tab, answer)
  expect word(tab) == laid and chosen_gap(tab) == gap
}

test "a refused letter's gap takes a letter that's typed after Backspace, or a tapped tile" {
  tab = open_night(4)
  type_word(tab, "wind")
  if each(true, false) {
    tab.press("backspace")
    expect word(tab) == "WIN..."
      and advice(tab) == "Short of a letter? Choose its gap, and dream it."
    tab.press("o")
  } else {
    tab.click("Lay O")
  }

  expect word(tab) == "WINO.."
}

test "a refused last letter keeps its gap, though there's an earlier one" {
  tab = open_night(5)
  type_word(tab, "garden")
  expect advice(tab) == "There's no N on the rack. You can dream its gap to borrow one."
  expect word(tab) == ".ARDE." and chosen_gap(tab) == "Gap 6"
  tab.press("enter")
  expect riddle(tab) == `Quoth this bird, "Nevermore"` and rack(tab) == "ARDENOT"
}

test "Backspace takes a tile from a finished word, even after a letter that it can't carry" {
  tab = open_night(1)
  descend(tab)
  type_word(tab, "nodz")
  tab.press("backspace")
  expect word(tab) == "NO."
}
