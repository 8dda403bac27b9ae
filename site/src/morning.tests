import test_tabs { BrowserTab, css, open_tab, wait }
import ./player { descend, riddle, type_word, wake_up, word }

with test_tabs

fn awards(tab: BrowserTab) -> List<Text> { tab.texts(css(".awards .earned")) }

test "the morning tells each dream, and the letter that it gave" {
  tab = open_tab("/")
  wake_up(tab)
  expect awards(tab) == ["Woke up", "3 dreams, par 3", "0 whispers"]
  expect tab.texts(css(".journal li")) == ["WORLD", "WOOD", "NOD"]
  expect tab.texts(css(".journal mark")) == ["W", "D", "O"]
  expect tab.attribute(css(".journal li:last-child"), "aria-level") == "3"

  tab.click("Copy result")
  expect tab.copied()
    == "Dreams Within Dreams, night 1 ⭐⭐⭐\n🟨🟨🟨🟨🟨🟨\n💤🟨🟪🟪🟪🟪\n💤💤🟪🟪🟪🟨\n💤💤💤🟪🟨🟪"
}

test "a word of the player's own beats par, and an abandoned dream costs only its whispers" {
  tab = open_tab("/")
  descend(tab)
  tab.click("Whisper")
  type_word(tab, "nodo")
  tab.press("escape")
  tab.click("Leave")
  tab.click("Clear")
  type_word(tab, "prowlw")
  expect tab.texts(css(".awards li")) == ["Woke up", "1 dream, par 3", "1 whisper"]
  expect awards(tab) == ["Woke up", "1 dream, par 3"]
  expect tab.texts(css(".journal .word")) == ["PROWL"] and tab.is_visible("your own word")
  tab.click("Copy result")
  expect tab.copied() == "Dreams Within Dreams, night 1 ⭐⭐\n🟨🟨🟨🟨🟨🟨\n💤🟦🟦🟦🟨🟦"
}

test "a wasted dream costs a star" {
  tab = open_tab("/")
  descend(tab)
  type_word(tab, "nodn")
  tab.click("Take N from place 3")
  tab.press("enter")
  type_word(tab, "nododw")
  expect tab.is_visible("4 dreams, par 3") and awards(tab) == ["Woke up", "0 whispers"]
}

test "a borrowed tile that's pushed out of the word still counts, and is in the journal" {
  tab = open_tab("/")
  type_word(tab, "pillow")
  tab.press("enter")
  type_word(tab, "trillt")
  wait(1s)
  tab.drag("Take O from place 5", "Take T from place 6")
  expect word(tab) == "PILLTO"
  tab.click("Clear")
  type_word(tab, "pillow")
  tab.press("enter")
  type_word(tab, "prowlw")
  expect tab.texts(css(".journal .word")) == ["TRILL", "PROWL"]
  expect tab.texts(css(".journal mark")) == ["T", "W"] and tab.is_visible("2 dreams, par 3")
}

test "the morning leads to the same night again, or to the next" {
  tab = open_tab("/")
  wake_up(tab)
  tab.click("Play again")
  expect word(tab) == "......" and riddle(tab) == "Full of feathers, and under your head"
  wake_up(tab)
  tab.press("enter")
  expect riddle(tab) == "It gets shorter the longer it burns"
  type_word(tab, "candle")
  expect word(tab) == ".ANDLE"
}
