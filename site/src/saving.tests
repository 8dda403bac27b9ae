// Saves that the browser refuses, and what other tabs save in the meantime.
import test_tabs { BrowserTab, css, wait }
import ./player {
  descend, go_to, london, night_name, open_calendar, open_in, type_word, wake_up, word,
}

with test_tabs

const fourth_of_january = "/?date=2027-01-04"

// Lays the rack's first tile, and returns the word that this makes.
fn lay_a_tile(tab: BrowserTab) -> Text {
  letter = tab.texts(css(".tile:not(.laid)"))[0]
  tab.press(letter.lower_ascii())
  expect word(tab).starts_with(letter)
  word(tab)
}

fn lay_a_tile_in_another_tab(address: Str) -> Text {
  tab = open_in(london, address: address)
  laid = lay_a_tile(tab)
  tab.close()
  wait(1s)
  laid
}

fn word_of(tab: BrowserTab, address: Str) -> Text {
  tab.visit(address)
  word(tab)
}

test "a refused save doesn't stop later ones, though another tab has saved since" {
  tab = open_in(london)
  type_word(tab, "pi")
  tab.set_storage_full(true)
  type_word(tab, "l")
  if each(true, false) { tab.click("Dismiss") }
  tab.set_storage_full(false)
  laid = lay_a_tile_in_another_tab(fourth_of_january)
  for answer in ["low", "world", "wood"] {
    type_word(tab, answer)
    tab.press("enter")
  }

  type_word(tab, "nododw")
  expect not tab.is_visible("Dismiss")
  tab.reload()
  expect night_name(tab) == "Night 1" and tab.is_visible("Good morning")
  open_calendar(tab)
  expect tab.is_visible("Night 1, 3 stars") and word_of(tab, fourth_of_january) == laid
}

test "a waking that was refused is saved from another night, beside another tab's move" {
  tab = open_in(london)
  tab.set_storage_full(true)
  wake_up(tab)
  expect tab.is_visible("Dismiss")
  tab.set_storage_full(false)
  laid_in_january = lay_a_tile_in_another_tab(fourth_of_january)
  go_to(tab, "Night 2, 0 stars")
  laid = lay_a_tile(tab)
  tab.reload()
  expect night_name(tab) == "Night 2" and word(tab) == laid
  go_to(tab, "Night 1, 3 stars")
  expect tab.is_visible("Good morning") and word_of(tab, fourth_of_january) == laid_in_january
}
