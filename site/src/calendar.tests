import test_tabs { css, open_tab, wait }
import ./player { chosen_gap, descend, go_to, open_page, riddle, store_diary, stored_text, type_keys, wake_up, word }

with test_tabs

test "a reload keeps the sleeper in the same dream" {
  tab = open_tab("/")
  descend(tab)
  type_keys(tab, "n")
  before = tab.screen()
  tab.reload()
  expect tab.screen() == before and word(tab) == "N.." and chosen_gap(tab) == "Gap 2"
  type_keys(tab, "ododw")
  expect tab.is_visible("3 dreams, par 3")
}

test "each night keeps its place, and the last one played is reopened" {
  tab = open_tab("/")
  type_keys(tab, "pil")
  go_to(tab, "Night 3, 0 stars")
  tab.reload()
  expect riddle(tab) == "It whistles when it's time for tea" and tab.is_visible("Night 3")
  go_to(tab, "Night 1, 0 stars, begun")
  type_keys(tab, "lo")
  expect word(tab) == "PILLO."
}

test "the calendar keeps a night's best stars" {
  set_time_limit(120s)
  tab = open_tab("/")
  wake_up(tab)
  tab.click("Play again")
  tab.click("Whisper")
  wake_up(tab)
  expect tab.count(css(".earned")) == 2
  tab.click("Night 1")
  expect tab.is_visible("3 of 84 stars. Each night keeps your place.")
  expect tab.texts(css(".month .slept .stars")) == ["★★★"] and tab.is_visible("Night 1, 3 stars")
}

test "the calendar adds up the month's stars, and gives none for a night that's only begun" {
  tab = open_page(
    diary: `{"entries":[[2,{"stars":1}],[28,{"stars":3}],[29,{"stars":3}]]}`,
    has_sound: true,
  )
  descend(tab)
  tab.click("Night 1")
  expect tab.is_visible("4 of 84 stars. Each night keeps your place.")
  expect tab.texts(css(".month .slept .stars")) == ["★", "★★★"]
}

test "keys that are pressed in the calendar don't reach the game" {
  tab = open_tab("/")
  tab.press("enter")
  tab.click("Night 1")
  tab.press("p")
  tab.press("escape")
  expect tab.count(css("dialog")) == 0 and word(tab) == "....."
}

test "two tabs on one night take turns, without losing each other's moves" {
  (first, second) = (open_tab("/"), open_tab("/"))
  type_keys(first, "pi")
  wait(1s)
  type_keys(second, "ll")
  wait(1s)
  expect word(first) == "PILL.." and word(second) == "PILL.."
}

test "two tabs that play one night at once end up showing the same saved moves" {
  (first, second) = (open_tab("/"), open_tab("/"))
  for letter in ["p", "i", "l"] {
    first.press(letter)
    second.press("o")
    second.press("backspace")
  }

  wait(1s)
  expect word(first) == "PIL..." and word(second) == "PIL..."
  first.reload()
  expect word(first) == "PIL..."
}

test "a tab that has missed another's moves catches up, and doesn't play over them" {
  tab = open_tab("/")
  type_keys(tab, "pi")
  store_diary(tab, `{"last_night":3,"entries":[[1,{"moves":[{"dream":5}]}]]}`, is_heard: false)
  type_keys(tab, "l")
  expect word(tab) == "....."
  go_to(tab, "Night 1, 0 stars, begun")
  tab.reload()
  expect word(tab) == "....."
}

test "a missed save of another night doesn't undo a move in this one" {
  tab = open_tab("/")
  store_diary(
    tab,
    `{"last_night":3,"entries":[[3,{"stars":2,"moves":[{"dream":0}]}]]}`,
    is_heard: false,
  )
  type_keys(tab, "p")
  expect word(tab) == "P....."
  go_to(tab, "Night 3, 2 stars, begun")
  expect word(tab) == "....."
}

test "going to a night keeps the moves that another tab has made there" {
  tab = open_tab("/")
  store_diary(tab, `{"last_night":3,"entries":[[3,{"moves":[{"dream":0}]}]]}`, is_heard: false)
  go_to(tab, "Night 3, 0 stars")
  expect word(tab) == "....."
  tab.reload()
  expect word(tab) == "....."
}

test "playing again starts afresh, even after a missed save" {
  tab = open_tab("/")
  wake_up(tab)
  store_diary(tab, `{"last_night":3,"entries":[[1,{"moves":[{"dream":5}]}]]}`, is_heard: false)
  tab.click("Play again")
  expect word(tab) == "......"
  tab.reload()
  expect word(tab) == "......"
}

test "moves that couldn't be saved are saved with the next one that can" {
  tab = open_tab("/")
  type_keys(tab, "p")
  tab.set_storage_full(true)
  type_keys(tab, "il")
  tab.set_storage_full(false)
  type_keys(tab, "l")
  tab.reload()
  expect word(tab) == "PILL.."
}

test "a damaged diary opens the first night" {
  tab = open_page(diary: each("nonsense", `{"last_night":99,"entries":[]}`), has_sound: true)
  type_keys(tab, "pillow")
  expect word(tab) == "PILLO."
}

test "saved moves that break the rules are passed over" {
  played = `["abandon",{"carry":0},{"lift":77},{"dream":5},{"carry":0},"abandon",{"lay":[1,0]}]`
  tab = open_page(
    diary: `{"last_night":1,"entries":[[1,{"stars":0,"moves":` + played + `}]]}`,
    has_sound: true,
  )
  expect word(tab) == "P....."
}

test "saved moves that come after waking are passed over too" {
  tab = open_tab("/")
  wake_up(tab)
  saved = stored_text(tab)
  expect saved.contains(`{"carry":0}]`)
  store_diary(tab, saved.replace(`{"carry":0}]`, `{"carry":0},"clear"]`))
  tab.reload()
  expect tab.is_visible("Good morning")
}

test "the game goes on when nothing can be saved" {
  tab = open_tab("/")
  tab.set_storage_full(true)
  wake_up(tab)
  expect tab.is_visible("Good morning")
}

test "the last night's morning leads to tonight's" {
  set_time_limit(120s)
  tab = open_page(diary: `{"last_night":28,"entries":[]}`, has_sound: true)

  // Each word is an answer, then any letters to carry back. An arrow goes on from a refused last
  // letter to the word's first gap.
  route = "sunday> snail> sail lidli salt arttls salad seal seael nail innnad young> pony nappo gown newwgy"
  type_keys(tab, route)
  expect tab.is_visible("15 dreams, par 15")
  tab.click("Play tonight's")
  expect riddle(tab) == "The tree that weeps by the river"
}

test "the calendar, the window and the masthead all show the night's own moon" {
  full_moon = "M0 -1A1 1 0 0 1 0 1A1.00 1 0 0 1 0 -1Z"
  tab = open_tab("/")
  go_to(tab, "Night 14, 0 stars")
  tab.click("Night 14")
  place = each(".month [aria-current=true]", ".nest", "nav")
  expect tab.attribute(css("{place} .moon-lit"), "d") == full_moon
}
