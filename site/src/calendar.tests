import test_tabs { css, open_tab }
import ./player {
  descend, go_to, honolulu, london, night_name, open_calendar, open_page, type_keys, wake_up, word,
}

with test_tabs

test "the calendar keeps a night's best stars" {
  set_time_limit(120s)
  tab = open_tab("/")
  wake_up(tab)
  tab.click("Play again")
  tab.click("Whisper")
  wake_up(tab)
  expect tab.count(css(".earned")) == 2
  tab.click("Night 1")
  expect tab.is_visible("3 of 84 stars. Each night keeps your place.")
  expect tab.texts(css(".numbered .slept .stars")) == ["★★★"] and tab.is_visible("Night 1, 3 stars")
}

test "the calendar adds up the numbered nights' stars, and gives none for a night that's only begun" {
  tab = open_page(
    diary: `{"entries":[[2,{"stars":1}],[28,{"stars":3}],[29,{"stars":3}]]}`,
    has_sound: true,
  )
  descend(tab)
  tab.click("Night 1")
  expect tab.is_visible("4 of 84 stars. Each night keeps your place.")
  expect tab.texts(css(".numbered .slept .stars")) == ["★", "★★★"]
}

test "keys that are pressed in the calendar don't reach the game" {
  tab = open_tab("/")
  tab.press("enter")
  tab.click("Night 1")
  tab.press("p")
  tab.press("escape")
  expect tab.count(css("dialog")) == 0 and word(tab) == "....."
}

test "the calendar, the window and the masthead all show the night's own moon" {
  full_moon = "M0 -1A1 1 0 0 1 0 1A1.00 1 0 0 1 0 -1Z"
  tab = open_tab("/")
  go_to(tab, "Night 14, 0 stars")
  tab.click("Night 14")
  place = each(".numbered [aria-current=true]", ".nest", "nav")
  expect tab.attribute(css("{place} .moon-lit"), "d") == full_moon
}

test "a numbered night is marked while it's unfinished, even if it has stars" {
  tab = open_page()
  wake_up(tab)
  go_to(tab, "Night 1, 3 stars")
  tab.click("Play again")
  go_to(tab, "Night 1, 3 stars")
  type_keys(tab, "p")
  go_to(tab, "Night 1, 3 stars, begun")
  expect word(tab) == "P....."
}

test "the months turn from January 2027 to today's, and a later date can't be chosen" {
  tab = open_page(zone: honolulu)
  open_calendar(tab)
  for button in ["Next month", "Previous month", "Previous month"] {
    tab.fire_event(button, "click")
  }

  expect tab.texts(css(".pager h3")) == ["January 2027"] and tab.count(css(".dates button")) == 31
  expect tab.is_disabled("Previous month")
  tab.click("Next month")
  expect tab.texts(css(".pager h3")) == ["February 2027"] and tab.is_disabled("Next month")
  expect tab.count(css(".dates button:enabled")) == 28
}

test "a later date that has been opened can still be chosen, and the next can't" {
  first = open_page(zone: london)
  first.click("Tonight")
  type_keys(first, "w")
  first.close()
  tab = open_page(zone: honolulu)
  tab.click("Tonight")
  open_calendar(tab)
  tab.click("Next month")
  expect tab.is_disabled("2 March 2027, still to come")
  tab.click("1 March 2027, 0 stars, begun")
  expect night_name(tab) == "1 Mar 2027" and word(tab) == "W....."
}

test "turning the months keeps the focus, so that no key reaches the game or picks a night" {
  tab = open_page()
  tab.click("Tonight")
  tab.press("enter")
  open_calendar(tab)
  expect tab.is_focused("1 March 2027, 0 stars, begun")
  for button in ["Previous month", "Next month"] { tab.press_in(button, "enter") }
  expect tab.is_focused("Next month")
  tab.press("escape")
  expect tab.count(css("dialog")) == 0 and word(tab) == "....."
}

test "each date stands under its weekday" {
  tab = open_page()
  open_calendar(tab)
  for _ in 0..2 { tab.click("Previous month") }
  (date, weekday) = each(("1 January", "Fri"), ("4 January", "Mon"), ("31 January", "Sun"))
  expect tab.bounding_box("{date} 2027, 0 stars").x
    == tab.bounding_box(css(".weekday", text: weekday)).x
}

test "the calendar opens on the night that's on screen, and marks it apart from today's" {
  tab = open_page(address: "/?date=2027-02-10")
  open_calendar(tab)
  current = css("dialog [aria-current=true]")
  expect tab.texts(css(".pager h3")) == ["February 2027"] and tab.count(current) == 1
  expect tab.name_of(current) == "10 February 2027, 0 stars" and tab.is_focused(current)
  tab.click("Next month")
  expect tab.name_of(css(".today button")) == "1 March 2027, 0 stars" and tab.count(current) == 0
}
