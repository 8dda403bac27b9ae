import clock { FakeClock }
import test_tabs { css, open_tab, wait }
import ./plans
import ./player {
  answer_riddles, awards, descend, night_name, night_of, open_page, riddle, save_finished,
  type_keys, wait_until, wake_up, word,
}

with test_tabs

test "the morning tells each dream, and the letter that it gave" {
  tab = open_tab("/")
  wake_up(tab)
  expect awards(tab) == ["Woke up", "3 dreams, par 3", "0 whispers"]
  expect tab.texts(css(".journal li")) == ["WORLD", "WOOD", "NOD"]
  expect tab.texts(css(".journal mark")) == ["W", "D", "O"]
  expect tab.attribute(css(".journal li:last-child"), "aria-level") == "3"

  tab.click("Copy result")
  expect tab.copied()
    == "Dreams Within Dreams, night 1 ⭐⭐⭐\n🟨🟨🟨🟨🟨🟨\n💤🟨🟪🟪🟪🟪\n💤💤🟪🟪🟪🟨\n💤💤💤🟪🟨🟪"
}

test "a word of the player's own beats par, and an abandoned dream costs only its whispers" {
  tab = open_tab("/")
  descend(tab)
  tab.click("Whisper")
  type_keys(tab, "nodo")
  tab.press("escape")
  tab.click("Leave")
  tab.click("Clear")
  type_keys(tab, "prowlw")
  expect tab.texts(css(".awards li")) == ["Woke up", "1 dream, par 3", "1 whisper"]
  expect awards(tab) == ["Woke up", "1 dream, par 3"]
  expect tab.texts(css(".journal .word")) == ["PROWL"] and tab.is_visible("your own word")
  tab.click("Copy result")
  expect tab.copied() == "Dreams Within Dreams, night 1 ⭐⭐\n🟨🟨🟨🟨🟨🟨\n💤🟦🟦🟦🟨🟦"
}

test "a wasted dream costs a star" {
  tab = open_tab("/")
  descend(tab)
  type_keys(tab, "nodn")
  tab.click("Take N from place 3")
  tab.press("enter")
  type_keys(tab, "nododw")
  expect tab.is_visible("4 dreams, par 3") and awards(tab) == ["Woke up", "0 whispers"]
}

test "a borrowed tile that's pushed out of the word still counts, and is in the journal" {
  tab = open_tab("/")
  descend(tab, to: 1)
  type_keys(tab, "trillt")
  wait(1s)
  tab.drag("Take O from place 5", "Take T from place 6")
  expect word(tab) == "PILLTO"
  tab.click("Clear")
  descend(tab, to: 1)
  type_keys(tab, "prowlw")
  expect tab.texts(css(".journal .word")) == ["TRILL", "PROWL"]
  expect tab.texts(css(".journal mark")) == ["T", "W"] and tab.is_visible("2 dreams, par 3")
}

test "the morning leads to the same night again, or to the next" {
  tab = open_tab("/")
  wake_up(tab)
  tab.click("Play again")
  expect word(tab) == "......" and riddle(tab) == "Full of feathers, and under your head"
  wake_up(tab)
  tab.press("enter")
  expect riddle(tab) == "It gets shorter the longer it burns"
  type_keys(tab, "candle")
  expect word(tab) == ".ANDLE"
}

test "tonight's morning shows the streak, and leads to the calendar" {
  tab = open_page()
  tab.click("Tonight")
  answer_riddles(tab, night_of("03-01"))
  expect tab.texts(css(".morning .runs")) == ["Streak 1 · Longest run 1"]
  expect tab.is_focused("Choose a night")
  tab.press("enter")
  tab.click("Night 2, 0 stars")
  type_keys(tab, "candle")
  tab.press("enter")
  expect word(tab) == "....."
}

test "a waking after midnight leads on to the new date" {
  tab = open_page()
  tab.click("Tonight")
  wait_until("03-02T00:10")
  answer_riddles(tab, night_of("03-01"))
  expect tab.texts(css(".morning .runs")) == ["Streak 1 · Longest run 1"]
  tab.click("Play tonight's")
  expect night_name(tab) == "2 Mar 2027" and word(tab) == "......"
}

test "night 28 and an earlier date lead to tonight's until it's woken from, and then to the calendar" {
  plan = each(plans.numbered[27], night_of("02-10"))
  tab = open_page()
  save_finished(tab, plan)
  expect tab.is_visible("Play tonight's")
  expect tab.count(css(".morning .runs")) == Int(plan.number != 28)
  save_finished(tab, night_of("03-01"))
  save_finished(tab, plan)
  tab.click("Choose a night")
  expect tab.is_visible("A month of nights")
  tab.click("Close")
  wait_until("03-02T00:00")
  tab.click("Play tonight's")
  expect night_name(tab) == "2 Mar 2027"
}

test "night 27 still leads to night 28" {
  tab = open_page()
  save_finished(tab, plans.numbered[26])
  tab.click("Next night")
  expect night_name(tab) == "Night 28"
}

test "before 2027, night 28 leads to the calendar"
    with Clock = FakeClock { ms: 1_790_000_000_000 } {
  tab = open_page()
  save_finished(tab, plans.numbered[27])
  tab.click("Choose a night")
  expect tab.is_visible("These begin on 1 January 2027.")
}

test "the pars of 22 to 28 February rise through the week" {
  (day, par) = each((22, 3), (23, 4), (24, 5), (25, 6), (26, 6), (27, 9), (28, 10))
  tab = open_page()
  save_finished(tab, night_of("02-{day}"))
  expect awards(tab) == ["Woke up", "{par} dreams, par {par}", "0 whispers"]
}

test "the last night's morning leads to tonight's" {
  set_time_limit(120s)
  tab = open_page(diary: `{"last_night":28,"entries":[]}`, has_sound: true)

  // Each word is an answer, then any letters to carry back. An arrow goes on from a refused last
  // letter to the word's first gap.
  route = "sunday> snail> sail lidli salt arttls salad seal seael nail innnad young> pony nappo gown newwgy"
  type_keys(tab, route)
  expect tab.is_visible("15 dreams, par 15")
  tab.click("Play tonight's")
  expect riddle(tab) == "The tree that weeps by the river"
}
