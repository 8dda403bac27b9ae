// "Tonight", and what the device's clock and time zone do to it.
import clock { FakeClock }
import test_tabs { css, wait }
import ./player {
  answer_riddles, awards, honolulu, is_tonight_marked, london, night_name, night_of, open_page,
  rack, riddle, type_keys, wait_until, word,
}

with test_tabs

test "a newcomer sees night 1, and Tonight is marked until they've woken from today's" {
  tab = open_page()
  expect night_name(tab) == "Night 1" and is_tonight_marked(tab)
  tab.click("Tonight")
  expect night_name(tab) == "1 Mar 2027" and riddle(tab) == "The tree that weeps by the river"
  expect is_tonight_marked(tab) and tab.count(css(".welcome")) == 0
  answer_riddles(tab, night_of("03-01"))
  expect awards(tab) == ["Woke up", "3 dreams, par 3", "0 whispers"]
  expect not is_tonight_marked(tab)
  tab.click("Play again")
  expect not is_tonight_marked(tab)
}

test "Tokyo has London's night, and the same keys open the same dreams" {
  set_time_limit(120s)
  (here, there) = (open_page(zone: london), open_page(zone: "Asia/Tokyo", browser: "tokyo"))
  for tab in [here, there] { tab.click("Tonight") }
  for answer in ["willow", "igloo", "gold"] {
    expect here.screen() == there.screen()
    for tab in [here, there] {
      type_keys(tab, answer)
      tab.press("enter")
    }
  }

  expect here.screen() == there.screen() and word(there) == "..."
}

test "Tonight is the device's own date" {
  (zone, date) = each((honolulu, "28 Feb 2027"), ("Pacific/Kiritimati", "1 Mar 2027"))
  tab = open_page(zone: zone)
  tab.click("Tonight")
  expect night_name(tab) == date
}

test "Tonight is marked again at local midnight, and the morning on screen stays" {
  tab = open_page(zone: "Asia/Kathmandu")  // This is five and three quarter hours ahead.
  tab.click("Tonight")
  answer_riddles(tab, night_of("03-01"))
  wait_until("03-01T18:14")
  wait(59s)
  expect not is_tonight_marked(tab)
  wait(2s)
  expect is_tonight_marked(tab) and night_name(tab) == "1 Mar 2027"
  expect tab.is_visible("Good morning")
}

test "midnight leaves a dream on screen, and Tonight then opens the new date with nothing laid" {
  tab = open_page()
  wait_until("03-01T23:59")
  tab.click("Tonight")
  type_keys(tab, "willow")
  tab.press("enter")
  type_keys(tab, "i")
  before = (riddle(tab), word(tab), rack(tab))
  wait(2m)
  expect (riddle(tab), word(tab), rack(tab)) == before and word(tab) == "I...."
  tab.click("Tonight")
  expect night_name(tab) == "2 Mar 2027" and word(tab) == "......"
}

test "a change of time zone keeps the night on screen, with its moves" {
  first = open_page(zone: london)
  first.click("Tonight")
  type_keys(first, "w")
  first.close()
  tab = open_page(zone: honolulu)
  expect night_name(tab) == "1 Mar 2027" and word(tab) == "W....."
  tab.click("Tonight")
  expect night_name(tab) == "28 Feb 2027" and word(tab) == "......"
}

test "a night that comes round again keeps its own progress" {
  first = open_page()
  first.click("Tonight")
  type_keys(first, "w")
  first.close()
  wait_until("08-30T09:00")
  tab = open_page()
  tab.click("Tonight")
  expect night_name(tab) == "30 Aug 2027" and riddle(tab) == "The tree that weeps by the river"
  expect word(tab) == "......"
}

const two_minutes_before_2027 = 1_798_761_480_000

test "there's no Tonight until 2027" with Clock = FakeClock { ms: two_minutes_before_2027 } {
  tab = open_page()
  expect not tab.is_visible("Tonight")
  wait(2m)
  tab.click("Tonight")
  expect night_name(tab) == "1 Jan 2027"
}
