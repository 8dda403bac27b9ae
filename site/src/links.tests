import test_tabs
import ./letters
import ./player {
  answer_riddles, go_to, honolulu, london, night_name, night_of, notices, open_calendar, open_page,
  stored_text, type_keys, word,
}
import ./playthrough { Playthrough }
import ./routes
import ./score

with test_tabs

const first_of_march = "/?date=2027-03-01"

test "a dated night's result gives its date, and ends with a link that opens it for a friend" {
  set_time_limit(120s)
  tab = open_page()
  tab.click("Tonight")
  answer_riddles(tab, night_of("03-01"))
  tab.click("Copy result")
  (story, some(link)) = (tab.copied() else "").cut_last('\n') else panic("nothing was copied")
  expect story
    == "Dreams Within Dreams, 1 March 2027 ⭐⭐⭐\n🟨🟨🟨🟨🟨🟨\n💤🟨🟪🟪🟪🟪\n💤💤🟨🟪🟪🟪\n💤💤💤🟪🟪🟨"
  [scheme, "", host, query] = link.split('/').list() else panic("it isn't a whole address")
  expect scheme.starts_with("http") and host != "" and "/{query}" == first_of_march

  friend = open_page(address: "/{query}", browser: "friend")
  expect night_name(friend) == "1 Mar 2027" and word(friend) == "......" and notices(friend) == ""
}

test "no dated night's result has any of its words in it" {
  for day in 0..364 {
    plan = plans.with_number(plans.first_day + day) else panic("it has a night")
    played = Playthrough(plan, routes.plainest(plan))
    text = score.summary(played.night, score.of(played)).upper_ascii()
    words = played.night.current.memories().map(memory => memory.word) + [plan.riddle.answer]
    expect words.map(letters.capitals).filter(word => text.contains(word)) == []
  }
}

test "a reload stays on a link's night, or on the one that was gone to since" {
  tab = open_page(address: first_of_march)
  tab.reload()
  expect night_name(tab) == "1 Mar 2027"
  go_to(tab, "Night 4, 0 stars")
  type_keys(tab, "win")
  tab.reload()
  expect night_name(tab) == "Night 4" and word(tab) == "WIN..."
}

test "a link opens the visitor's own progress, and leaves their other nights alone" {
  tab = open_page(address: first_of_march)
  type_keys(tab, "wil")
  go_to(tab, "Night 1, 0 stars")
  type_keys(tab, "pil")
  tab.visit(first_of_march + "&from=a_friend")
  expect night_name(tab) == "1 Mar 2027" and word(tab) == "W.L..."
  go_to(tab, "Night 1, 0 stars, begun")
  expect word(tab) == "PIL..."
}

test "a link to a night that hasn't come says so, and doesn't count as opening it" {
  tab = open_page(address: first_of_march, zone: honolulu)
  expect night_name(tab) == "Night 1"
  expect notices(tab) == "The night of 1 March 2027 hasn't come yet."
  open_calendar(tab)
  expect tab.is_disabled("Next month")
  tab.reload()
  expect night_name(tab) == "Night 1" and notices(tab) == ""
}

test "a link opens a later date that has been opened before" {
  first = open_page(address: first_of_march, zone: london)
  go_to(first, "Night 4, 0 stars")
  first.close()
  expect night_name(open_page(address: first_of_march, zone: honolulu)) == "1 Mar 2027"
}

test "a link with a bad date opens the page as usual, says why, and saves nothing" {
  unreadable = "That link's date can't be read."
  (date, reason) = each(
    ("2027-02-30", unreadable),
    ("", unreadable),
    ("4", unreadable),
    ("%E0%A4%A", unreadable),
    ("2026-12-31", "There's no night for 31 December 2026. They begin on 1 January 2027."),
    ("1970-01-05", "There's no night for 5 January 1970. They begin on 1 January 2027."),
    ("9999-12-31", "The night of 31 December 9999 hasn't come yet."),
  )
  tab = open_page(address: "/?date={date}")
  expect night_name(tab) == "Night 1" and notices(tab) == reason
  go_to(tab, "Night 4, 0 stars")
  type_keys(tab, "win")
  saved = stored_text(tab)
  tab.visit("/?date={date}")
  expect word(tab) == "WIN..." and notices(tab) == reason and stored_text(tab) == saved
}
