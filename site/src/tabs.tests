// Tabs that share a diary, and follow each other's saves or miss them.
import test_tabs { open_tab, wait }
import ./player { go_to, store_diary, type_keys, wake_up, word }

with test_tabs

test "two tabs on one night take turns, without losing each other's moves" {
  (first, second) = (open_tab("/"), open_tab("/"))
  type_keys(first, "pi")
  wait(1s)
  type_keys(second, "ll")
  wait(1s)
  expect word(first) == "PILL.." and word(second) == "PILL.."
}

test "two tabs that play one night at once end up showing the same saved moves" {
  (first, second) = (open_tab("/"), open_tab("/"))
  for letter in ["p", "i", "l"] {
    first.press(letter)
    second.press("o")
    second.press("backspace")
  }

  wait(1s)
  expect word(first) == "PIL..." and word(second) == "PIL..."
  first.reload()
  expect word(first) == "PIL..."
}

test "a tab that has missed another's moves catches up, and doesn't play over them" {
  tab = open_tab("/")
  type_keys(tab, "pi")
  store_diary(tab, `{"last_night":3,"entries":[[1,{"moves":[{"dream":5}]}]]}`, is_heard: false)
  type_keys(tab, "l")
  expect word(tab) == "....."
  go_to(tab, "Night 1, 0 stars, begun")
  tab.reload()
  expect word(tab) == "....."
}

test "a missed save of another night doesn't undo a move in this one" {
  tab = open_tab("/")
  store_diary(
    tab,
    `{"last_night":3,"entries":[[3,{"stars":2,"moves":[{"dream":0}]}]]}`,
    is_heard: false,
  )
  type_keys(tab, "p")
  expect word(tab) == "P....."
  go_to(tab, "Night 3, 2 stars, begun")
  expect word(tab) == "....."
}

test "going to a night keeps the moves that another tab has made there" {
  tab = open_tab("/")
  store_diary(tab, `{"last_night":3,"entries":[[3,{"moves":[{"dream":0}]}]]}`, is_heard: false)
  go_to(tab, "Night 3, 0 stars")
  expect word(tab) == "....."
  tab.reload()
  expect word(tab) == "....."
}

test "playing again starts afresh, even after a missed save" {
  tab = open_tab("/")
  wake_up(tab)
  store_diary(tab, `{"last_night":3,"entries":[[1,{"moves":[{"dream":5}]}]]}`, is_heard: false)
  tab.click("Play again")
  expect word(tab) == "......"
  tab.reload()
  expect word(tab) == "......"
}
