import test_tabs { BrowserTab, css, wait }
import ./player {
  advice, chosen_gap, descend, open_night, open_page, rack, store_diary, stored_text, type_keys,
  word,
}

with test_tabs

// The first night's WOOD, whose third letter has been carried from NOD.
fn open_wood() -> BrowserTab {
  tab = open_night(1)
  descend(tab)
  type_keys(tab, "nodo")
  wait(1s)
  tab
}

fn is_asking(tab: BrowserTab) -> Bool { tab.count(css("dialog")) == 1 }

test "Esc asks before a carried letter is lost, and a second Esc stays" {
  tab = open_wood()
  before = stored_text(tab)
  tab.press("escape")
  expect tab.texts(css("dialog h2, dialog p"))
    == ["Leave this dream?", "1 carried letter would be lost."]
  expect tab.texts(css("dialog button")) == ["Stay", "Leave"] and tab.is_focused("Stay")
  for key in ["w", "backspace", "left"] { tab.press(key) }
  expect is_asking(tab) and word(tab) == "WOOD"
  tab.press("escape")
  expect not is_asking(tab) and word(tab) == "WOOD" and stored_text(tab) == before
}

test "a carried letter on the rack is asked about too, but a dream with none is left at once" {
  tab = open_wood()
  tab.click("Clear")
  tab.click("Leave dream")
  expect tab.is_visible("1 carried letter would be lost.") and tab.is_focused("Stay")
  tab.click("Leave")
  expect not is_asking(tab) and word(tab) == "WORL." and chosen_gap(tab) == "Gap 5"
  expect tab.has_text(css(".place"), "depth 1 of 3")
  tab.press("escape")
  expect not is_asking(tab) and word(tab) == "PILLO." and rack(tab) == ""
  tab.reload()
  expect word(tab) == "PILLO."
}

test "the question counts the letters that this dream holds, and not the dreams behind them" {
  tab = open_wood()
  tab.press("w")
  tab.press("escape")
  expect word(tab) == "WORLW" and tab.is_visible("1 carried letter would be lost.")
  tab.click("Stay")
  tab.press("backspace")
  tab.press("enter")
  descend(tab, from: 2)
  type_keys(tab, "nodod")
  tab.press("escape")
  expect word(tab) == "WORLD" and tab.is_visible("2 carried letters would be lost.")
}

test "a letter that was carried into a room above isn't at stake" {
  tab = open_wood()
  tab.press("backspace")
  tab.press("enter")
  tab.press("escape")
  expect not is_asking(tab) and word(tab) == "WOO."

  // Nor is there anything to ask in the bedroom.
  type_keys(tab, "ddo")
  tab.press("escape")
  expect not is_asking(tab) and word(tab) == "PILLOO"
}

test "an Esc that's held down neither answers the question nor asks it again" {
  tab = open_wood()
  tab.set_reduced_motion(true)  // This needs Chromium, whose own dialogs close on any Esc.
  for should_ask in [true, false, true, false] {
    tab.key_down("escape")
    for _ in 0..3 {
      tab.key_repeat("escape")
      expect is_asking(tab) == should_ask and word(tab) == "WOOD"
    }

    tab.key_up("escape")
  }
}

test "the question is answered by the keyboard, and a held Enter doesn't answer it" {
  tab = open_wood()
  tab.set_reduced_motion(true)
  tab.focus("Leave dream")
  tab.key_down("enter")
  tab.key_repeat("enter")
  tab.key_up("enter")
  expect is_asking(tab)
  tab.press("tab")
  tab.press("enter")
  expect not is_asking(tab) and word(tab) == "WORL."
}

test "keys don't reach the game after the focus has left the question's buttons" {
  set_time_limit(120s)
  tab = open_wood()
  tab.click("Clear")
  tab.press("escape")
  before = (tab.screen(), chosen_gap(tab), stored_text(tab))
  if each(true, false) {
    tab.click(css("dialog h2"))
  } else {
    tab.point_at(css("dialog"), -40.0, -40.0)
    tab.pointer_down()
    tab.pointer_up()
  }

  for key in ["w", "z", "right", "backspace", "enter"] { tab.press(key) }
  expect (tab.screen(), chosen_gap(tab), stored_text(tab)) == before
  tab.press("escape")
  expect not is_asking(tab) and word(tab) == "...."
}

test "staying changes nothing, however it's asked and answered, and Enter still dreams" {
  set_time_limit(120s)
  tab = open_wood()
  tab.set_reduced_motion(true)
  tab.click("Clear")
  type_keys(tab, "wz")
  before = (tab.screen(), advice(tab), stored_text(tab))
  match each(0..3) {
    0 => tab.press("escape")
    1 => tab.click("Leave dream")
    else => tab.double_click("Leave dream")
  }

  expect is_asking(tab)
  wait(1s)
  match each(0..3) {
    0 => tab.press("escape")
    1 => tab.press("enter")
    else => tab.double_click("Stay")
  }

  expect (tab.screen(), advice(tab), stored_text(tab)) == before
  tab.press("enter")
  expect tab.texts(css(".trail .letters")).last() == "W ? · ·"
}

test "another tab's move closes the question, and the dream isn't left" {
  (key, after) = each(("backspace", "WOO."), ("d", "WORLD"))
  (first, second) = (open_wood(), open_page())
  first.press("escape")
  expect is_asking(first)
  second.press(key)
  wait(1s)
  expect not is_asking(first) and word(first) == after and word(second) == after
}

test "another tab that plays a different night leaves the question open" {
  (first, second) = (open_wood(), open_page())
  first.press("escape")
  second.click("Night 1")
  second.click("Night 2, 0 stars")
  second.press("a")
  wait(1s)
  first.click("Leave")
  expect word(first) == "WORL."
}

test "agreeing to leave one dream doesn't leave another that a tab has reached unheard" {
  tab = open_wood()
  carried = stored_text(tab).replace(`{"carry":1}]`, `{"carry":1},{"carry":3}]`)
  tab.press("escape")
  store_diary(tab, carried, is_heard: false)
  tab.click("Leave")
  expect not is_asking(tab) and word(tab) == "WORLD" and stored_text(tab) == carried
}

test "Esc doesn't lose a letter that another tab has carried unheard" {
  tab = open_night(1)
  descend(tab)
  type_keys(tab, "nod")
  carried = stored_text(tab).replace(`}],"stars"`, `},{"carry":1}],"stars"`)
  store_diary(tab, carried, is_heard: false)
  tab.press("escape")
  expect word(tab) == "WOOD" and stored_text(tab) == carried
}

test "the question can be answered when nothing can be saved" {
  tab = open_wood()
  tab.set_storage_full(true)
  tab.click("Clear")
  tab.press("escape")
  tab.click("Leave")
  expect word(tab) == "WORL."
}
