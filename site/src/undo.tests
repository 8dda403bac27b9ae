// The Undo button and its keys.
import json
import test_tabs { BrowserTab, css, wait }
import ./diary { Diary }
import ./plans
import ./player {
  answer_riddles, awards, chosen_gap, descend, drag_away_and_back, drag_tile, go_to, night_of,
  open_calendar, open_night, open_page, rack, riddle, store_diary, stored_text, type_keys,
  wait_until, wake_up, word,
}
import ./playthrough { Playthrough }
import ./routes

with test_tabs

fn undo(tab: BrowserTab, presses: Int = 1) {
  for _ in 0..presses { tab.click("Undo") }
}

// The first night, with WORLD's L carried back by a slip.
fn open_pillol() -> BrowserTab {
  tab = open_night(1)
  descend(tab)
  type_keys(tab, "nododl")
  expect word(tab) == "PILLOL"
  tab
}

fn expect_three_stars(tab: BrowserTab) {
  expect awards(tab) == ["Woke up", "3 dreams, par 3", "0 whispers"]
  expect tab.texts(css(".journal li")) == ["WORLD", "WOOD", "NOD"]
}

test "undoing a carry goes back to the finished dream, and costs no star" {
  tab = open_pillol()
  undo(tab)
  expect word(tab) == "WORLD" and rack(tab) == "PILT"
  expect tab.texts(css(".trail .letters")) == ["P I L L O ?"]
  tab.click("Carry W back")
  expect_three_stars(tab)
  tab.press("ctrl+z")
  expect_three_stars(tab)
  expect not tab.is_visible("Undo")
  wait(1s)
  tab.click("Play again")
  expect tab.is_disabled("Undo")
  open_calendar(tab)
  expect tab.is_visible("Night 1, 3 stars")
}

test "each press goes one move further, through a reload, back to the night's start" {
  tab = open_pillol()
  undo(tab, presses: 3)
  expect word(tab) == "NOD" and tab.is_visible("Carry O back")
  undo(tab, presses: 4)
  expect word(tab) == "WO.D" and chosen_gap(tab) == "Gap 3"
  tab.reload()
  expect word(tab) == "WO.D"
  undo(tab, presses: 9)
  expect word(tab) == "PILLO."
  undo(tab, presses: 5)
  expect word(tab) == "......" and rack(tab) == "OPILL" and tab.is_disabled("Undo")
  open_calendar(tab)
  expect tab.is_visible("Night 1, 0 stars")
}

test "quick taps in one place each undo a move, through every room of a small phone" {
  set_time_limit(120s)
  (width, height) = each((360, 640), (740, 360))
  tab = open_pillol()
  tab.resize(width, height)
  wait(1s)
  box = tab.bounding_box("Undo")
  tab.point_at(css(".game"), box.x + box.width / 2.0, box.y + box.height / 2.0)
  for _ in 0..20 {
    tab.pointer_down()
    tab.pointer_up()
  }

  expect word(tab) == "P....."
}

test "undoing Leave dream goes back to that dream, with its tiles" {
  tab = open_night(1)
  descend(tab)
  type_keys(tab, "nodo")
  tab.press("escape")
  tab.press("ctrl+z")
  expect tab.is_visible("1 carried letter would be lost.") and word(tab) == "WOOD"
  tab.click("Leave")
  expect word(tab) == "WORL."
  undo(tab)
  expect word(tab) == "WOOD" and rack(tab) == "RLEI" and tab.is_visible("Carry D back")
  tab.press("escape")
  expect tab.is_visible("1 carried letter would be lost.")
}

test "a refused letter and Backspace in an empty word aren't moves" {
  tab = open_night(1)
  tab.press("backspace")
  expect tab.is_disabled("Undo")
  type_keys(tab, "pizl")
  expect word(tab) == "PI.L.."
  undo(tab)
  expect word(tab) == "PI...." and chosen_gap(tab) == "Gap 4"
  undo(tab, presses: 2)
  expect word(tab) == "......" and tab.is_disabled("Undo")
  open_calendar(tab)
  expect tab.is_visible("Night 1, 0 stars")
}

test "the gap that was dreamed is chosen again, but after any other move the first is" {
  tab = open_night(1)
  type_keys(tab, "pizl")
  tab.press("enter")
  undo(tab)
  expect word(tab) == "PI.L.." and chosen_gap(tab) == "Gap 5"
  tab.click(each("Take L from place 4", "Clear", "Whisper"))
  undo(tab)
  expect word(tab) == "PI.L.." and chosen_gap(tab) == "Gap 3"
}

test "each night has its own moves to undo" {
  tab = open_night(1)
  type_keys(tab, "pil")
  go_to(tab, "Night 4, 0 stars")
  expect tab.is_disabled("Undo")
  type_keys(tab, "win")
  go_to(tab, "Night 1, 0 stars, begun")
  undo(tab)
  expect word(tab) == "PI...."
  go_to(tab, "Night 4, 0 stars, begun")
  expect word(tab) == "WIN..."
}

test "an undone whisper leaves the board, but costs its star until the night is played again" {
  tab = open_night(1)
  tab.click("Whisper")
  expect tab.texts(css(".gap")).join("") == "P"
  undo(tab)
  expect tab.texts(css(".gap")).join("") == "" and tab.is_disabled("Undo")
  tab.reload()
  wake_up(tab)
  expect tab.is_visible("1 whisper") and tab.count(css(".earned")) == 2
  tab.click("Play again")
  wake_up(tab)
  expect_three_stars(tab)
}

test "an undone dream shrinks out of the picture, and one that's reopened stays in it" {
  tab = open_night(1)
  tab.press("enter")
  undo(tab)
  expect tab.count(css(".bubble.closing")) == 1
  tab.press("enter")
  tab.press("escape")
  undo(tab)
  expect tab.count(css(".bubble")) == 1 and tab.count(css(".bubble.closing")) == 0
}

test "Ctrl+Z and ⌘Z undo, and an undone dream isn't in the journal" {
  keys = each("ctrl+z", "meta+z")
  tab = open_night(1)
  descend(tab, to: 1)
  type_keys(tab, "trillt")
  expect word(tab) == "PILLOT"
  for _ in 0..6 { tab.press(keys) }
  expect word(tab) == "....." and riddle(tab) == "The whole wide one goes round once a day"
  wake_up(tab, from: 1)
  expect_three_stars(tab)
}

test "the keys for redo, and other shortcuts, do nothing" {
  tab = open_night(1)
  type_keys(tab, "pi")
  tab.press(each("ctrl+shift+z", "meta+shift+z", "ctrl+y", "ctrl+alt+z", "alt+z", "ctrl+l"))
  expect word(tab) == "PI...."
}

test "a Ctrl+Z that's held down undoes one move" {
  tab = open_night(1)
  type_keys(tab, "pil")
  for key in ["ctrl", "z"] { tab.key_down(key) }
  for _ in 0..3 { tab.key_repeat("z") }
  expect word(tab) == "PI...."
}

test "Ctrl+Z does nothing while a dialog is open, wherever the focus has gone" {
  set_time_limit(120s)
  tab = open_night(1)
  tab.set_reduced_motion(true)  // This needs Chromium, which moves the focus as a browser does.
  type_keys(tab, "pil")
  tab.click(each("How to play", "Night 1"))
  match each(0..4) {
    0 => {}
    1 => tab.click(css("dialog footer p, dialog .keys"))
    2 => for _ in 0..3 { tab.press("shift+tab") }
    else => {
      tab.point_at(css("dialog"), -40.0, 40.0)
      tab.pointer_down()
    }
  }

  tab.press("ctrl+z")
  expect tab.count(css("dialog")) == 1 and word(tab) == "PIL..."
}

test "Ctrl+Z does nothing in the calendar after a press on a date that's still to come" {
  tab = open_night(1)
  type_keys(tab, "pil")
  open_calendar(tab)
  tab.point_at(css(".dates > div:last-child"), 10.0, 10.0)
  tab.pointer_down()
  tab.pointer_up()
  tab.press("ctrl+z")
  expect tab.count(css("dialog")) == 1 and word(tab) == "PIL..."
}

test "Enter presses Undo again if it was reached by the keyboard, but dreams after a click on it" {
  tab = open_night(1)
  type_keys(tab, "pill")
  tab.focus("Undo")
  for _ in 0..2 { tab.press("enter") }
  expect word(tab) == "PI...."
  undo(tab, presses: each(1, 2))
  tab.press("enter")
  expect word(tab) == "....."
}

test "a drag is one move, and so is Clear, even after a reload" {
  tab = open_night(1)
  type_keys(tab, "pil")
  drag_tile(tab, "Take P from place 1", "Take L from place 3")
  expect word(tab) == "LIP..."
  tab.click("Clear")
  tab.reload()
  for (earlier, gap) in [("LIP...", 4), ("PIL...", 4), ("PI....", 3)] {
    undo(tab)
    expect word(tab) == earlier and chosen_gap(tab) == "Gap {gap}"
  }

  // These take the drag's place in the history, but are each a move.
  type_keys(tab, "llo")
  undo(tab)
  expect word(tab) == "PILL.."
}

test "every kind of drag is undone by one press, which chooses the gap that it filled" {
  set_time_limit(120s)
  tab = open_night(1)
  type_keys(tab, "pil")
  drags: List<(Text, Text, Text, Int)> = [
    ("Take P from place 1", "Gap 5", ".IL.P.", 5),
    ("Take I from place 2", css(".advice"), "P.L...", 4),
    ("Lay O", "Gap 6", "PIL..O", 6),
    ("Lay O", "Take P from place 1", "OIL...", 4),
  ]
  for (from, to, dragged, gap) in drags {
    drag_tile(tab, from, to)
    expect word(tab) == dragged
    undo(tab)
    expect word(tab) == "PIL..." and rack(tab) == "OL" and chosen_gap(tab) == "Gap {gap}"
  }
}

test "swapping two tiles is a move, even if they have the same letter" {
  tab = open_page()
  type_keys(tab, "pill")
  drag_tile(tab, "Take L from place 3", "Take L from place 4")
  expect word(tab) == "PILL.."
  for earlier in ["PILL..", "PIL..."] {
    undo(tab)
    expect word(tab) == earlier
  }
}

test "a tile that's dragged back to where it was hasn't made a move" {
  tab = open_night(1)
  type_keys(tab, "pi")
  wait(1s)
  drag_away_and_back(tab, "Take P from place 1")
  drag_tile(tab, "Lay O", css(".advice"))
  expect word(tab) == "PI...."
  undo(tab)
  expect word(tab) == "P....." and chosen_gap(tab) == "Gap 2"
}

test "two tabs on one night undo each other's moves, and a drag in one is one move in the other" {
  (first, second) = (open_night(1), open_page())
  type_keys(first, "pil")
  drag_tile(first, "Take P from place 1", "Take L from place 3")
  wait(1s)
  undo(second)
  wait(1s)
  expect word(first) == "PIL..."

  // Each press counts, though the second tab has had no time to hear of the first.
  for tab in [first, second] { tab.press("ctrl+z") }
  wait(1s)
  first.reload()
  expect word(first) == "P....." and word(second) == "P....."
}

fn diary_of(played: Playthrough) -> Text {
  var diary = Diary {}
  diary.record(played, :visit)
  json.encode(diary)
}

test "Undo in a tab that has missed another's waking catches up, and takes nothing back" {
  tab = open_pillol()
  store_diary(
    tab,
    diary_of(Playthrough(plans.numbered[0], routes.plainest(plans.numbered[0]))),
    is_heard: false,
  )
  saved = stored_text(tab)
  undo(tab)
  expect_three_stars(tab)
  expect stored_text(tab) == saved
}

test "a tab that has missed another's Undo doesn't bring the move back" {
  tab = open_night(1)
  type_keys(tab, "pi")
  store_diary(tab, diary_of(Playthrough(plans.numbered[0], [:lay(1, 0)])), is_heard: false)
  type_keys(tab, "l")
  tab.reload()
  expect word(tab) == "P....."
}

test "a whisper that another tab has undone unheard still costs its star" {
  tab = open_night(1)
  store_diary(
    tab,
    diary_of(Playthrough(plans.numbered[0], [], undone_whispers: 1)),
    is_heard: false,
  )
  type_keys(tab, "p")
  expect word(tab) == "......"
  wake_up(tab)
  expect tab.is_visible("1 whisper")
}

test "undoing a date that's played again keeps its stars, and keeps it on time" {
  tab = open_page()
  tab.click("Tonight")
  answer_riddles(tab, night_of("03-01"))
  tab.click("Play again")
  type_keys(tab, "wi")
  wait_until("03-02T13:00")
  for _ in 0..3 { tab.press("ctrl+z") }
  tab.reload()
  expect word(tab) == "......" and tab.is_disabled("Undo")
  open_calendar(tab)
  expect tab.is_visible("1 March 2027, 3 stars, on time")
}

test "Undo works when nothing can be saved" {
  tab = open_night(1)
  type_keys(tab, "pi")
  tab.set_storage_full(true)
  type_keys(tab, "l")
  undo(tab, presses: 2)
  expect word(tab) == "P....."
}
