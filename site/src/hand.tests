import test_tabs { BrowserTab, css, open_tab, wait }
import ./moves
import ./night { Night }
import ./plans
import ./player {
  chosen_gap, descend, drag_away_and_back, drag_tile, open_calendar, open_page, rack, store_diary,
  stored_text, type_keys, word,
}

with test_tabs

test "a tile is dragged into the word, along it, and out again" {
  tab = open_tab("/")
  drag_tile(tab, "Lay P", "Gap 4")
  drag_tile(tab, "Lay I", "Gap 1")
  expect word(tab) == "I..P.."
  drag_tile(tab, "Take P from place 4", "Take I from place 1")
  expect word(tab) == "P..I.."
  drag_tile(tab, "Lay O", "Take I from place 4")
  expect word(tab) == "P..O.." and rack(tab) == "ILL"
  drag_tile(tab, "Take P from place 1", css(".advice"))
  expect word(tab) == "...O.." and rack(tab) == "PILL"
}

test "dragging a letter of a finished word doesn't carry it back" {
  tab = open_tab("/")
  descend(tab)
  type_keys(tab, "nod")
  drag_tile(tab, "Carry N back", "Carry D back")
  expect word(tab) == "DON"
}

test "a tile that's held while a dream opens isn't dropped in that dream" {
  tab = open_tab("/")
  wait(1s)
  tab.hover("Lay P")
  tab.pointer_down()
  tab.hover("Gap 3")
  expect tab.count(css(".held")) == 1
  tab.press_in(css(".game"), "enter")
  tab.hover("Gap 3")
  tab.pointer_up()
  expect word(tab) == "....." and tab.count(css(".held")) == 0
}

test "Esc puts a dragged tile back, and leaves the dream only when it's pressed again" {
  tab = open_tab("/")
  descend(tab)
  type_keys(tab, "nodo")
  wait(1s)
  tab.hover("Carry W back")
  tab.pointer_down()
  tab.hover("Carry D back")
  tab.press("escape")
  tab.pointer_up()
  expect word(tab) == "WOOD" and tab.texts(css(".tile.borrowed")) == ["O"]
  expect tab.count(css("dialog")) == 0
  tab.press("escape")
  tab.click("Leave")
  expect word(tab) == "WORL."
}

// The first night at some depth, with a tile in the word and one on the rack. The last word is
// finished, so a stray press would carry a letter back.
fn open_to_touch(depth: Int) -> BrowserTab {
  tab = open_page(pointer: :finger, is_still: true, has_sound: true)
  descend(tab, to: depth)
  type_keys(tab, ["p", "w", "w", "nod"][depth])
  wait(1s)
  tab
}

const laid_tile = ".tile[data-slot='0']"
const racked_tile = ".tile:last-child"

type CallOff = escape_before_moving | escape_over_the_word | escape_off_the_board | interruption

fn drag_and_call_off(tab: BrowserTab, tile: Str, way: CallOff) {
  if way is :interruption {
    tab.finger_down(tile, 10.0, 10.0)
    wait(1s)
    tab.finger_move(css(".surface"), 200.0, 30.0)
    return tab.cancel_touch()
  }

  tab.hover(tile)
  tab.pointer_down()
  if way is :escape_over_the_word { tab.point_at(css(".surface"), 200.0, 30.0) }
  if way is :escape_off_the_board { tab.hover(css(".advice")) }
  tab.press("escape")
  tab.pointer_up()
}

test "a drag that's called off makes no move, whatever the tile, the room and the way" {
  set_time_limit(120s)
  tab = open_to_touch(each(0..=3))
  before = (tab.screen(), stored_text(tab))
  for tile in [laid_tile, racked_tile] {
    for way in CallOff.all {
      drag_and_call_off(tab, css(tile), way)
      wait(1s)
      expect (tab.screen(), stored_text(tab)) == before and tab.count(css(".held")) == 0
    }
  }
}

test "a tile isn't dropped in a dream that another tab has opened unheard" {
  tab = open_tab("/")
  type_keys(tab, "p")
  store_diary(tab, `{"entries":[[1,{"moves":[{"dream":5}]}]]}`, is_heard: false)
  drag_tile(tab, "Take P from place 1", "Gap 3")
  expect word(tab) == "....."
}

test "a double click carries one letter, and leaves the room above alone" {
  tab = open_tab("/")
  descend(tab)
  type_keys(tab, "nod")
  wait(1s)
  tab.double_click("Carry D back")
  expect word(tab) == "WODD"
}

test "a finger taps a tile, and a touch that's interrupted leaves it where it was" {
  tab = open_page(pointer: :finger, has_sound: true)
  tab.tap("Lay P")
  wait(1s)
  tab.finger_down("Lay I", 10.0, 10.0)
  wait(1s)
  tab.finger_move("Gap 3", 10.0, 10.0)
  expect tab.count(css(".held")) == 1
  tab.cancel_touch()
  expect word(tab) == "P....." and tab.count(css(".held")) == 0
  wait(1s)
  tab.tap("Lay I")
  expect word(tab) == "PI...."
}

test "a tap that lasts a quarter of a second lays its tile" {
  tab = open_to_touch(0)
  tab.finger_down("Lay I", 10.0, 10.0)
  wait(250ms)
  tab.finger_up()
  expect word(tab) == "PI...."
}

type Tap = finger(rest: Duration, slip: F64) | mouse(slip: F64)

fn tap_unsteadily(tab: BrowserTab, tile: Str, how: Tap) {
  box = tab.bounding_box(tile)
  (x, y) = (box.x + 12.0, box.y + 12.0)
  match how {
    :finger(rest, slip) => {
      tab.finger_down(css(".game"), x, y)
      wait(rest)
      tab.finger_move(css(".game"), x + slip, y)
      tab.finger_up()
    }
    :mouse(slip) => {
      tab.point_at(css(".game"), x, y)
      tab.pointer_down()
      tab.point_at(css(".game"), x + slip, y)
      tab.pointer_up()
    }
  }

  wait(1s)
}

test "a press that stays in place lays, takes out and carries, even if it's slow or unsteady" {
  set_time_limit(120s)
  how = each(Tap.finger(50ms, 0.0), :finger(400ms, 0.0), :finger(400ms, 8.0), :mouse(8.0))
  tab = open_to_touch(2)
  tap_unsteadily(tab, "Lay O", how)
  expect word(tab) == "WO.."
  tap_unsteadily(tab, "Take W from place 1", how)
  expect word(tab) == ".O.."
  type_keys(tab, "wod")
  tab.press("enter")
  type_keys(tab, "nod")
  wait(1s)
  tap_unsteadily(tab, "Carry O back", how)
  expect word(tab) == "WOOD"
}

test "a tile that's dragged away and back again hasn't been tapped" {
  tab = open_to_touch(3)
  drag_away_and_back(tab, "Carry N back")
  expect word(tab) == "NOD"
}

test "a finger that strays before its tile lifts, and comes back, neither taps nor drags" {
  tab = open_to_touch(0)
  before = stored_text(tab)
  tab.finger_down(css(laid_tile), 10.0, 10.0)
  for x in [22.0, 10.0] { tab.finger_move(css(laid_tile), x, 10.0) }
  wait(1s)
  tab.finger_up()
  expect word(tab) == "P....." and stored_text(tab) == before
}

test "a second finger doesn't turn a drag into a tap" {
  tab = open_to_touch(0)
  tab.finger_down("Lay I", 10.0, 10.0)
  wait(1s)
  tab.finger_move("Gap 4", 10.0, 10.0)
  tab.finger_down("Lay O", 10.0, 10.0, finger: 2)
  tab.finger_up(finger: 2)
  tab.finger_up()
  expect word(tab) == "P..I.."
}

test "two thumbs' taps both count, though the second comes down before the first is lifted" {
  tab = open_to_touch(0)
  tab.finger_down("Lay I", 10.0, 10.0)
  tab.finger_down("Lay O", 10.0, 10.0, finger: 2)
  wait(each(20ms, 1s))
  tab.finger_up()
  tab.finger_up(finger: 2)
  expect word(tab) == "PIO..."
}

fn tap_at(tab: BrowserTab, x: F64, y: F64) {
  tab.finger_down(css(".game"), x, y)
  wait(40ms)
  tab.finger_up()
  wait(150ms)
}

test "a double tap is known by where its tile was, and not by how near its taps are" {
  tab = open_to_touch(3)
  box = tab.bounding_box("Carry O back")
  (left, right, y) = (box.x + 4.0, box.x + box.width - 4.0, box.y + box.height / 2.0)
  for x in [left, right] { tap_at(tab, x, y) }
  expect word(tab) == "WOOD"
  wait(500ms)
  tap_at(tab, right, y)
  expect word(tab) == "WORLO"

  wait(1s)
  (r, l) = (tab.bounding_box("Take R from place 3"), tab.bounding_box("Take L from place 4"))
  for x in [r.x + r.width - 1.0, l.x + 1.0] { tap_at(tab, x, y) }
  expect word(tab) == "WO..O"
}

test "neither tap of a double tap goes on to press the gap that takes its tile's place" {
  tab = open_to_touch(0)
  tab.click("Clear")
  var night = Night(plans.numbered[0])
  for _ in 0..3 {
    tab.press("enter")
    expect moves.play(edit night, :dream(0))
  }

  for letter in night.current.riddle.answer { tab.press("{Char(letter)}") }
  wait(1s)
  box = tab.bounding_box(css(".tile[data-slot='2']"))
  for _ in 0..2 {
    tap_at(tab, box.x + box.width - 4.0, box.y + box.height / 2.0)
    expect word(tab).ends_with("...") and chosen_gap(tab) == "Gap 2"
  }

  wait(500ms)
  tap_at(tab, box.x + box.width - 4.0, box.y + box.height / 2.0)
  expect chosen_gap(tab) == "Gap 4"
}

test "Enter presses a tile that has the focus, but dreams after a tap on one" {
  tab = open_to_touch(0)
  tab.press_in("Lay I", "enter")
  expect word(tab) == "PI...."
  tab.finger_down("Lay O", 10.0, 10.0)
  tab.finger_up()
  expect word(tab) == "PIO..."
  tab.press("enter")
  expect word(tab) == "....."
}

test "a double tap on a night in the calendar doesn't lay the tile that takes its place" {
  tab = open_to_touch(0)
  tab.resize(360, 600)
  tile = tab.bounding_box("Lay I")
  open_calendar(tab)
  for _ in 0..2 { tab.click("Previous month") }
  wait(1s)
  date = tab.bounding_boxes(css(".dates button")).first_where(box => box.overlaps(tile))
    else panic("the calendar covers the rack")
  x = (max(tile.x, date.x) + min(tile.x + tile.width, date.x + date.width)) / 2.0
  y = (max(tile.y, date.y) + min(tile.y + tile.height, date.y + date.height)) / 2.0
  dialog = tab.bounding_box(css("dialog"))
  tab.finger_down(css("dialog"), x - dialog.x, y - dialog.y)
  tab.finger_up()
  wait(150ms)
  tap_at(tab, x, y)
  expect tab.count(css("dialog")) == 0 and word(tab) == "......"
  wait(500ms)
  tap_at(tab, x, y)
  expect word(tab) != "......"
}
