// What's in sight without scrolling. A touch screen has larger buttons and text than a mouse gets.
import test_tabs { BrowserTab, css, open_blank_tab }
import ./player { expect_in_sight, type_word }

with test_tabs

type Pointer = finger | mouse

fn open_for(pointer: Pointer) -> BrowserTab {
  tab = open_blank_tab()
  if pointer is :finger { tab.add_touch_screen() }
  tab.set_reduced_motion(true)
  tab.store(:local, "sound", "false")
  tab.visit("/")
  tab
}

fn expect_to_fit(tab: BrowserTab, pointer: Pointer, screens: [(Int, Int)]) {
  for (width, height) in screens {
    tab.resize(width, height)
    expect_in_sight(tab, width, height)
    if pointer is :finger {
      expect tab.bounding_boxes(css(".controls button")).all(box => box.height >= 44.0)
    }
  }
}

const phones_and_tablets: List<(Int, Int)> = [
  (360, 640), (375, 667), (390, 740), (600, 960), (768, 1024), (810, 1080), (740, 360),
]

test "night 1 is in sight on phones and tablets, at bedtime, in a dream and in the morning" {
  set_time_limit(120s)
  pointer = each(Pointer.all)
  tab = open_for(pointer)
  expect_to_fit(tab, pointer, phones_and_tablets)
  type_word(tab, "pillow")
  tab.press("enter")
  expect tab.count(css(".riddle, .gap, .tile, .advice, .controls button")) == 1 + 5 + 8 + 1 + 5
  expect_to_fit(tab, pointer, phones_and_tablets)
  for answer in ["world", "wood"] {
    type_word(tab, answer)
    tab.press("enter")
  }

  type_word(tab, "nododw")
  expect tab.is_visible("Good morning")
  expect_to_fit(tab, pointer, phones_and_tablets)
}
