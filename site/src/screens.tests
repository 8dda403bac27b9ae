// What's in sight without scrolling. A touch screen has larger buttons and text than a mouse gets.
import random
import test_tabs { BrowserTab, css }
import ./plans
import ./player {
  Pointer, descend, expect_in_sight, night_of, open_page, save_finished, type_keys, wake_up,
}

with test_tabs

fn expect_to_fit(tab: BrowserTab, pointer: Pointer, screens: [(Int, Int)]) {
  for (width, height) in screens {
    tab.resize(width, height)
    expect_in_sight(tab, width, height)
    if pointer is :finger {
      expect tab.bounding_boxes(css(".controls button")).all(box => box.height >= 44.0)
    }
  }
}

const phones_and_tablets: List<(Int, Int)> = [
  (360, 640), (375, 667), (390, 740), (600, 960), (768, 1024), (810, 1080), (740, 360),
]

test "night 1 is in sight on phones and tablets, at bedtime, in a dream and in the morning" {
  set_time_limit(120s)
  pointer = each(Pointer.all)
  tab = open_page(pointer: pointer, is_still: true)
  expect_to_fit(tab, pointer, phones_and_tablets)
  descend(tab, to: 1)
  expect tab.count(css(".riddle, .gap, .tile, .advice, .controls button")) == 1 + 5 + 8 + 1 + 5
  expect_to_fit(tab, pointer, phones_and_tablets)
  wake_up(tab, from: 1)
  expect tab.is_visible("Good morning")
  expect_to_fit(tab, pointer, phones_and_tablets)
}

// The screens that are promised room: a phone on its side, and upright ones from 360×640. The
// layout changes at 640 and 672 pixels, so those have the least to spare. The rest are drawn.
fn promised_screens(seed: Int) -> List<(Int, Int)> {
  var rng = random.new(seed)
  var screens: List<(Int, Int)> = [
    (740, 360), (360, 640), (360, 673), (640, 640), (640, 673), (641, 641), (641, 673),
  ]
  for _ in 0..12 {
    width = 360 + rng.below(1 + rng.below(1000))
    screens.push((width, max(width, 640) + rng.below(1 + rng.below(600))))
  }

  screens
}

test "the longest clue, the longest advice and the longest journal fit every promised screen" {
  set_time_limit(120s)
  pointer = each(Pointer.all)
  tab = open_page(pointer: pointer, is_still: true)
  descend(tab, to: 1)
  type_keys(tab, "prowl")
  expect_to_fit(tab, pointer, promised_screens(1))

  dated = List.filled_by(182, day => plans.numbered(plans.first_day + day)).filter_map(plan => plan)
  wordiest = dated.max_by(plan => plan.riddle.clue.size) else panic("there are dated nights")
  save_finished(tab, wordiest)
  tab.click("Play again")
  expect_to_fit(tab, pointer, promised_screens(2))
  tab.press("enter")
  expect_to_fit(tab, pointer, promised_screens(3))

  for plan in [plans.all[27], night_of("02-28")] {
    save_finished(tab, plan)
    expect_to_fit(tab, pointer, promised_screens(plan.number))
  }
}
