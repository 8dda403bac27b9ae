// What's in sight without scrolling. A touch screen has larger buttons and text than a mouse gets.
import random
import test_tabs { BrowserTab, css, open_tab, wait }
import ./old_diaries { dream_of_world, seventh_then_first }
import ./plans
import ./player {
  Pointer, dated_nights, descend, night_of, open_night, open_page, save_finished, type_keys,
  wake_up, word,
}

with test_tabs

// Expects all that's needed to play to be wholly in a window of this size, without scrolling.
fn expect_in_sight(tab: BrowserTab, width: Int, height: Int) {
  for box in tab.bounding_boxes(css(".riddle, .advice, main button")) {
    expect box.x >= 0.0 and box.x + box.width <= F64(width)
    expect box.y >= 0.0 and box.y + box.height <= F64(height)
  }
}

fn expect_to_fit(tab: BrowserTab, pointer: Pointer, screens: [(Int, Int)]) {
  for (width, height) in screens {
    tab.resize(width, height)
    expect_in_sight(tab, width, height)
    if pointer is :finger {
      expect tab.bounding_boxes(css(".controls button")).all(box => box.height >= 44.0)
    }
  }
}

const phones_and_tablets: List<(Int, Int)> = [
  (360, 640), (375, 667), (390, 740), (600, 960), (768, 1024), (810, 1080), (740, 360),
]

test "night 1 is in sight on phones and tablets, at bedtime, in a dream and in the morning" {
  set_time_limit(120s)
  pointer = each(Pointer.all)
  tab = open_page(pointer: pointer, is_still: true)
  expect_to_fit(tab, pointer, phones_and_tablets)
  descend(tab, to: 1)
  expect tab.count(css(".riddle, .gap, .tile, .advice, .controls button")) == 1 + 5 + 8 + 1 + 5
  expect_to_fit(tab, pointer, phones_and_tablets)
  wake_up(tab, from: 1)
  expect tab.is_visible("Good morning")
  expect_to_fit(tab, pointer, phones_and_tablets)
}

// The screens that are promised room: a phone on its side, and upright ones from 360×640. The
// layout changes at 640 and 672 pixels, so those have the least to spare. The rest are drawn.
fn promised_screens(seed: Int) -> List<(Int, Int)> {
  var rng = random.new(seed)
  var screens: List<(Int, Int)> = [
    (740, 360), (360, 640), (360, 673), (640, 640), (640, 673), (641, 641), (641, 673),
  ]
  for _ in 0..12 {
    width = 360 + rng.below(1 + rng.below(1000))
    screens.push((width, max(width, 640) + rng.below(1 + rng.below(600))))
  }

  screens
}

test "the longest clue, the longest advice and the longest journal fit every promised screen" {
  set_time_limit(120s)
  pointer = each(Pointer.all)
  tab = open_page(pointer: pointer, is_still: true)
  descend(tab, to: 1)
  type_keys(tab, "prowl")
  expect_to_fit(tab, pointer, promised_screens(1))

  wordiest =
    dated_nights().max_by(plan => plan.riddle.clue.size) else panic("there are dated nights")
  save_finished(tab, wordiest)
  tab.click("Play again")
  expect_to_fit(tab, pointer, promised_screens(2))
  tab.press("enter")
  expect_to_fit(tab, pointer, promised_screens(3))

  for plan in [plans.numbered[27], night_of("02-28")] {
    save_finished(tab, plan)
    expect_to_fit(tab, pointer, promised_screens(plan.number))
  }
}

test "a phone shows every control without scrolling" {
  tab = open_tab("/")
  tab.resize(390, 740)
  descend(tab)
  expect not tab.overflows_horizontally(css("html"))
  box = tab.bounding_box("Leave dream")
  expect box.y + box.height <= 740.0
}

test "a small phone, upright or on its side, shows the whole puzzle whatever the advice" {
  set_time_limit(120s)
  (width, height) = each((360, 640), (740, 360))
  tab = open_page(is_still: true)
  tab.resize(width, height)
  expect_in_sight(tab, width, height)

  for key in "pillow prowl-----world wood z-nod".chars {
    type_keys(tab, "{key}")
    expect_in_sight(tab, width, height)
  }

  expect word(tab) == "NOD"
}

test "a small phone has room for the longest clues, as the riddle and above a dream" {
  set_time_limit(120s)
  (width, height) = each((360, 640), (740, 360))
  nights = plans.numbered + dated_nights()
  tab = open_night(nights.sorted_by(plan => -plan.riddle.clue.size)[each(0..3)].number)
  tab.set_reduced_motion(true)
  tab.resize(width, height)
  expect_in_sight(tab, width, height)
  tab.press("enter")
  expect_in_sight(tab, width, height)
}

test "Undo stays beside Dream this gap on the narrowest phone" {
  tab = open_tab("/")
  tab.resize(280, 653)
  expect tab.bounding_box("Undo").y == tab.bounding_box("Dream this gap").y
}

test "the welcome isn't printed over the room's name on a narrow phone" {
  tab = open_tab("/")
  tab.resize(320, 568)
  expect not tab.bounding_box(css(".welcome p")).overlaps(tab.bounding_box(css(".place")))
}

fn expect_no_overlaps(tab: BrowserTab) {
  wait(1s)
  boxes = tab.bounding_boxes(css("h1, h2, p, li, button, .nest"))
  for index, box in boxes {
    expect boxes[..index].filter(other => box.overlaps(other)) == []
  }

  expect not tab.overflows_horizontally(css("html"))
}

test "nothing is drawn over anything else, from bedtime to morning, on small screens or large" {
  set_time_limit(120s)
  (width, height) = each(
    (280, 653),
    (320, 568),
    (360, 640),
    (390, 740),
    (667, 375),
    (740, 360),
    (768, 1024),
    (1280, 720),
  )
  tab = open_tab("/")
  tab.set_reduced_motion(true)
  tab.resize(width, height)
  expect_no_overlaps(tab)
  descend(tab)
  expect_no_overlaps(tab)
  type_keys(tab, "nododw")
  expect_no_overlaps(tab)
}

test "a link's notice hides nothing that's needed to play on a small phone" {
  set_time_limit(120s)
  (width, height) = each((360, 640), (740, 360))
  tab = open_page()
  tab.resize(width, height)
  tab.visit("/?date=2026-12-31")
  notice = tab.bounding_box(css(".toast"))
  needed = tab.bounding_boxes(css(".riddle, .advice, main button"))
  expect needed.filter(box => box.overlaps(notice)) == []
}

// The sign shows if it's within the journal, and the list's foot isn't yet over it.
fn says_it_scrolls(tab: BrowserTab) -> Bool {
  sign = tab.bounding_box(css(".more"))
  list = tab.bounding_box(css(".journal ol"))
  sign.overlaps(tab.bounding_box(css(".journal")))
    and list.y + list.height > sign.y + sign.height + 1.0
}

test "a long journal says that it scrolls until its end is in sight, and leaves the buttons in sight" {
  set_time_limit(120s)
  (width, height) = each((390, 740), (360, 640), (740, 360), (1280, 720))
  tab = open_page(is_still: true)
  tab.resize(width, height)
  for plan in [plans.numbered[27], night_of("02-28")] {
    save_finished(tab, plan)
    expect_in_sight(tab, width, height)
    expect says_it_scrolls(tab)
    tab.scroll_by(css(".journal"), 0.0, 2000.0)
    (journal, last) =
      (tab.bounding_box(css(".journal")), tab.bounding_box(css(".journal li:last-child")))
    expect not says_it_scrolls(tab) and last.y + last.height <= journal.y + journal.height
  }
}

test "a short journal doesn't say that it scrolls" {
  tab = open_page(is_still: true)
  tab.resize(390, 740)
  save_finished(tab, plans.numbered[0])
  expect not says_it_scrolls(tab)
}

test "an old game's riddle, word, rack, advice and buttons are all in sight on a small phone" {
  set_time_limit(120s)
  (width, height) = each((360, 640), (740, 360))
  tab = open_page(diary: each(seventh_then_first, dream_of_world))
  tab.resize(width, height)
  expect tab.count(css(".riddle, .gap, .tile, .advice, .controls button")) == 1 + 5 + 8 + 1 + 5
  expect_in_sight(tab, width, height)
  tab.click("Undo")
  expect word(tab) == "PILLO."
}
