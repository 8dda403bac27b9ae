// What a reload brings back, from a diary that's sound or damaged, and after saves that the browser
// has refused.
import json
import random
import test_tabs { BrowserTab, css, open_tab, wait }
import time { DayNumber }
import ./diary { Diary }
import ./letters
import ./plans { Plan }
import ./player {
  answer_riddles, chosen_gap, descend, go_to, night_name, night_of, notices, open_calendar,
  open_page, riddle, store_diary, stored_diary, stored_text, type_keys, wake_up, word,
}

with test_tabs

test "a reload keeps the sleeper in the same dream" {
  tab = open_tab("/")
  descend(tab)
  type_keys(tab, "n")
  before = tab.screen()
  tab.reload()
  expect tab.screen() == before and word(tab) == "N.." and chosen_gap(tab) == "Gap 2"
  type_keys(tab, "ododw")
  expect tab.is_visible("3 dreams, par 3")
}

test "each night keeps its place, and the last one played is reopened" {
  tab = open_tab("/")
  type_keys(tab, "pil")
  go_to(tab, "Night 3, 0 stars")
  tab.reload()
  expect riddle(tab) == "It whistles when it's time for tea" and tab.is_visible("Night 3")
  go_to(tab, "Night 1, 0 stars, begun")
  type_keys(tab, "lo")
  expect word(tab) == "PILLO."
}

test "a damaged diary opens the first night" {
  tab = open_page(diary: each("nonsense", `{"last_night":99,"entries":[]}`), has_sound: true)
  type_keys(tab, "pillow")
  expect word(tab) == "PILLO."
}

test "one bad entry starts the diary afresh, with no notice, and the old text is kept" {
  damaged = `{"last_night":2,"entries":[[1,{"stars":3}],[2,{"stars":4}]]}`
  tab = open_page(diary: damaged)
  expect night_name(tab) == "Night 1" and notices(tab) == "" and not tab.is_visible("Dismiss")
  type_keys(tab, "p")
  tab.reload()
  expect word(tab) == "P....." and tab.stored(:local, "diary.unread") == damaged
  open_calendar(tab)
  expect tab.is_visible("Night 1, 0 stars, begun")
}

test "saved moves that break the rules are passed over" {
  played = `["abandon",{"carry":0},{"lift":77},{"dream":5},{"carry":0},"abandon",{"lay":[1,0]}]`
  tab = open_page(
    diary: `{"last_night":1,"entries":[[1,{"stars":0,"moves":` + played + `}]]}`,
    has_sound: true,
  )
  expect word(tab) == "P....."
}

test "saved moves that come after waking are passed over too" {
  tab = open_tab("/")
  wake_up(tab)
  saved = stored_text(tab)
  expect saved.contains(`{"carry":0}]`)
  store_diary(tab, saved.replace(`{"carry":0}]`, `{"carry":0},"clear"]`))
  tab.reload()
  expect tab.is_visible("Good morning")
}

test "the game goes on when nothing can be saved" {
  tab = open_tab("/")
  tab.set_storage_full(true)
  wake_up(tab)
  expect tab.is_visible("Good morning")
}

test "moves that couldn't be saved are saved with the next one that can" {
  tab = open_tab("/")
  type_keys(tab, "p")
  tab.set_storage_full(true)
  type_keys(tab, "il")
  tab.set_storage_full(false)
  type_keys(tab, "l")
  tab.reload()
  expect word(tab) == "PILL.."
}

test "a reload loses the moves that were refused, unless an Undo has saved them" {
  (is_undone, reloaded) = each((false, "PI...."), (true, "PIL..."))
  tab = open_page()
  type_keys(tab, "pi")
  tab.set_storage_full(true)
  type_keys(tab, "ll")
  tab.set_storage_full(false)
  if is_undone { tab.click("Undo") }
  tab.reload()
  expect word(tab) == reloaded
}

test "storage that's cleared gets an open tab's stars back" {
  tab = open_page()
  wake_up(tab)

  // If the tab heard of this, it would follow the empty diary back to the night's start.
  for key in tab.stored_keys(:local) { tab.store(:local, key, none, is_heard: false) }
  tab.click("Next night")
  type_keys(tab, "a")
  tab.reload()
  expect night_name(tab) == "Night 2" and word(tab) == "A....."
  open_calendar(tab)
  expect tab.is_visible("Night 1, 3 stars") and tab.is_visible("Night 2, 0 stars, begun")
}

const fourth_of_january = "/?date=2027-01-04"

// Lays the rack's first tile, and returns the word that this makes.
fn lay_a_tile(tab: BrowserTab) -> Text {
  letter = tab.texts(css(".tile:not(.laid)"))[0]
  tab.press(letter.lower_ascii())
  expect word(tab).starts_with(letter)
  word(tab)
}

fn lay_a_tile_in_another_tab(address: Str) -> Text {
  tab = open_page(address: address)
  laid = lay_a_tile(tab)
  tab.close()
  wait(1s)
  laid
}

fn word_of(tab: BrowserTab, address: Str) -> Text {
  tab.visit(address)
  word(tab)
}

test "a refused save doesn't stop later ones, though another tab has saved since" {
  tab = open_page()
  type_keys(tab, "pi")
  tab.set_storage_full(true)
  type_keys(tab, "l")
  if each(true, false) { tab.click("Dismiss") }
  tab.set_storage_full(false)
  laid = lay_a_tile_in_another_tab(fourth_of_january)
  type_keys(tab, "low ")
  wake_up(tab, from: 1)
  expect not tab.is_visible("Dismiss")
  tab.reload()
  expect night_name(tab) == "Night 1" and tab.is_visible("Good morning")
  open_calendar(tab)
  expect tab.is_visible("Night 1, 3 stars") and word_of(tab, fourth_of_january) == laid
}

test "a waking that was refused is saved from another night, beside another tab's move" {
  tab = open_page()
  tab.set_storage_full(true)
  wake_up(tab)
  expect tab.is_visible("Dismiss")
  tab.set_storage_full(false)
  laid_in_january = lay_a_tile_in_another_tab(fourth_of_january)
  go_to(tab, "Night 2, 0 stars")
  laid = lay_a_tile(tab)
  tab.reload()
  expect night_name(tab) == "Night 2" and word(tab) == laid
  go_to(tab, "Night 1, 3 stars")
  expect tab.is_visible("Good morning") and word_of(tab, fourth_of_january) == laid_in_january
}

test "a night that was only visited while storage was full keeps another tab's moves" {
  tab = open_page()
  tab.set_storage_full(true)
  tab.click("Tonight")
  go_to(tab, "Night 1, 0 stars")
  tab.set_storage_full(false)
  laid = lay_a_tile_in_another_tab("/?date=2027-03-01")
  type_keys(tab, "p")
  expect word_of(tab, "/?date=2027-03-01") == laid
}

test "refused moves replace another tab's in the same night, but not its stars or its date" {
  (first, second) = (open_page(), open_page())
  first.click("Tonight")
  first.set_storage_full(true)
  type_keys(first, "l")
  first.set_storage_full(false)
  second.click("Tonight")
  answer_riddles(second, night_of("03-01"))
  wait(1s)
  type_keys(first, "o")
  first.reload()
  expect word(first) == "LO...."
  open_calendar(first)
  expect first.is_visible("1 March 2027, 3 stars, on time, begun")
}

test "a move saves its tab's stars and dates again, if another tab's save has replaced them" {
  tab = open_page()
  tab.click("Tonight")
  answer_riddles(tab, night_of("03-01"))
  go_to(tab, "Night 1, 0 stars")
  store_diary(tab, json.encode(Diary {}), is_heard: each(true, false))
  wait(1s)
  type_keys(tab, "p")
  tab.reload()
  open_calendar(tab)
  expect tab.is_visible("1 March 2027, 3 stars, on time")
}

// A tab, and what its player has seen there.
data Seat {
  tab: BrowserTab,
  plan: Plan,
  stars: Map<Int, Int> = Map(),
  // The word that was left in each night whose moves were refused, unless another tab has saved
  // that night since.
  refused: Map<Int, Text> = Map(),
  // Every night whose moves were refused, and may yet replace another tab's.
  contested: Set<Int> = Set(),
}

fn is_morning(tab: BrowserTab) -> Bool { tab.is_visible("Good morning") }

fn letters_shown(tab: BrowserTab) -> Text {
  if is_morning(tab) { tab.texts(css(".journal h3"))[0] } else { word(tab).replace(".", "") }
}

fn letters_saved(diary: Diary, plan: Plan) -> Text {
  letters.capitals(diary.resume(plan).night.current.word())
}

fn make_a_move(tab: BrowserTab) {
  if is_morning(tab) {
    tab.click("Play again")
  } else if letters_shown(tab).size < 3 {
    tab.press(tab.texts(css(".tile:not(.laid)"))[0].lower_ascii())
  } else {
    tab.click("Clear")
  }

  wait(1s)
}

fn wake(edit seat: Seat, is_helped: Bool) {
  while not letters_shown(seat.tab).is_empty() { make_a_move(seat.tab) }
  if is_helped and seat.tab.is_enabled("Whisper") { seat.tab.click("Whisper") }
  answer_riddles(seat.tab, seat.plan)
  earned = seat.tab.count(css(".awards .earned"))
  seat.stars[seat.plan.number] = max(seat.stars.get(seat.plan.number) else 0, earned)
}

// What a move that had room has to leave in storage, given what was there before it.
fn expect_saved(seat: Seat, nights: [Plan], before: Diary, after: Diary) {
  expect after.last_night == seat.plan.number
  for plan in nights {
    earned = seat.stars.get(plan.number) else 0
    expect after.entry(plan.number).stars == max(before.entry(plan.number).stars, earned)
    day = DayNumber(plan.number)
    expect after.on_time.has(day)
      == (before.on_time.has(day) or (earned > 0 and plan.date() is not none))

    if plan == seat.plan {
      expect letters_saved(after, plan) == letters_shown(seat.tab)
    } else if seat.refused.get(plan.number) is some(left) {
      expect letters_saved(after, plan) == left
    } else if not seat.contested.has(plan.number) {
      expect after.entry(plan.number).history == before.entry(plan.number).history
    }
  }
}

test "a move that has room saves all that its tab has played, and keeps what others have saved" {
  set_time_limit(120s)
  var rng = random.new(each(1..=6))
  nights = [plans.numbered[0], plans.numbered[1], night_of("03-01")]
  names = ["Night 1", "Night 2", "1 March 2027"]
  var seats = List.filled_by(2, _ => Seat { tab: open_page(), plan: nights[0] })
  for step in 0..20 {
    // Storage is full for a spell, so that refused moves pile up in several nights.
    (turn, is_full) = (rng.below(2), step % 7 < 4 and rng.below(6) > 0)
    var seat = seats[turn]
    seat.tab.set_storage_full(is_full)
    before = stored_diary(seat.tab)
    if rng.below(3) > 0 {
      place = rng.below(nights.size)
      go_to(seat.tab, css("dialog [aria-label^='{names[place]},']"))
      seat.plan = nights[place]
    }

    make_a_move(seat.tab)
    if rng.below(4) == 0 { wake(edit seat, rng.below(2) == 0) }
    wait(1s)
    after = stored_diary(seat.tab)
    if is_full {
      seat.refused[seat.plan.number] = letters_shown(seat.tab)
      seat.contested.add(seat.plan.number)
    } else {
      expect_saved(seat, nights, before, after)
      seat.refused.clear()
      seat.contested.clear()
      seats[1 - turn].refused.retain((night, _) => after.entry(night) == before.entry(night))
    }

    seats[turn] = seat
  }
}
