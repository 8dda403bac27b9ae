// What the page tests do and see, in a player's terms.
import json
import test_tabs { BrowserTab, css, open_blank_tab, wait }
import time { Date }
import ./diary { Diary }
import ./moves { Move }
import ./night { Night }
import ./plans { Plan }
import ./playthrough { Playthrough }
import ./routes

pub const london = "Europe/London"
pub const honolulu = "Pacific/Honolulu"

pub type Pointer = finger | mouse

// Opens the page in a browser that has been set up first. A test begins at 09:00 UTC on Monday
// 1 March 2027, and tabs in the same browser share their storage. Sound moves a test to Chromium,
// which is slower. A page that's still has reduced motion.
pub fn open_page(
  address: Str = "/",
  zone: Str = london,
  browser: Str = "tab",
  diary: Str? = none,
  pointer: Pointer = :mouse,
  is_still: Bool = false,
  has_sound: Bool = false,
) -> BrowserTab {
  tab = open_blank_tab(browser: browser)
  tab.set_time_zone(zone)
  if pointer is :finger { tab.add_touch_screen() }
  if is_still { tab.set_reduced_motion(true) }
  if not has_sound { tab.store(:local, "sound", "false") }
  if diary is some(text) { store_diary(tab, text) }
  tab.visit(address)
  tab
}

pub fn open_night(number: Int) -> BrowserTab {
  open_page(diary: json.encode(Diary { last_night: number }))
}

const diary_key = "diary"

// Saves as another tab would. A tab that's frozen doesn't hear of it.
pub fn store_diary(tab: BrowserTab, text: Str, is_heard: Bool = true) {
  tab.store(:local, diary_key, text, is_heard: is_heard)
}

pub fn stored_text(tab: BrowserTab) -> Text {
  tab.stored(:local, diary_key) else panic("nothing is saved")
}

pub fn stored_diary(tab: BrowserTab) -> Diary {
  json.decode<Diary>(tab.stored(:local, diary_key) else return Diary {})
}

// Waits until a time such as "03-04T11:59", in 2027 and in UTC.
pub fn wait_until(when: Str) {
  moment = time.parse("2027-{when}:00Z") else panic("it isn't a time")
  wait(Duration.from_ms(moment.ms() - Clock.now().ms()))
}

// The night of a date such as "03-04", in 2027.
pub fn night_of(day: Str) -> Plan {
  plans.dated(Date.parse("2027-{day}") else panic("it isn't a date")) else panic("it has no night")
}

// The nights of 1 January to 1 July 2027, which later dates repeat.
pub fn dated_nights() -> List<Plan> {
  List.filled_by(182, day => plans.with_number(plans.first_day + day)).filter_map(plan => plan)
}

// The night's number or date, as the masthead shows it.
pub fn night_name(tab: BrowserTab) -> Text { tab.texts(css("nav button:first-child")).join("") }

pub fn open_calendar(tab: BrowserTab) { tab.click(css("nav button:first-child")) }

pub fn go_to(tab: BrowserTab, night: Str) {
  open_calendar(tab)
  tab.click(night)
}

// Saves a night as woken from, and as the one that was played last.
pub fn save_finished(tab: BrowserTab, plan: Plan) {
  var diary = stored_diary(tab)
  diary.record(Playthrough(plan, routes.plainest(plan)), :visit)
  store_diary(tab, json.encode(diary))
  tab.reload()
}

pub fn is_tonight_marked(tab: BrowserTab) -> Bool { tab.count(css(".tonight.waiting")) == 1 }

// Plays the night's plainest route by the keyboard, or just the moves from one place to another.
pub fn answer_riddles(tab: BrowserTab, plan: Plan, from: Int = 0, to: Int? = none) {
  var night = Night(plan)
  route = routes.plainest(plan)
  for index, move in route[..to else route.size] {
    if index >= from { press_keys_for(tab, night, move) }
    expect moves.play(edit night, move)
  }
}

fn press_keys_for(tab: BrowserTab, night: Night, move: Move) {
  if move is :lay(_, gap) | :dream(gap) {
    while not chosen_gap(tab).starts_with("Gap {gap + 1}") { tab.press("right") }
  }

  match move {
    :lay(id, _) => tab.press("{Char(night.current.tiles()[id].letter)}")
    :carry(slot) => tab.press("{Char(night.current.word()[slot])}")
    :dream(_) => tab.press("enter")
    else => panic("a route has no other moves")
  }
}

// A space is Enter, a dash is Backspace, and > is the right arrow.
pub fn type_keys(tab: BrowserTab, keys: Str) {
  for key in keys.chars {
    tab.press(match key {
      ' ' => "enter"
      '-' => "backspace"
      '>' => "right"
      else => "{key}"
    })
  }
}

pub fn drag_tile(tab: BrowserTab, from: Str, to: Str) {
  wait(1s)  // A tile is still sliding for a moment after it has been moved.
  tab.drag(from, to)
}

// Drags a tile beyond a tap's reach, and drops it where it was.
pub fn drag_away_and_back(tab: BrowserTab, tile: Str) {
  box = tab.bounding_box(tile)
  tab.hover(tile)
  tab.pointer_down()
  for away in [30.0, 0.0] {
    tab.point_at(css(".game"), box.x + box.width / 2.0 + away, box.y + box.height / 2.0)
  }

  tab.pointer_up()
}

// The word on the board, with a dot for each gap.
pub fn word(tab: BrowserTab) -> Text {
  size = tab.count(css(".gap")) + tab.count(css(".tile.laid"))
  List
    .filled_by(size, slot => tab.texts(css(".tile[data-slot='{slot}']")).first() else ".")
    .join("")
}

pub fn rack(tab: BrowserTab) -> Text { tab.texts(css(".tile:not(.laid)")).join("") }

pub fn riddle(tab: BrowserTab) -> Text { tab.texts(css(".riddle")).join("") }

pub fn advice(tab: BrowserTab) -> Text { tab.texts(css(".advice")).join("") }

pub fn awards(tab: BrowserTab) -> List<Text> { tab.texts(css(".awards .earned")) }

pub fn notices(tab: BrowserTab) -> Text { tab.texts(css(".toast")).join("").replace(" ×", "") }

pub fn chosen_gap(tab: BrowserTab) -> Text { tab.name_of(css(".gap[aria-pressed=true]")) }

// Goes down the first night from one depth to another, by dreaming the gaps of PILLO., WORL. and
// WO.D.
pub fn descend(tab: BrowserTab, from: Int = 0, to: Int = 3) {
  for keys in ["pillow ", "world ", "wood "][from..to] { type_keys(tab, keys) }
}

// Finishes the first night by its riddles, from a room at this depth with nothing laid.
pub fn wake_up(tab: BrowserTab, from: Int = 0) {
  descend(tab, from: from)
  type_keys(tab, "nododw")
}
