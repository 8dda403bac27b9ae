// Plays the page beside a night that's given the same moves, and compares them after each one.
import random { Rng }
import test_tabs { BrowserTab, css }
import ./letters
import ./night { Night }
import ./player { open_night, rack, riddle, stored_diary, word }
import ./plans

with test_tabs

fn slots_of(room: Room, gap: Str) -> Text {
  room.slots.map(slot => slot.map(tile => letters.capital(tile.letter)) else Text(gap)).join("")
}

fn expect_shown(tab: BrowserTab, night: Night) {
  room = night.current
  expect word(tab) == slots_of(room, ".") and riddle(tab) == room.riddle.clue
  expect rack(tab)
    == letters.capitals(room.rack.sorted_by(tile => tile.id).map(tile => tile.letter))
  expect tab.count(css(".tile.borrowed")) == room.tiles().count(tile => tile.origin is :borrowed(_))
  expect tab.texts(css(".trail .clue")) == night.above.map(waiting => waiting.room.riddle.clue)
  expect tab.texts(css(".trail .letters span:not(.wanted):not(.blank)")).join("")
    == night.above.map(waiting => slots_of(waiting.room, "")).join("")
}

fn leave(tab: BrowserTab, room: Room) {
  tab.press("escape")
  carried = room.tiles().count(tile => tile.origin is :borrowed(_))
  if carried == 0 { return }
  expect tab.texts(css("dialog p")).join("").starts_with("{carried} carried letter")
  tab.click("Leave")
}

// Makes the move by the page's own controls, and in the night.
fn make(tab: BrowserTab, edit night: Night, move: Move) {
  room = copy night.current
  match move {
    :lay(_, gap) | :whisper(gap) | :dream(gap) =>
      tab.click(css(".gap[aria-label^='Gap {gap + 1}']"))
    else => {}
  }

  match move {
    :lay(id, _) => tab.press("{Char(room.tiles()[id].letter)}")
    :carry(slot) => tab.press("{Char(room.word()[slot])}")
    :lift(_) => tab.press("backspace")
    :clear => tab.click("Clear")
    :whisper(_) => tab.click("Whisper")
    :dream(_) => tab.press("enter")
    :abandon => leave(tab, room)
  }

  expect moves.play(edit night, move)
  expect stored_diary(tab).reopen().night == night
  if night.is_awake() { expect tab.is_visible("Good morning") } else { expect_shown(tab, night) }
}

// A move that the controls allow. It's mostly toward the answer, so that dreams get finished.
fn some_move(night: Night, edit rng: Rng) -> Move {
  room = night.current
  if night.can_carry() {
    // A letter that's typed is carried from the first slot that has it.
    letter = room.word()[rng.below(room.size())]
    return :carry(room.word().find(letter) else panic("it's from the word"))
  }

  gaps = List.filled_by(room.size(), slot => slot).filter(slot => room.is_gap(slot))
  if gaps.is_empty() {
    return if rng.below(2) == 0 { :clear } else { :lift(room.size() - 1) }
  }

  gap = gaps[rng.below(gaps.size)]
  tile = room.rack.first_where(tile => tile.letter == room.riddle.answer[gap])
  match rng.below(24) {
    0 | 1 if night.depth() > 0 => :abandon
    2 if not room.word().is_empty() => :clear
    3 if room.can_whisper(gap) => :whisper(gap)
    4 | 5 if night.can_dream(gap) => :dream(gap)
    else => if tile?.id is some(id) { :lay(id, gap) } else { :dream(gap) }
  }
}

test "the screen and the saved moves follow the rules through a wandering night" {
  set_time_limit(120s)
  plan = plans.numbered[each(0, 5, 13, 19, 27)]
  tab = open_night(plan.number)
  var model = Night(plan), rng = random.new(plan.number)
  for step in 1..=80 {
    if model.is_awake() { break }
    make(tab, edit model, some_move(model, edit rng))
    if step % 20 == 0 and not model.is_awake() {
      tab.reload()
      expect_shown(tab, model)
    }
  }
}

test "Undo retraces a wandering night, on the screen and in the saved moves" {
  set_time_limit(120s)
  plan = plans.numbered[each(5, 19, 27)]
  tab = open_night(plan.number)
  var model = Night(plan), earlier = List<Night>(), rng = random.new(plan.number)
  for step in 1..=80 {
    if rng.below(4) > 0 and step <= 60 {
      earlier.push(model)
      make(tab, edit model, some_move(model, edit rng))
      if model.is_awake() { break }
    } else {
      tab.press("ctrl+z")
      model = earlier.pop() else model
      if step % 5 == 0 { tab.reload() }
      expect_shown(tab, model)
    }

    expect tab.is_disabled("Undo") == earlier.is_empty()
  }
}
