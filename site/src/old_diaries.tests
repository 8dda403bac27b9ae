// Games that earlier versions of the page saved, which have to reopen as they were left. Don't
// record them again to get these tests to pass, since players still have the old ones.
import test_tabs { css }
import ./player { chosen_gap, drag_tile, open_page, rack, riddle, stored_text, type_keys, word }

with test_tabs

const finished_seventh: Str = embed "old_diaries/finished_seventh.json"

test "a finished night reopens on its morning, with the same journal" {
  tab = open_page(diary: finished_seventh)
  expect tab.is_visible("Good morning") and tab.is_visible("6 dreams, par 6")
  expect tab.texts(css(".journal li")) == ["FENCE", "FERN", "FUR", "FEVER", "TREE", "TIE"]
  expect tab.texts(css(".journal mark")) == ["C", "N", "R", "F", "R", "T"]
}

// This has every kind of move. It leaves a dream that holds a carried O, and later lays a carried
// D.
const unfinished_first: Str = embed "old_diaries/unfinished_first.json"

test "an unfinished night reopens in its dream, with its tiles and whispers" {
  tab = open_page(diary: unfinished_first)
  expect riddle(tab) == "The whole wide one goes round once a day"
  expect word(tab) == "WD..." and rack(tab) == "PILLORT"
  expect tab.texts(css(".tile.borrowed")) == ["D"] and tab.texts(css(".gap")) == ["R", "", "D"]
  expect tab.texts(css(".trail .letters")) == ["P I L L O ?"]
}

const unknown_anode: Str = embed "old_diaries/unknown_anode.json"

test "a word that wasn't known when it was saved is still laid, and will now do" {
  tab = open_page(diary: unknown_anode)
  expect word(tab) == "ANODE" and rack(tab) == "RT" and tab.is_visible("Carry N back")
}

// This is from just before there were dated nights.
pub const seventh_then_first: Str = embed "old_diaries/seventh_then_first.json"

test "a game from before the dated nights reopens in its dream, with its stars" {
  tab = open_page(diary: seventh_then_first)
  expect riddle(tab) == "The whole wide one goes round once a day"
  expect word(tab) == "....." and rack(tab) == "PILLORTW"
  tab.click("Night 1")
  expect tab.is_visible("3 of 84 stars. Each night keeps your place.")
  expect tab.is_visible("Night 1, 0 stars, begun") and tab.is_visible("Night 7, 3 stars")
  expect tab.texts(css(".runs")) == ["Streak 0 · Longest run 0"]
}

// These two are from just before there was Undo.
pub const dream_of_world: Str = embed "old_diaries/dream_of_world.json"

// Its moves were Backspace, PIL, a drag of the P onto the L, a whisper, and Backspace on a gap.
const dragged_first: Str = embed "old_diaries/dragged_first.json"

test "a game from before Undo reopens in its dream, and is undone" {
  tab = open_page(diary: dream_of_world)
  expect riddle(tab) == "The whole wide one goes round once a day"
  expect word(tab) == "....." and rack(tab) == "PILLORTW"
  tab.click("Undo")
  expect word(tab) == "PILLO." and chosen_gap(tab) == "Gap 6"
}

test "a game from before Undo reopens with its dragged tiles and its whisper, and is undone" {
  tab = open_page(diary: dragged_first)
  expect word(tab) == "LIP..." and rack(tab) == "OL" and tab.texts(css(".gap")) == ["L", "", ""]
  for earlier in ["LIP...", ".IP...", ".IL...", "PIL...", "PI....", "P.....", "......"] {
    tab.click("Undo")
    expect word(tab) == earlier and tab.texts(css(".gap")).join("") == ""
  }

  expect tab.is_disabled("Undo")
}

test "a game is still saved in the text that earlier versions read" {
  tab = open_page()
  tab.click("Whisper")
  tab.click("Undo")
  type_keys(tab, "p")
  drag_tile(tab, "Take P from place 1", "Gap 2")
  expect stored_text(tab)
    == `{"last_night":1,"entries":[[1,{"moves":[{"lay":[1,0]},{"lift":0},{"lay":[1,1]}],`
      + `"stars":0,"joined":[2],"undone_whispers":1}]],"on_time":[]}`
}
