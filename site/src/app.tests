import test_tabs { css, open_tab, wait }
import ./player { advice, awards, chosen_gap, descend, open_night, rack, riddle, type_keys, word }

with test_tabs

test "the first night is typed down through three dreams and back" {
  tab = open_tab("/")
  descend(tab)
  expect riddle(tab) == "Say yes with your head"
  type_keys(tab, "nod")
  expect advice(tab) == "NOD! Now choose one of its letters to carry back."
  tab.press("o")
  expect word(tab) == "WOOD"
  tab.press("d")
  expect word(tab) == "WORLD"
  tab.press("w")
  expect tab.is_visible("Good morning")
}

const readme: Str = embed "../../README.md"

test "README.md's night 1 goes as it's shown" {
  tab = open_tab("/")
  section = readme.cut_text("What happens |\n|-|-|-|-|\n").1 else panic("it has the table")
  for row in section.cut_text("\n\n").0.lines() {
    cells = row.split('|').list().map(cell => cell.trim().replace("`", ""))
    type_keys(tab, cells[1].replace("Enter", " "))
    expect [word(tab), rack(tab)] == cells[2..4]
    if cells[1] == "Enter" { expect cells[4].contains(riddle(tab)) }
  }

  tab.press("w")
  expect awards(tab) == ["Woke up", "3 dreams, par 3", "0 whispers"]
}

test "a word is tapped in around a gap, whose dream inherits its letters" {
  tab = open_tab("/")
  tab.click("Lay P")
  tab.click("Gap 5")
  tab.click("Lay O")
  expect word(tab) == "P...O." and chosen_gap(tab) == "Gap 6"
  tab.click("Dream this gap")
  expect word(tab) == "....."
  expect tab.texts(css(".tile:not(.strange)")) == ["P", "O"]
  expect tab.count(css(".tile.strange")) == 3 and rack(tab).has('W')
}

test "leaving a dream restores the room, and the gap then opens the same dream" {
  tab = open_tab("/")
  type_keys(tab, "pil")
  before = tab.screen()
  tab.press("enter")
  dream = tab.screen()
  expect dream != before
  tab.click(css(".tile:last-child"))
  tab.click("Dream this gap")
  tab.press("escape")
  tab.click("Leave dream")
  wait(1s)  // The dream is in the picture until it has shrunk away.
  expect tab.screen() == before and word(tab) == "PIL..." and chosen_gap(tab) == "Gap 4"
  expect tab.is_disabled("Leave dream")
  tab.click("Dream this gap")
  expect tab.screen() == dream and word(tab) == "....."
}

test "leaving each of three dreams, by key or by button, shows the room above as it was" {
  is_by_key = each(true, false)
  tab = open_tab("/")
  descend(tab)
  for above in ["WO.D", "WORL.", "PILLO."] {
    wait(1s)
    if is_by_key { tab.press("escape") } else { tab.click("Leave dream") }
    expect word(tab) == above
  }
}

test "the wrong letter can be carried back, and taken out again" {
  tab = open_tab("/")
  descend(tab)
  type_keys(tab, "nodz")
  expect advice(tab) == "There's no Z in this word to carry back."
  tab.click("Carry N back")
  expect advice(tab) == "This dream doesn't know the word WOND. Take a letter out to try again."
  expect tab.texts(css(".tile.borrowed")) == ["N"] and tab.texts(css(".arriving")) == ["N"]
  tab.click("Take N from place 3")
  expect word(tab) == "WO.D" and rack(tab).ends_with("N") and tab.count(css(".arriving")) == 0
  tab.click("Dream this gap")
  expect riddle(tab) == "Say yes with your head"
}

test "the deepest dream has no dream in it" {
  tab = open_tab("/")
  descend(tab)
  expect advice(tab) == "Dreams go no deeper. Every letter that you need is on this rack."
  expect tab.is_disabled("Dream this gap")
  tab.press("enter")
  expect word(tab) == "..."
}

test "a letter that the rack lacks leaves a gap, which Backspace steps over" {
  tab = open_tab("/")
  type_keys(tab, "pix")
  expect advice(tab) == "There's no X on the rack. You can dream its gap to borrow one."
  expect word(tab) == "PI...." and chosen_gap(tab) == "Gap 3"
  type_keys(tab, "z")
  tab.press("backspace")
  expect word(tab) == "PI...." and chosen_gap(tab) == "Gap 4"
  tab.press("backspace")
  expect word(tab) == "PI...." and chosen_gap(tab) == "Gap 3"
  tab.press("backspace")
  expect word(tab) == "P....." and chosen_gap(tab) == "Gap 2"
  tab.press("left")
  expect chosen_gap(tab) == "Gap 6"
  tab.press("right")
  expect chosen_gap(tab) == "Gap 2"
  tab.click("Clear")
  expect word(tab) == "......" and chosen_gap(tab) == "Gap 1"
}

test "a capital is typed like any letter, and a digit or a space isn't a refused one" {
  tab = open_tab("/")
  for key in ["shift+p", "1", "space", "shift+i"] { tab.press(key) }
  expect word(tab) == "PI...."
}

test "a double click, or a held key, moves only one level" {
  tab = open_tab("/")
  tab.double_click("Dream this gap")
  expect word(tab) == "....."
  tab.focus(css(".game"))
  tab.key_down("enter")
  tab.key_repeat("enter")
  tab.key_up("enter")
  expect word(tab) == "...."
  tab.double_click("Leave dream")
  expect word(tab) == "....."
}

test "any built-in word finishes a dream" {
  tab = open_tab("/")
  descend(tab, to: 1)
  type_keys(tab, "prowl")
  expect advice(tab)
    == "PROWL isn't the riddle's answer, but it will do. Choose a letter to carry back."
  tab.click("Carry W back")
  expect tab.is_visible("Good morning")
}

test "ANODE finishes the fifth night's dream of a raven" {
  tab = open_night(5)
  type_keys(tab, "garden")
  tab.press("enter")
  expect riddle(tab) == `Quoth this bird, "Nevermore"` and rack(tab) == "ARDENOT"
  type_keys(tab, "anode")
  expect advice(tab)
    == "ANODE isn't the riddle's answer, but it will do. Choose a letter to carry back."
  tab.press("n")
  expect word(tab) == ".ARDEN"
}

test "a finished word that lacks the wanted letter can be taken apart" {
  tab = open_tab("/")
  descend(tab, to: 1)
  type_keys(tab, "trill")
  expect tab.is_visible("Carry T back")
  tab.press("backspace")
  expect word(tab) == "TRIL."
  type_keys(tab, "lt")
  expect advice(tab) == "PILLOT isn't the word. Take a letter out to try again."
}

test "the waiting words are listed with their riddles" {
  tab = open_tab("/")
  expect tab.texts(css(".trail li")) == [] and tab.is_visible("The bedroom")
  type_keys(tab, "pi")
  tab.click("Gap 6")
  tab.press("enter")
  expect tab.texts(css(".trail .letters")) == ["P I · · · ?"]
  tab.press("escape")
  tab.click("Clear")
  descend(tab)
  expect tab.texts(css(".trail .letters")) == ["P I L L O ?", "W O R L ?", "W O ? D"]
  expect tab.texts(css(".trail .clue"))[2] == "What logs are made of"
  expect tab.is_visible("Above the clouds · depth 3 of 3")
}

test "a whisper gives away one gap's letter, which is still known inside its dream" {
  tab = open_tab("/")
  tab.click("Gap 6")
  tab.click("Whisper")
  expect advice(tab) == "Something whispers that this gap wants the letter W."
  expect tab.texts(css(".gap")).join("") == "W" and chosen_gap(tab) == "Gap 6, for W"
  expect tab.is_disabled("Whisper")
  tab.click("Dream this gap")
  expect tab.texts(css(".trail .letters")) == ["· · · · · W"]
  expect tab.is_enabled("Whisper")
}

test "the help opens and closes, and leaves the word as it was" {
  tab = open_tab("/")
  type_keys(tab, "pi")
  tab.click("How to play")
  expect tab.has_text(css("dialog"), "down to 3 dreams deep")
  expect tab.texts(css("dialog b"))[4..] == ["Undo", "Tonight", "streak", "Copy result"]
  expect tab.has_text(css("dialog .keys"), "Ctrl+Z or ⌘Z undoes a move.")
  tab.click("Back to sleep")
  type_keys(tab, "l")
  expect tab.count(css("dialog")) == 0 and word(tab) == "PIL..."
}

test "the sound stays off once it's turned off" {
  tab = open_tab("/")
  tab.click("Turn the sound off")
  tab.reload()
  tab.click("Turn the sound on")
  expect tab.is_visible("Turn the sound off")
}

test "random play never breaks the page" {
  set_time_limit(120s)
  tab = open_tab("/")
  tab.run_random_steps(80)
}
