import test_tabs { BrowserTab, css, open_tab, wait }
import ../player { descend, type_keys }

with test_tabs

// What's sewn on each quilt, from the bedroom inward.
fn quilts(tab: BrowserTab) -> List<Text> {
  List.filled_by(tab.count(css(".room")), depth => {
    tab.texts(css(".room[data-depth='{depth}'] > .patches text")).join("")
  })
}

test "the bedrooms nest, and close one by one" {
  tab = open_tab("/")
  descend(tab)
  type_keys(tab, "nod")
  expect quilts(tab) == ["PILLO?", "WORL?", "WO?D", "NOD"]
  expect tab.count(css(".room .room .room .room")) == 1

  tab.press("o")
  expect tab.count(css(".closing .room")) == 1
  wait(1s)
  expect quilts(tab) == ["PILLO?", "WORL?", "WOOD"]
  tab.press("d")
  wait(1s)
  expect quilts(tab) == ["PILLO?", "WORLD"]
  tab.press("w")
  wait(1s)
  expect quilts(tab) == ["PILLOW"]
  expect tab.name_of(css(".nest")) == "A bedroom in the morning, with the sleeper awake"
}

test "a dream that's reopened while it's closing stays open" {
  tab = open_tab("/")
  descend(tab, to: 1)
  tab.press("escape")
  tab.press("enter")
  expect tab.count(css(".closing")) == 0
  wait(1s)
  expect quilts(tab) == ["PILLO?", ""]
}

test "each room has its own theme, and the page takes the deepest one's" {
  tab = open_tab("/")
  descend(tab)
  expect tab.count(css(".game.theme-clouds .theme-home .theme-sea .theme-forest .theme-clouds"))
    == 1
}

// The letters of these elements, in the order that they appear across the screen.
fn left_to_right(tab: BrowserTab, target: Str) -> Text {
  texts = tab.texts(target)
  edges = tab.bounding_boxes(target).map(box => box.x.to_int_clamped(0, 10_000))
  List
    .filled_by(texts.size, index => (edges[index], texts[index]))
    .sorted()
    .map(pair => pair.1)
    .join("")
}

test "a word reads from left to right, on the board and on the quilt" {
  tab = open_tab("/")
  tab.set_reduced_motion(true)
  type_keys(tab, "pillow")
  expect left_to_right(tab, css(".tile.laid")) == "PILLO"
  expect left_to_right(tab, css(".patches text")) == "PILLO"
}
