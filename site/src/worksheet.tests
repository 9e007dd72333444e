import test_tabs { css, open_tab }

import ./playing { mark, progress, solution, text_of }

with test_tabs

test "only petals that overlap have a square" {
  tab = open_tab("/")
  expect tab.count(css(".square")) == 40 and progress(tab) == "0 of 20"
  expect tab.is_visible("A over K") and not tab.is_visible("A over C")
  tab.hover("A over K")
  expect text_of(tab, ".label.lit") == "A|K" and tab.count(css(".shared")) == 2
}

test "a mark shows both ways, and can be turned over or erased" {
  tab = open_tab("/")
  mark(tab, "IJ")
  expect tab.texts("I over J") == ["▲"] and tab.texts("J over I") == ["▼"]
  mark(tab, "JI")
  expect tab.texts("I over J") == ["▼"] and progress(tab) == "1 of 20"
  mark(tab, "JI")
  expect tab.count(css(".square.blank")) == 40
}

test "what follows is penciled in, and its opposite is refused as a circle" {
  tab = open_tab("/")
  mark(tab, "HI IJ")
  expect tab.texts("H over J") == ["▲"] and tab.count(css(".penciled")) == 2
  mark(tab, "JH")
  expect text_of(tab, ".note p")
    == "That would make a circle: J over H over I over J. Erase one of those marks first."
  expect tab.texts("H over J") == ["▲"] and progress(tab) == "3 of 20"
  mark(tab, "HI JH")
  expect tab.texts("I over H") == ["▲"] and tab.count(css(".trouble")) == 0
}

test "marks and clearing can be undone and redone" {
  tab = open_tab("/")
  expect tab.is_disabled("Undo")
  mark(tab, "IJ DC")
  tab.click("Clear the table")
  tab.click("Undo")
  expect progress(tab) == "2 of 20"
  tab.click("Undo")
  expect progress(tab) == "1 of 20"
  tab.click("Redo")
  expect tab.texts("D over C") == ["▲"]
}

test "the arrow keys skip the pairs that don't overlap" {
  tab = open_tab("/")
  tab.press_in("A over B", "right")
  expect tab.is_focused("A over J")
  tab.press("up")
  tab.press("down")
  tab.press("enter")
  expect tab.texts("H over J") == ["▲"]
}

test "a hint says where to look, and then explains and marks the pair" {
  tab = open_tab("/")
  mark(tab, "IJ")
  tab.click("Hint")
  expect text_of(tab, ".note p").starts_with("Pinhole 2 settles C and D,")
  expect text_of(tab, ".pin.chosen") == "2" and tab.texts("D over C") == [""]
  tab.click("Show me how")
  expect text_of(tab, ".note p")
    == "From the top down, pinhole 2 and your table allow only DC. So D lies over C."
  expect tab.texts("D over C") == ["▲"]
}

test "an explanation leaves out the stacks that the table has ruled out" {
  tab = open_tab("/")
  mark(tab, "IJ DC")
  tab.click("Hint")
  expect text_of(tab, ".note p").starts_with("Pinhole 3 settles H and I,")
  tab.click("Show me how")

  // The pinhole alone would allow JIH too.
  expect text_of(tab, ".note p")
    == "From the top down, pinhole 3 and your table allow only HIJ. So H lies over I."
}

test "a hint points out a wrong mark before anything else" {
  tab = open_tab("/")
  mark(tab, "IJ LA")
  tab.click("Hint")
  expect text_of(tab, ".note p") == "Look again at L over A. That mark is wrong."
}

test "a hint says that nothing is left only once the last pair is in" {
  tab = open_tab("/")
  mark(tab, "{solution} DE")
  tab.click("Hint")
  expect text_of(tab, ".note p").starts_with("Pinhole 6 settles D and E,")
  tab.click("Show me how")
  tab.click("Hint")
  expect text_of(tab, ".note p") == "There’s nothing left to find. Float the lily!"
}

test "a screen reader is told what each square and petal shows" {
  tab = open_tab("/")
  mark(tab, "HI IJ")
  squares = ["H over I", "I over H", "H over J", "J over H", "A over B"]
  expect squares.map(it => tab.attribute(it, "aria-description") else "")
    == ["over", "under", "over, in pencil", "under, in pencil", "blank"]
  expect squares.map(it => tab.attribute(it, "aria-pressed") else "")
    == ["true", "false", "true", "false", "false"]
  expect tab.name_of(css("thead .petal-chip", text: "D")) == "gold D"
}

test "the keyboard's square shows where its petals meet, as the pointer's does" {
  tab = open_tab("/")
  tab.press_in("A over B", "right")
  expect text_of(tab, ".label.lit") == "A|J" and tab.count(css(".shared")) == 2
  tab.press("tab")
  expect text_of(tab, ".label.lit") == "I|J" and tab.count(css(".shared")) == 0
}

test "a key shows one petal's reach at a time, until a pinhole is chosen" {
  tab = open_tab("/")
  var shown = List<Text>()
  for key in ["r", "r", "shift+r", "shift+r", "r", "n", "shift+r"] {
    tab.press(key)
    shown.push(text_of(tab, ".label.lit"))
  }

  expect shown == ["A", "B", "A", "L", "A", "C|D", "L"]
}
