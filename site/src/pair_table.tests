// Marking the table, and undoing that.
import test_tabs { css, open_tab }

import ./playing { mark, progress, text_of }

with test_tabs

test "only petals that overlap have a square" {
  tab = open_tab("/")
  expect tab.count(css(".square")) == 40 and progress(tab) == "0 of 20"
  expect tab.is_visible("A over K") and not tab.is_visible("A over C")
  tab.hover("A over K")
  expect text_of(tab, ".label.lit") == "A|K" and tab.count(css(".shared")) == 2
}

test "a mark shows both ways, and can be turned over or erased" {
  tab = open_tab("/")
  mark(tab, "IJ")
  expect tab.texts("I over J") == ["▲"] and tab.texts("J over I") == ["▼"]
  mark(tab, "JI")
  expect tab.texts("I over J") == ["▼"] and progress(tab) == "1 of 20"
  mark(tab, "JI")
  expect tab.count(css(".square.blank")) == 40
}

test "marks and clearing can be undone and redone" {
  tab = open_tab("/")
  expect tab.is_disabled("Undo")
  mark(tab, "IJ DC")
  tab.click("Clear the table")
  tab.click("Undo")
  expect progress(tab) == "2 of 20"
  tab.click("Undo")
  expect progress(tab) == "1 of 20"
  tab.click("Redo")
  expect tab.texts("D over C") == ["▲"]
}

test "a screen reader is told what each square and petal shows" {
  tab = open_tab("/")
  mark(tab, "HI IJ")
  squares = ["H over I", "I over H", "H over J", "J over H", "A over B"]
  expect squares.map(it => tab.attribute(it, "aria-description") else "")
    == ["over", "under", "over, in pencil", "under, in pencil", "blank"]
  expect squares.map(it => tab.attribute(it, "aria-pressed") else "")
    == ["true", "false", "true", "false", "false"]
  expect tab.name_of(css("thead .petal-chip", text: "D")) == "gold D"
}
