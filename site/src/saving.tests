// What the browser keeps, and how saved text is read. See also other_tabs.tests and unsaved.tests.
import test_tabs { BrowserTab, css, open_tab }

import ./playing { float_to_the_end, mark, open_filled, progress, text_of }
import ./sample_links { code_a, plain_link }

with test_tabs

test "each lily keeps its own table, even after the page is closed" {
  tab = open_tab("/")
  mark(tab, "IJ DC")
  tab.click("Next pinhole")
  tab.click("Tricky")
  expect text_of(tab, ".pin.chosen") == "1"
  expect tab.count(css(".square.over")) == 0 and tab.is_disabled("Undo")
  mark(tab, "GF")
  tab.close()
  later = open_tab("/")
  expect later.texts("G over F") == ["▲"] and later.count(css(".pin")) == 13
  later.click("Gentle")
  expect progress(later) == "2 of 20"
}

test "a lily that has bloomed is still counted after its table is cleared" {
  tab = open_filled()
  float_to_the_end(tab)
  for button in ["Clear the table", "Next lily"] { tab.click(button) }
  tab.reload()
  expect tab.attribute("Gentle", "aria-description") == "1 in bloom"
}

test "the saved text keeps its form, for a table from a link whose parts are in another order" {
  tab = open_tab("/?table={code_a}&lily=1&level=gentle")
  expect progress(tab) == "4 of 20" and tab.address() == plain_link
  expect tab.count(css(".toast, .link-question, .unsaved")) == 0
  tab.click("Deep")
  expect tab.stored(:local, "journal")
    == `{"entries":[{"id":{"level":"gentle","number":1},"marks":[{"upper":3,"lower":2},{"upper":8,"lower":9}],"strikes":[{"spot":{"row":2,"column":3},"layer":0,"petal":4},{"spot":{"row":2,"column":3},"layer":0,"petal":5}],"has_bloomed":false},{"id":{"level":"deep","number":1},"marks":[],"strikes":[],"has_bloomed":false}]}`
}

test "a table that was saved before there were strikes opens as it was" {
  tab = open_tab("/")
  marks = `[{"upper":7,"lower":8},{"upper":8,"lower":9}]`
  saved_lily = `{"id":{"level":"gentle","number":1},"has_bloomed":true,"marks":` + marks + "}"
  tab.store(:local, "journal", `{"entries":[` + saved_lily + "]}")
  tab.reload()
  expect progress(tab) == "3 of 20" and tab.count(css(".penciled")) == 2
  expect tab.attribute("Gentle", "aria-description") == "1 in bloom"
}

test "a journal that can't be read is set aside, and play goes on" {
  tab = open_tab("/")
  tab.store(:local, "journal", `{"entries":[{"id":{"level":"gentle","number":0}}]}`)
  mark(tab, "IJ")
  tab.reload()
  expect tab.texts("I over J") == ["▲"] and tab.stored(:local, "journal.unread") is not none
}

test "saved marks that make a circle, or join petals that don't overlap, are dropped" {
  tab = open_tab("/")
  marks = `{"upper":7,"lower":8},{"upper":8,"lower":9},{"upper":9,"lower":7},{"upper":9,"lower":5}`
  tab.store(
    :local,
    "journal",
    `{"entries":[{"id":{"level":"gentle","number":1},"marks":[` + marks + `]}]}`,
  )
  expect progress(tab) == "3 of 20" and tab.texts("H over J") == ["▲"]
}

// Saves one strike for the first lily, as another tab would.
fn store_strike(tab: BrowserTab, row: Int, column: Int, layer: Int, petal: Int) {
  strike = "\{\"spot\":\{\"row\":{row},\"column\":{column}},\"layer\":{layer},\"petal\":{petal}}"
  saved_lily = `{"id":{"level":"gentle","number":1},"strikes":[` + strike + "]}"
  tab.store(:local, "journal", `{"entries":[` + saved_lily + "]}")
}

test "a saved strike is penciled from, and can be cleared and brought back" {
  tab = open_tab("/")
  store_strike(tab, 3, 0, 0, 8)
  for button in ["Next lily", "Previous lily"] { tab.click(button) }
  expect tab.texts("J over I") == ["▲"]
  tab.click("Clear the table")
  expect progress(tab) == "0 of 20"
  tab.click("Undo")
  tab.reload()
  expect tab.texts("J over I") == ["▲"]
}

test "a saved strike that no side view could show is left out" {
  tab = open_tab("/")

  // There's no pinhole where A and L meet, and pinhole 1 has two layers, with I and J.
  (row, layer, petal) = each((0, 0, 0), (3, 2, 8), (3, 0, 0))
  store_strike(tab, row, 0, layer, petal)
  expect progress(tab) == "0 of 20" and tab.is_disabled("Clear the table")
  tab.click("Hint")
  expect text_of(tab, ".note p").starts_with("Pinhole 1 settles I and J,")
}
