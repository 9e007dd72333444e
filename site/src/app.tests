// The page as a whole. Each part and each rule has its tests in a file of its own.
import test_tabs { css, open_tab }

import ./playing { float_to_the_end, mark, pencil, progress, put, text_of }

with test_tabs

test "README.md's game of Gentle 1 works as shown" {
  tab = open_tab("/")
  var filled: List<Text> = [progress(tab)]
  for at, marks in ["IJ", "DC", "HI", "", "HG", "GD DE", "KA KL", "AJ", "BA AL", "BD"] {
    if at + 1 == 4 {
      tab.click(css(".pinholes li:nth-child(4) .pinhole"))
      put(tab, 1, "G")
      put(tab, 2, "F")
    }

    mark(tab, marks)
    filled.push(progress(tab))
    if at + 1 == 3 { expect pencil(tab) == "HJ" }
  }

  expect filled == [0, 1, 2, 4, 7, 9, 11, 13, 15, 18, 20].map(count => "{count} of 20")
  float_to_the_end(tab)
  expect text_of(tab, ".note b") == "B, H and K opened first." and tab.count(css(".heart")) == 1
}

test "pressing things at random leaves the table consistent" {
  set_time_limit(120s)
  tab = open_tab("/")
  tab.run_random_steps(80)
  expect tab.count(css(".square.over")) == tab.count(css(".square.under"))
}
