// The page as a whole. Each part and each rule has its tests in a file of its own.
import test_tabs { css, open_tab }

with test_tabs

test "pressing things at random leaves the table consistent" {
  set_time_limit(120s)
  tab = open_tab("/")
  tab.run_random_steps(80)
  expect tab.count(css(".square.over")) == tab.count(css(".square.under"))
}
