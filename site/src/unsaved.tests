// If your latest move isn't saved, the page says so.
import test_tabs { BrowserTab, open_tab, wait }

import ./playing { mark, progress }

with test_tabs

const unsaved = "Your changes couldn't be saved on this device."

fn dismiss_all(tab: BrowserTab) {
  while tab.is_visible("Dismiss") { tab.click("Dismiss") }
}

test "the page says that moves aren't saved, whatever's dismissed, until a save works" {
  tab = open_tab("/")
  tab.set_storage_full(true)
  mark(tab, "IJ")
  expect tab.is_visible(unsaved)
  dismiss_all(tab)
  mark(tab, "DC HI GF")
  wait(1m)
  expect progress(tab) == "5 of 20" and tab.is_visible(unsaved)
  tab.set_storage_full(false)
  mark(tab, "FE")
  expect not tab.is_visible(unsaved)
  tab.reload()
  expect progress(tab) == "7 of 20"
}
