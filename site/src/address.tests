// An address opens the lily that it names, or says that it names none.
import test_tabs { BrowserTab, css, open_tab, wait }

import ./playing { mark, progress }

with test_tabs

const no_lily = "That link names no lily."

// This fills four pairs of Gentle 1.
const code = "00800000040000060000000000000037c56bfd"

fn open_at_tricky() -> BrowserTab {
  tab = open_tab("/")
  mark(tab, "IJ")
  tab.click("Tricky")
  tab
}

test "a damaged link opens what the bare address would, and says so until a reload" {
  tab = open_at_tricky()
  for query in ["level=deep&lily=7.", "level=Deep&lily=7", "level=deep&lily=10000", "lily=7"] {
    tab.visit("/?{query}")
    expect tab.address() == "/?level=tricky&lily=1" and tab.is_visible(no_lily)
    tab.reload()
    expect not tab.is_visible(no_lily)
  }

  for (query, opened) in [("fbclid=1", "tricky&lily=1"), ("level=deep&lily=007", "deep&lily=7")] {
    tab.visit("/?{query}")
    expect tab.address() == "/?level={opened}" and tab.count(css(".toast")) == 0
  }
}

test "a link that names no lily gives no table, and says so until that's dismissed" {
  tab = open_tab("/?level=gentle&lily=1.&table={code}")
  expect tab.address() == "/?level=gentle&lily=1" and progress(tab) == "0 of 20"
  mark(tab, "IJ")
  wait(1m)
  expect tab.is_visible(no_lily)
  tab.click("Dismiss")
  expect tab.count(css(".toast")) == 0
}
