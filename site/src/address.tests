// An address opens the lily that it names, or says that it names none.
import test_tabs { BrowserTab, css, open_tab, wait }

import ./playing { mark, progress, text_of }
import ./sample_links { code_a, no_lily, plain_link }

with test_tabs

test "the address names the lily that's open" {
  tab = open_tab("/?level=deep&lily=2")
  tab.click("Previous lily")
  expect tab.address() == "/?level=deep&lily=1" and tab.is_disabled("Previous lily")
  expect tab.texts(css(".pinhole .chips"))[0] == "B C D G H"
}

test "a link wins over the lily that was played last, and keeps its table" {
  tab = open_tab("/")
  mark(tab, "IJ")
  linked = open_tab("/?level=gentle&lily=2")
  expect text_of(linked, ".lily-name") == "Lily 2" and progress(linked) == "0 of 18"
  linked.click("Previous lily")
  expect progress(linked) == "1 of 20"
}

test "on a first visit, a link to a lily that doesn't exist opens Gentle 1 and says so" {
  query = each(
    "level=deep&lily=0",
    "level=deep&lily=10000",
    "level=deep&lily=-1",
    "level=deep&lily=x",
    "level=hard&lily=2",
    "lily=2",
  )
  tab = open_tab("/?{query}")
  expect tab.address() == plain_link and progress(tab) == "0 of 20" and tab.is_visible(no_lily)
}

fn open_at_tricky() -> BrowserTab {
  tab = open_tab("/")
  mark(tab, "IJ")
  tab.click("Tricky")
  tab
}

test "a damaged link opens what the bare address would, and says so until a reload" {
  tab = open_at_tricky()
  for query in ["level=deep&lily=7.", "level=Deep&lily=7", "level=deep&lily=10000", "lily=7"] {
    tab.visit("/?{query}")
    expect tab.address() == "/?level=tricky&lily=1" and tab.is_visible(no_lily)
    tab.reload()
    expect not tab.is_visible(no_lily)
  }

  for (query, opened) in [("fbclid=1", "tricky&lily=1"), ("level=deep&lily=007", "deep&lily=7")] {
    tab.visit("/?{query}")
    expect tab.address() == "/?level={opened}" and tab.count(css(".toast")) == 0
  }
}

test "a link that names no lily gives no table, and says so until that's dismissed" {
  tab = open_tab("/?level=gentle&lily=1.&table={code_a}")
  expect tab.address() == "/?level=gentle&lily=1" and progress(tab) == "0 of 20"
  mark(tab, "IJ")
  wait(1m)
  expect tab.is_visible(no_lily)
  tab.click("Dismiss")
  expect tab.count(css(".toast")) == 0
}

test "whatever an address gives, the page opens the lily that it names or says that there's none" {
  set_time_limit(120s)
  level = each("", "&level=gentle", "&level=deep", "&level=Deep", "&level")
  number = each("", "&lily=1", "&lily=7.", "&lily=0")
  table_part = each("", "&table={code_a}", "&table=")
  tab = open_tab("/?from=chat{level}{number}{table_part}")

  is_named = level is "&level=gentle" | "&level=deep" and number == "&lily=1"
  is_deep = is_named and level == "&level=deep"
  has_its_table = is_named and not is_deep and table_part == "&table={code_a}"
  expect tab.address() == if is_deep { "/?level=deep&lily=1" } else { "/?level=gentle&lily=1" }
  expect progress(tab).cut(' ').0 == if has_its_table { "4" } else { "0" }
  expect (tab.stored(:local, "journal") is not none) == has_its_table
  expect tab.is_visible(no_lily) == (not is_named and "{level}{number}{table_part}" != "")
  expect tab.is_visible("The table in that link couldn’t be read.")
    == (is_named and table_part != "" and not has_its_table)
}
