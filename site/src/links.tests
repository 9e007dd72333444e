// Opening a link that holds a table.
import test_tabs { css, open_tab, wait }

import ./playing { choose_pinhole, float_to_the_end, mark, progress, solution, strike }
import ./sample_links { code_a, link_a, no_lily, plain_link, unreadable }

with test_tabs

test "a link's table is saved like any other, and reloading keeps the moves made since" {
  tab = open_tab(link_a)
  expect progress(tab) == "4 of 20" and tab.address() == plain_link
  expect tab.is_disabled("Undo") and tab.count(css(".toast")) == 0
  expect progress(open_tab("/")) == "4 of 20"
  mark(tab, "KL")
  tab.reload()
  expect progress(tab) == "5 of 20"
}

test "a table that can't be read is reported, and the lily opens as its plain link would" {
  damaged = "{plain_link}&table={each("!!!", "", code_a[..30], "{code_a}.", "%ff")}"
  tab = open_tab(damaged)
  expect progress(tab) == "0 of 20" and tab.address() == plain_link
  wait(1m)
  expect tab.is_visible(unreadable)
  mark(tab, "KL")
  tab.visit(damaged)
  expect progress(tab) == "1 of 20" and tab.is_visible(unreadable) and tab.is_disabled("Undo")
  tab.reload()
  expect not tab.is_visible(unreadable)
}

test "a link's table never goes on another lily" {
  tab = open_tab("/?level=gentle&lily=2")
  mark(tab, "AB")
  (query, message) =
    each(("level=gentle&lily=2", unreadable), ("level=gentle&lily=0", no_lily), ("lily=1", no_lily))
  tab.visit("/?{query}&table={code_a}")
  expect progress(tab) == "1 of 18" and tab.is_visible(message)
  expect tab.count(css(".toast, .link-question")) == 1
}

test "a link to the table that you already have isn't a move, whatever order you made it in" {
  tab = open_tab("/")
  choose_pinhole(tab, 4)
  strike(tab, 1, "FE")
  mark(tab, "IJ DC")
  tab.visit(link_a)
  expect progress(tab) == "4 of 20" and tab.is_disabled("Undo")
  expect tab.count(css(".toast, .link-question")) == 0
}

test "using a link keeps your blooms and other lilies, and your other tab follows it" {
  tab = open_tab("/?level=deep&lily=7")
  mark(tab, "CB")
  tab.click("Gentle")
  mark(tab, solution)
  float_to_the_end(tab)
  linked = open_tab(link_a)
  linked.click("Use the link’s")
  expect progress(tab) == "4 of 20" and tab.count(css(".open-petal")) == 0
  expect linked.attribute("Gentle", "aria-description") == "1 in bloom"
  linked.click("Undo")
  expect progress(tab) == "20 of 20"
  linked.click("Deep")
  expect progress(linked) == "1 of 33"
}
