// Opening a link when you already have a different table on its lily.
import test_tabs { css, open_tab, wait }

import ./playing {
  choose_pinhole, float_until_first_wave, mark, open_filled, progress, strike, struck_petals,
  text_of,
}
import ./sample_links { asks, copied_link, link_a, link_b, origin, plain_link }

with test_tabs

test "a link asks before it replaces your table, and using it is one move" {
  tab = open_filled()
  tab.visit(link_a)
  expect progress(tab) == "20 of 20"
  expect text_of(tab, ".link-question p")
    == "This link has a different table. Yours has 20 pairs filled, and the link’s has 4 pairs. Using the link’s would replace yours."
  tab.reload()
  expect progress(tab) == "20 of 20" and not asks(tab)

  tab.visit(link_a)
  tab.click("Keep mine")
  expect progress(tab) == "20 of 20" and not asks(tab) and tab.is_disabled("Undo")

  tab.visit(link_a)
  tab.click("Use the link’s")
  expect progress(tab) == "4 of 20" and not asks(tab)
  tab.click("Undo")
  expect progress(tab) == "20 of 20" and not asks(tab) and tab.is_disabled("Undo")
  tab.reload()
  expect progress(tab) == "20 of 20"
}

test "two links in two more tabs disturb nothing until one is used" {
  first = open_filled()
  (second, third) = (open_tab(link_a), open_tab(link_b))
  tabs = [first, second, third]
  expect tabs.all(tab => progress(tab) == "20 of 20") and first.is_enabled("Undo")
  expect tabs.map(tab => asks(tab)) == [false, true, true]
  expect third.has_text(css(".link-question"), "the link’s has 1 pair.")
  third.click("Use the link’s")
  expect tabs.all(tab => progress(tab) == "1 of 20" and not asks(tab))
  third.click("Undo")
  expect tabs.all(tab => progress(tab) == "20 of 20" and not asks(tab))
}

test "a lily goes on to bloom while a link to it is opened and closed" {
  tab = open_filled()
  float_until_first_wave(tab)
  open_tab(link_a).close()
  wait(10s)
  expect tab.count(css(".heart")) == 1
  tab.reload()
  expect progress(tab) == "20 of 20"
}

test "reopening the link that you started from keeps your later moves" {
  tab = open_tab(link_a)
  expect progress(tab) == "4 of 20" and not asks(tab)
  tab.visit(link_a)
  expect not asks(tab)
  mark(tab, "HI HG")
  tab.visit(link_a)
  expect progress(tab) == "8 of 20" and asks(tab)
  mark(tab, "KA")
  expect progress(tab) == "9 of 20" and not asks(tab)
  tab.visit(link_a)
  tab.click("Use the link’s")
  tab.reload()
  expect progress(tab) == "4 of 20"
}

test "a strike that fills no pair is asked about, and Undo and Redo go between the two tables" {
  tab = open_tab("/")
  choose_pinhole(tab, 4)
  strike(tab, 2, "G")
  tab.visit(link_a)
  expect tab.has_text(css(".link-question"), "Yours has 0 pairs filled")
  choose_pinhole(tab, 4)
  for (button, struck) in [("Use the link’s", "EF||"), ("Undo", "|G|"), ("Redo", "EF||")] {
    tab.click(button)
    expect struck_petals(tab) == struck
  }
}

test "the question stays through a hint, a refusal, a bloom and play on another lily" {
  tab = open_filled()
  tab.visit(link_a)
  for button in ["Hint", "E over G", "Float the lily"] { tab.click(button) }
  mark(open_tab("/?level=deep&lily=7"), "CB")
  wait(1m)
  expect tab.count(css(".heart")) == 1 and asks(tab)
  tab.click("Use the link’s")
  expect progress(tab) == "4 of 20" and tab.count(css(".open-petal")) == 0
}

test "the keys answer the question, and then undo it" {
  tab = open_filled()
  tab.visit(link_a)
  for key in ["enter", "tab"] { tab.press(key) }
  expect tab.is_focused("Keep mine")
  for key in ["tab", "enter"] { tab.press(key) }
  expect progress(tab) == "4 of 20"
  tab.press("ctrl+z")
  expect progress(tab) == "20 of 20"
}

test "Copy link copies your own table while the question is open, and leaves it open" {
  tab = open_tab("/")
  mark(tab, "DC")
  tab.visit(link_a)
  expect asks(tab)
  expect copied_link(tab) == "{origin}{plain_link}&table=008000000000000000000000000000417311f8"
  expect asks(tab) and progress(tab) == "1 of 20"
}
