// Striking and putting. The first lily's pinholes and stacks are written out in setter.tests.
import test_tabs { css, open_tab }

import ./playing {
  choose_pinhole, float_to_the_end, mark, pencil, progress, put, strike, struck_petals, text_of,
  unstruck_petals,
}

with test_tabs

test "a put and a strike are one move each, and what follows is penciled" {
  tab = open_tab("/")
  choose_pinhole(tab, 4)
  put(tab, 1, "G")
  expect pencil(tab) == "GE GF" and progress(tab) == "2 of 20" and tab.count(css(".verdict")) == 0
  expect struck_petals(tab) == "EF||" and unstruck_petals(tab) == "G|EF|EF"
  strike(tab, 2, "E")
  expect pencil(tab) == "FE GE GF" and progress(tab) == "3 of 20"
  expect text_of(tab, ".met .ordinal") == "4"
  tab.click("Undo")
  expect progress(tab) == "2 of 20"
  tab.click("Undo")
  expect progress(tab) == "0 of 20" and struck_petals(tab) == "||"
  tab.click("Redo")
  expect progress(tab) == "2 of 20" and struck_petals(tab) == "EF||"
}

test "strikes that settle no pair yet are put to use by later marks" {
  tab = open_tab("/?level=deep&lily=7")
  choose_pinhole(tab, 4)
  expect text_of(tab, ".side-view p") == "Pinhole 4. The fourth layer is white."
  expect unstruck_petals(tab) == "BCDEK|BCDEK|BCDEK|BCDEK|BCDEK"
  strike(tab, 4, "BDE")
  expect progress(tab) == "0 of 33"
  mark(tab, "CB BD")
  expect pencil(tab) == "BK CD CK" and progress(tab) == "5 of 33"
  expect unstruck_petals(tab) == "CE|BCE|BDE|K|DE" and struck_petals(tab) == "|||BDE|"
}

test "pencil carries on through other pinholes, and goes with the strike that it rested on" {
  tab = open_tab("/")
  choose_pinhole(tab, 5)
  put(tab, 2, "G")
  choose_pinhole(tab, 6)
  put(tab, 2, "D")
  expect progress(tab) == "0 of 20"
  choose_pinhole(tab, 4)
  put(tab, 1, "G")
  expect progress(tab) == "6 of 20" and pencil(tab) == "DE GD GE GF HF HG"
  expect text_of(tab, ".met .ordinal") == "5|6"
  tab.click("Take back the strike on gold F in the top layer")
  expect progress(tab) == "0 of 20" and struck_petals(tab) == "E||"
  expect text_of(tab, ".pinhole:has(.strike-count) .ordinal") == "4|5|6"
  expect text_of(tab, ".strike-count") == "1 strike|2 strikes|2 strikes"
}

test "strikes that go against the facts are allowed and crossed, and they're kept" {
  tab = open_tab("/?level=deep&lily=7")
  choose_pinhole(tab, 4)
  strike(tab, 4, "CK")
  expect progress(tab) == "0 of 33" and text_of(tab, ".broken .ordinal") == "4"
  expect text_of(tab, ".caption") == "Your table and strikes go against this pinhole."
  for button in ["Next lily", "Previous lily"] { tab.click(button) }
  tab.reload()
  choose_pinhole(tab, 4)
  expect struck_petals(tab) == "|||CK|"
  tab.click("Clear the table")
  expect struck_petals(tab) == "||||" and tab.count(css(".strike-count")) == 0
  tab.click("Undo")
  expect struck_petals(tab) == "|||CK|"
}

test "a lily can be opened with no marks at all" {
  tab = open_tab("/")
  puts = [
    (1, 1, "I"), (2, 1, "D"), (3, 2, "I"), (4, 1, "G"), (4, 2, "F"), (5, 2, "G"),
    (6, 2, "D"), (7, 1, "K"), (8, 2, "A"), (9, 3, "L"), (9, 2, "A"), (10, 1, "B"),
  ]

  for (number, layer, petal) in puts {
    choose_pinhole(tab, number)
    put(tab, layer, petal)
  }

  expect progress(tab) == "20 of 20" and tab.count(css(".met")) == 10
  float_to_the_end(tab)
  expect text_of(tab, ".note b") == "B, H and K opened first." and tab.count(css(".heart")) == 1
}

test "a put strikes the petals that aren't shown too, and putting again isn't a move" {
  tab = open_tab("/")
  mark(tab, "IJ")
  expect unstruck_petals(tab) == "I|J"
  for _ in 0..2 { put(tab, 1, "I") }
  expect struck_petals(tab) == "J|"
  tab.click("Undo")
  expect struck_petals(tab) == "|" and progress(tab) == "1 of 20"
}

test "the side view narrows down as the table is filled" {
  tab = open_tab("/")
  tab.click("Previous pinhole")
  expect text_of(tab, ".side-view p") == "Pinhole 10. The top layer is pink."
  expect text_of(tab, ".leaf") == "B C D|B C D|B C D" and tab.count(css(".pierced")) == 6
  mark(tab, "BC BD")
  expect text_of(tab, ".leaf") == "B|C D|C D"
  tab.click("Next pinhole")
  expect text_of(tab, ".pin.chosen") == "1"
}

test "the side view warns just when the table goes against its own pinhole" {
  tab = open_tab("/")
  calm = "Side view: what your table allows in each layer."
  expect text_of(tab, ".caption") == calm
  mark(tab, "IJ")
  expect text_of(tab, ".caption") == calm and tab.count(css(".side-view.broken")) == 0
  mark(tab, "JI")
  expect text_of(tab, ".caption") == "Your table goes against this pinhole."
  expect tab.count(css(".side-view.broken")) == 1 and text_of(tab, ".leaf") == "J|I"
  tab.click("Next pinhole")
  expect text_of(tab, ".caption") == calm and tab.count(css(".side-view.broken")) == 0
}
