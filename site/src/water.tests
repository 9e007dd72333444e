// Floating the lily on the page. floating.tests has the tests of which petals open.
import test_tabs { css, open_tab, role, wait }

import ./playing { float_to_the_end, float_until_first_wave, mark, open_filled, solution, text_of }

with test_tabs

test "a right table opens layer by layer" {
  tab = open_tab("/")
  expect tab.is_disabled("Float the lily")
  mark(tab, solution)
  float_until_first_wave(tab)
  expect text_of(tab, ".open-petal") == "B|H|K" and tab.count(css(".risen")) == 3
  expect tab.count(css(".risen:is([data-petal=B], [data-petal=H], [data-petal=K])")) == 3
  expect text_of(tab, ".open-petal.paper-pink") == "B|K"
  expect tab.attribute(css(".open-petal", text: "K"), "transform") == "rotate(270)"
  wait(10s)
  expect text_of(tab, ".open-petal") == "B|H|K|A|G|I|D|F|J|L|C|E" and tab.count(css(".heart")) == 1
  expect text_of(tab, ".note p")
    == "B, H and K opened first. Then came A, G and I; then D, F, J and L; then C and E."
}

test "a wrong table snags, and can be mended and floated again" {
  tab = open_tab("/")
  mark(tab, "{solution} CD")
  tab.click("B over C")
  float_to_the_end(tab)
  expect text_of(tab, ".note b") == "C tried to rise, but it’s caught under D."
  expect text_of(tab, ".open-petal") == "B|H|K" and tab.count(css(".heart")) == 0
  expect tab.count(css(".square.snagged")) == 2
  expect tab.count(css("g:has(> .snagged.paper-white) + g > .snagged.paper-gold")) == 1
  mark(tab, "DC")
  expect tab.count(css(".open-petal")) == 0
  float_to_the_end(tab)
  expect tab.count(css(".open-petal")) == 12
}

test "changing the table takes the lily out of the water" {
  tab = open_filled()
  float_until_first_wave(tab)
  tab.click("Undo")
  wait(10s)
  expect tab.count(css(".open-petal, .heart")) == 0 and tab.is_disabled("Float the lily")
}

test "leaving a lily while it floats doesn't open the next one" {
  tab = open_filled()
  tab.click("Float the lily")
  tab.click("Next lily")
  wait(10s)
  expect tab.count(css(".open-petal")) == 0
    and not tab.is_visible(role(:img, "You’ve opened this one"))
  tab.click("Previous lily")
  tab.double_click("Float the lily")
  expect not tab.is_visible(role(:img, "You’ve opened this one"))
  wait(10s)
  expect tab.is_visible(role(:img, "You’ve opened this one"))
}
