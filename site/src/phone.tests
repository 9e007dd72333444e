// The page fits a phone, and works by touch. Refusals on a phone are in refusal.tests.
import test_tabs { css, open_tab }

import ./playing { mark, progress, struck_petals, text_of }
import ./sample_links { link_a, plain_link }
import ./screens { is_on_screen, open_phone, tap_at }

with test_tabs

test "each petal of a stack of five is a finger's size, and can be struck and put by touch" {
  tab = open_phone()
  expect not tab.overflows_horizontally(css("html"))
  for layer in 0..5 {
    for petal in [1, 2, 3, 4, 10] {
      box = tab.bounding_box(css("#layer-{layer}-{petal}"))
      expect box.width >= 44.0 and box.height >= 44.0
    }
  }

  for target in ["Strike gold B from the fourth layer", "Put", "Put white C in the top layer"] {
    tab.tap(target)
  }

  expect struck_petals(tab) == "BDEK|||B|"
}

test "Copy link fits, and works by touch" {
  tab = open_phone()
  mark(tab, "CB")
  tap_at(tab, ".worksheet .tools > :nth-child(4)", 0)
  expect (tab.copied() else "").contains("?level=deep&lily=7&table=")
  expect text_of(tab, ".toast").contains("Link copied.") and is_on_screen(tab, ".toast")
  box = tab.bounding_box("Copy link")
  expect box.x + box.width <= 360.0 and box.height >= 44.0
  expect not tab.overflows_horizontally(css("html"))
}

test "a link's question is on the first screen, and can be answered by touch" {
  tab = open_phone()
  tab.visit(plain_link)
  mark(tab, "BA")
  tab.visit(link_a)
  expect is_on_screen(tab, ".link-question") and not tab.overflows_horizontally(css("html"))
  (answer, filled) = each(("Keep mine", 1), ("Use the link’s", 4))
  expect tab.bounding_box(answer).height >= 44.0
  tab.tap(answer)
  expect progress(tab) == "{filled} of 20"
  expect tab.count(css(".link-question")) == 0
}

test "the deepest lily fits a small phone" {
  tab = open_tab("/?level=deep&lily=1")
  tab.resize(340, 700)
  expect not tab.overflows_horizontally(css("html"))
}
