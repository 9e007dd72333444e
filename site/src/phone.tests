// The side view, refusals and links on a phone that's 360 pixels wide.
import test_tabs { css }

import ./linking { link_a, plain_link }
import ./playing { choose_pinhole, mark, progress, strike, struck_petals, text_of }
import ./screens { is_on_screen, open_phone, tap_at }

with test_tabs

test "each petal of a stack of five is a finger's size, and can be struck and put by touch" {
  tab = open_phone()
  expect not tab.overflows_horizontally(css("html"))
  for layer in 0..5 {
    for petal in [1, 2, 3, 4, 10] {
      box = tab.bounding_box(css("#layer-{layer}-{petal}"))
      expect box.width >= 44.0 and box.height >= 44.0
    }
  }

  for target in ["Strike gold B from the fourth layer", "Put", "Put white C in the top layer"] {
    tab.tap(target)
  }

  expect struck_petals(tab) == "BDEK|||B|"
}

test "a refused strike is seen from wherever it was tapped" {
  tab = open_phone()
  strike(tab, 1, "BCDE")
  tap_at(tab, "#layer-0-10", each(0, 300, 590))
  expect text_of(tab, ".close-up .refusal").contains("pinhole 4.")
  expect is_on_screen(tab, ".close-up .refusal")
  tab.click("Next pinhole")
  expect tab.count(css(".close-up .refusal")) == 0
}

test "a refused mark is seen from wherever it was tapped" {
  tab = open_phone()
  is_circle = each(true, false)
  if is_circle {
    mark(tab, "BC CD DE EK KL LA")
  } else {
    choose_pinhole(tab, 1)
    strike(tab, 1, "AL")
  }

  tap_at(tab, "#square-0-1", each(0, 400))
  expect text_of(tab, ".note.trouble").contains(if is_circle { "circle" } else { "pinhole 1." })
  expect is_on_screen(tab, ".note p")
}

test "Copy link fits, and works by touch" {
  tab = open_phone()
  mark(tab, "CB")
  tap_at(tab, ".worksheet .tools > :nth-child(4)", 0)
  expect (tab.copied() else "").contains("?level=deep&lily=7&table=")
  expect text_of(tab, ".toast").contains("Link copied.") and is_on_screen(tab, ".toast")
  box = tab.bounding_box("Copy link")
  expect box.x + box.width <= 360.0 and box.height >= 44.0
  expect not tab.overflows_horizontally(css("html"))
}

test "a link's question is on the first screen, and can be answered by touch" {
  tab = open_phone()
  tab.visit(plain_link)
  mark(tab, "BA")
  tab.visit(link_a)
  expect is_on_screen(tab, ".link-question") and not tab.overflows_horizontally(css("html"))
  (answer, filled) = each(("Keep mine", 1), ("Use the link’s", 4))
  expect tab.bounding_box(answer).height >= 44.0
  tab.tap(answer)
  expect progress(tab) == "{filled} of 20"
  expect tab.count(css(".link-question")) == 0
}

test "the table stays where it is when a refused strike makes way for a toast" {
  tab = open_phone()
  strike(tab, 1, "BCDE")
  tab.tap("Copy link")
  before = tab.bounding_box(css(".close-up")).height
  tap_at(tab, "#layer-0-10", 300)
  expect (tab.bounding_box(css(".close-up")).height - before).abs() < 0.5
  expect is_on_screen(tab, ".refusal") and is_on_screen(tab, ".toast")
}

test "word of a link that can't be read is on the first screen, and doesn't hide a refusal" {
  tab = open_phone()
  tab.visit("/?level=deep&lily=7&table=!!!")
  expect is_on_screen(tab, ".toast")
  mark(tab, "BC CD DE EK KL LA")
  tap_at(tab, "#square-0-1", 0)
  expect not tab.bounding_box(css(".toast")).overlaps(tab.bounding_box(css(".note.trouble")))
}
