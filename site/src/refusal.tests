// What the page says when it refuses a move, and that it can be read on any screen.
import test_tabs { BrowserTab, css, open_tab, wait }

import ./playing { choose_pinhole, mark, pencil, progress, put, strike, struck_petals, text_of }
import ./screens { Screen, is_on_screen, open_on, open_phone, phone, scroll_to, tap_at }

with test_tabs

fn names_pinhole(tab: BrowserTab, number: Int) -> Bool {
  text_of(tab, ".note.trouble p")
    == "That would leave no way to stack pinhole {number}. Take back a strike or a mark first."
}

test "what follows is penciled in, and its opposite is refused as a circle" {
  tab = open_tab("/")
  mark(tab, "HI IJ")
  expect tab.texts("H over J") == ["▲"] and tab.count(css(".penciled")) == 2
  mark(tab, "JH")
  expect text_of(tab, ".note p")
    == "That would make a circle: J over H over I over J. Erase one of those marks first."
  expect tab.texts("H over J") == ["▲"] and progress(tab) == "3 of 20"
  mark(tab, "HI JH")
  expect tab.texts("I over H") == ["▲"] and tab.count(css(".trouble")) == 0
}

test "a move that would leave no stack is refused, and a hint finds the wrong strike" {
  tab = open_tab("/")
  strike(tab, 1, "I")
  expect pencil(tab) == "JI" and text_of(tab, ".broken .ordinal") == "1"
  strike(tab, 1, "J")
  expect names_pinhole(tab, 1) and struck_petals(tab) == "I|"
  choose_pinhole(tab, 2)
  mark(tab, "IJ")
  expect names_pinhole(tab, 1) and pencil(tab) == "JI"
  tab.click("Hint")
  expect text_of(tab, ".note p")
    == "Look again at pinhole 1. You’ve struck I from the top layer, and that strike is wrong."
  expect text_of(tab, ".pin.chosen") == "1"
  tab.click("Undo")
  expect progress(tab) == "0 of 20" and struck_petals(tab) == "|" and tab.is_disabled("Undo")
}

test "a mark that goes against the pencil is refused, but the mark behind it can be turned over" {
  tab = open_tab("/")
  choose_pinhole(tab, 5)
  put(tab, 2, "G")
  mark(tab, "GF")
  expect pencil(tab) == "HF HG" and progress(tab) == "3 of 20"
  mark(tab, "GH")
  expect names_pinhole(tab, 5) and pencil(tab) == "HF HG"
  mark(tab, "FG")
  expect pencil(tab) == "FH GH" and tab.texts("F over G") == ["▲"]
}

test "a put that would leave another pinhole no stack is refused whole, and names that one" {
  tab = open_tab("/?level=deep&lily=7")

  // Pinhole 3 has B, C and D, which are all at pinhole 4 too.
  choose_pinhole(tab, 3)
  strike(tab, 1, "B")
  choose_pinhole(tab, 4)
  put(tab, 1, "B")
  expect names_pinhole(tab, 3) and struck_petals(tab) == "||||"
  tab.click("Undo")
  expect tab.is_disabled("Undo") and tab.count(css(".strike-count")) == 0
}

test "a refused mark isn't a move, so Redo still works, and that ends the refusal" {
  tab = open_tab("/")
  mark(tab, "HI IJ DC")
  tab.click("Undo")
  mark(tab, "JH")
  expect text_of(tab, ".note.refusal").starts_with("That would make a circle")
  expect progress(tab) == "3 of 20" and tab.is_enabled("Redo")
  tab.click("Redo")
  expect progress(tab) == "4 of 20" and tab.count(css(".refusal, .trouble")) == 0
}

test "the side view repeats a refused strike only at the pinhole where it was tried" {
  words = "That would leave no way to stack pinhole 1. Take back a strike or a mark first."
  tab = open_tab("/")
  strike(tab, 1, "IJ")
  expect text_of(tab, ".note p") == words and text_of(tab, ".caption") == words
  tab.click("Next pinhole")
  expect text_of(tab, ".note p") == words
  expect text_of(tab, ".caption") == "Side view: what your table allows in each layer."
  tab.click("Previous pinhole")
  expect text_of(tab, ".note p") == words and text_of(tab, ".caption") == words
}

test "a refused strike is seen from wherever it was tapped" {
  tab = open_phone()
  strike(tab, 1, "BCDE")
  tap_at(tab, "#layer-0-10", each(0, 300, 590))
  expect text_of(tab, ".side-view .refusal").contains("pinhole 4.")
  expect is_on_screen(tab, ".side-view .refusal")
  tab.click("Next pinhole")
  expect tab.count(css(".side-view .refusal")) == 0
}

test "a refused mark is seen from wherever it was tapped" {
  tab = open_phone()
  is_circle = each(true, false)
  if is_circle {
    mark(tab, "BC CD DE EK KL LA")
  } else {
    choose_pinhole(tab, 1)
    strike(tab, 1, "AL")
  }

  tap_at(tab, "#square-0-1", each(0, 400))
  expect text_of(tab, ".note.trouble").contains(if is_circle { "circle" } else { "pinhole 1." })
  expect is_on_screen(tab, ".note p")
}

test "the table stays where it is when a refused strike makes way for a toast" {
  tab = open_phone()
  strike(tab, 1, "BCDE")
  tab.tap("Copy link")
  before = tab.bounding_box(css(".side-view")).height
  tap_at(tab, "#layer-0-10", 300)
  expect (tab.bounding_box(css(".side-view")).height - before).abs() < 0.5
  expect is_on_screen(tab, ".refusal") and is_on_screen(tab, ".toast")
}

test "word of a link that can't be read is on the first screen, and doesn't hide a refusal" {
  tab = open_phone()
  tab.visit("/?level=deep&lily=7&table=!!!")
  expect is_on_screen(tab, ".toast")
  mark(tab, "BC CD DE EK KL LA")
  tap_at(tab, "#square-0-1", 0)
  expect not tab.bounding_box(css(".toast")).overlaps(tab.bounding_box(css(".note.trouble")))
}

fn expect_readable(tab: BrowserTab, screen: Screen, words: Str) {
  refusal = css(".refusal")
  box = tab.bounding_box(refusal)
  expect text_of(tab, ".refusal").starts_with(words)
  expect is_on_screen(tab, ".refusal", screen: screen)
  expect not tab.bounding_boxes(css("[role=alert], .toast, [role=tooltip]"))
    .any(it => it.overlaps(box))

  // Pointing fails if anything else is in the way, whatever it's called.
  tab.point_at(refusal, box.width / 2.0, box.height / 2.0)
}

test "the warning about saving doesn't hide a refusal at the foot of a phone" {
  screen = each(phone, Screen { width: 390, height: 844 })
  tab = open_on(screen, "/")
  tab.set_storage_full(true)
  mark(tab, "BA LB")
  scroll_to(tab, "#square-11-0", screen.height - 10)
  tab.tap("A over L")
  expect_readable(tab, screen, "That would make a circle: A over L over B over A.")
  strike(tab, 1, "I")
  scroll_to(tab, ".layers", screen.height)
  tab.tap("Strike gold J from the top layer")
  expect_readable(tab, screen, "That would leave no way to stack pinhole 1.")
}

const phone_to_desktop: List<Screen> = [
  phone,
  Screen { width: 640, height: 320 },
  Screen { width: 820, height: 500 },
  Screen { width: 1056, height: 500 },
  Screen { width: 1440, height: 700 },
]

test "a refusal can be read from wherever it was made, with every message showing" {
  set_time_limit(3m)
  screen = each(phone_to_desktop)
  tab = open_on(screen, "/?level=gentle&lily=1&table=damaged")
  tab.set_storage_full(true)
  tab.press_in("Strike pink I from the top layer", "enter")
  for square in ["J over K", "K over A", "A over B", "B over L"] { tab.press_in(square, "enter") }

  // The first and last rows of the table and of the side view. The keys reach under a toast.
  for (target, words) in [
    ("#square-0-9", "That would make a circle"),
    ("#square-11-0", "That would make a circle"),
    ("#layer-0-9", "That would leave no way"),
    ("#layer-1-8", "That would leave no way"),
  ] {
    for y in [45, screen.height] {
      while tab.count(css(".toast")) < 4 { tab.press_in("Copy link", "enter") }
      tab.focus(css(target))
      scroll_to(tab, target, y)
      tab.press("enter")
      expect_readable(tab, screen, words)
    }
  }
}

test "a tooltip doesn't hide a refusal" {
  screen = Screen { width: 1280, height: 800 }
  tab = open_tab("/")
  mark(tab, "BA LB AL")
  for button in ["Undo", "Redo", "Clear the table"] {
    tab.hover(button)
    wait(1s)
    expect text_of(tab, "[role=tooltip]") == button
    expect_readable(tab, screen, "That would make a circle")
  }
}
