// No message hides a refusal.
import test_tabs { BrowserTab, css, open_tab, wait }

import ./playing { mark, progress, strike, text_of }
import ./screens { Screen, is_on_screen, open_on, phone, scroll_to }

with test_tabs

fn expect_readable(tab: BrowserTab, screen: Screen, words: Str) {
  refusal = css(".refusal")
  box = tab.bounding_box(refusal)
  expect text_of(tab, ".refusal").starts_with(words)
  expect is_on_screen(tab, ".refusal", screen: screen)
  expect not tab.bounding_boxes(css("[role=alert], .toast, [role=tooltip]"))
    .any(it => it.overlaps(box))

  // Pointing fails if anything else is in the way, whatever it's called.
  tab.point_at(refusal, box.width / 2.0, box.height / 2.0)
}

test "the warning about saving doesn't hide a refusal at the foot of a phone" {
  screen = each(phone, Screen { width: 390, height: 844 })
  tab = open_on(screen, "/")
  tab.set_storage_full(true)
  mark(tab, "BA LB")
  scroll_to(tab, "#square-11-0", screen.height - 10)
  tab.tap("A over L")
  expect_readable(tab, screen, "That would make a circle: A over L over B over A.")
  strike(tab, 1, "I")
  scroll_to(tab, ".layers", screen.height)
  tab.tap("Strike gold J from the top layer")
  expect_readable(tab, screen, "That would leave no way to stack pinhole 1.")
}

const phone_to_desktop: List<Screen> = [
  phone,
  Screen { width: 640, height: 320 },
  Screen { width: 820, height: 500 },
  Screen { width: 1056, height: 500 },
  Screen { width: 1440, height: 700 },
]

test "a refusal can be read from wherever it was made, with every message showing" {
  set_time_limit(3m)
  screen = each(phone_to_desktop)
  tab = open_on(screen, "/?level=gentle&lily=1&table=damaged")
  tab.set_storage_full(true)
  tab.press_in("Strike pink I from the top layer", "enter")
  for square in ["J over K", "K over A", "A over B", "B over L"] { tab.press_in(square, "enter") }

  // The first and last rows of the table and of the side view. The keys reach under a toast.
  for (target, words) in [
    ("#square-0-9", "That would make a circle"),
    ("#square-11-0", "That would make a circle"),
    ("#layer-0-9", "That would leave no way"),
    ("#layer-1-8", "That would leave no way"),
  ] {
    for y in [45, screen.height] {
      while tab.count(css(".toast")) < 4 { tab.press_in("Copy link", "enter") }
      tab.focus(css(target))
      scroll_to(tab, target, y)
      tab.press("enter")
      expect_readable(tab, screen, words)
    }
  }
}

test "a tooltip doesn't hide a refusal" {
  screen = Screen { width: 1280, height: 800 }
  tab = open_tab("/")
  mark(tab, "BA LB AL")
  for button in ["Undo", "Redo", "Clear the table"] {
    tab.hover(button)
    wait(1s)
    expect text_of(tab, "[role=tooltip]") == button
    expect_readable(tab, screen, "That would make a circle")
  }
}

test "a refused mark isn't a move, so Redo still works, and that ends the refusal" {
  tab = open_tab("/")
  mark(tab, "HI IJ DC")
  tab.click("Undo")
  mark(tab, "JH")
  expect text_of(tab, ".note.refusal").starts_with("That would make a circle")
  expect progress(tab) == "3 of 20" and tab.is_enabled("Redo")
  tab.click("Redo")
  expect progress(tab) == "4 of 20" and tab.count(css(".refusal, .trouble")) == 0
}

test "the side view repeats a refused strike only at the pinhole where it was tried" {
  words = "That would leave no way to stack pinhole 1. Take back a strike or a mark first."
  tab = open_tab("/")
  strike(tab, 1, "IJ")
  expect text_of(tab, ".note p") == words and text_of(tab, ".caption") == words
  tab.click("Next pinhole")
  expect text_of(tab, ".note p") == words
  expect text_of(tab, ".caption") == "Side view: what your table allows in each layer."
  tab.click("Previous pinhole")
  expect text_of(tab, ".note p") == words and text_of(tab, ".caption") == words
}
