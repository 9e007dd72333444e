// Steps and questions for the page tests that need a touch screen of some size. Those run in
// Chromium.
import test_tabs { BrowserTab, css, open_blank_tab }

import ./playing { choose_pinhole }

pub data Screen { width: Int, height: Int }

pub const phone = Screen { width: 360, height: 640 }

pub fn open_on(screen: Screen, address: Str) -> BrowserTab {
  tab = open_blank_tab()
  tab.add_touch_screen()
  tab.resize(screen.width, screen.height)
  tab.visit(address)
  tab
}

// Deep 7 on a phone, at a stack of five.
pub fn open_phone() -> BrowserTab {
  tab = open_on(phone, "/?level=deep&lily=7")
  choose_pinhole(tab, 4)
  tab
}

// Scrolls, as far as the page can, until the target's lower edge is this far down the screen.
pub fn scroll_to(tab: BrowserTab, selector: Str, y: Int) {
  box = tab.bounding_box(css(selector))
  tab.scroll_by(css("html"), 0, box.y + box.height - F64(y))
}

// Taps the target when it's this far above the foot of a phone, and expects it to stay there.
pub fn tap_at(tab: BrowserTab, selector: Str, gap: Int) {
  scroll_to(tab, selector, phone.height - gap)
  before = tab.bounding_box(css(selector))
  expect (before.y + before.height - F64(phone.height - gap)).abs() < 1.5
  tab.tap(css(selector))
  expect tab.bounding_box(css(selector)) == before
}

pub fn is_on_screen(tab: BrowserTab, selector: Str, screen: Screen = phone) -> Bool {
  box = tab.bounding_box(css(selector))
  fits_across = box.x >= 0.0 and box.x + box.width <= F64(screen.width)
  fits_across and box.y >= 0.0 and box.y + box.height <= F64(screen.height) + 0.5
}
