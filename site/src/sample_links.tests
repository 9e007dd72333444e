// Links that the page tests share, and their steps for copying one.
import test_tabs { BrowserTab, css, open_tab }

pub const origin = "https://page.test"
pub const plain_link = "/?level=gentle&lily=1"

// I over J and D over C, with G put in the top layer of pinhole 4. That's 4 of 20 on Gentle 1.
pub const code_a = "00800000040000060000000000000037c56bfd"
pub const link_a = "{plain_link}&table={code_a}"

// This one has 1 of 20.
pub const link_b = "{plain_link}&table=0000000040000000000000000000001448e7f5"

pub const no_lily = "That link names no lily."
pub const unreadable = "The table in that link couldn’t be read."

const safe_in_a_chat = ascii_set_where(c => c is 'a'..='z' | '0'..='9' | '/' | '?' | '=' | '&')

// Whether the page is asking which table to keep.
pub fn asks(tab: BrowserTab) -> Bool { tab.is_visible("Use the link’s") }

pub fn copied_link(tab: BrowserTab) -> Text {
  tab.click("Copy link")
  expect tab.is_visible("Link copied.") and tab.count(css("dialog")) == 0
  tab.copied() else panic("nothing was copied")
}

// The part of a whole link that a tab can visit. A browser that has a name gets its own subdomain.
pub fn address_in(link: Str) -> Text {
  address = link.cut_text("page.test").1 else panic("that isn't a whole link to this site")
  expect link.size <= 1000 and address.bytes.all(byte => safe_in_a_chat.has(byte))
  address
}

pub fn open_elsewhere(link: Str, browser: Str = "friend") -> BrowserTab {
  expect link.starts_with("{origin}/")
  open_tab(address_in(link), browser: browser)
}
