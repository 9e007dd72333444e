// Each link is copied in one browser, and opened in another that has never been to the page.
import test_tabs { BrowserTab, css, open_tab, wait }

import ./playing {
  choose_pinhole, float_to_the_end, float_until_first_wave, mark, open_filled, pencil, progress,
  put, strike, struck_petals, text_of, unstruck_petals,
}
import ./sample_links { copied_link, open_elsewhere, origin }

with test_tabs

fn start_gentle_lily() -> BrowserTab {
  tab = open_tab("/")
  mark(tab, "IJ DC")
  choose_pinhole(tab, 4)
  put(tab, 1, "G")
  tab
}

test "a friend gets the marks and strikes, and can play on from them" {
  friend = open_elsewhere(copied_link(start_gentle_lily()))
  expect progress(friend) == "4 of 20" and pencil(friend) == "GE GF"
  expect text_of(friend, ".met .ordinal") == "1|2" and friend.is_disabled("Undo")
  expect text_of(friend, ".pinhole:has(.strike-count) .ordinal") == "4"
  expect text_of(friend, ".strike-count") == "2 strikes"
  choose_pinhole(friend, 4)
  friend.click("Take back the strike on gold F in the top layer")
  expect progress(friend) == "2 of 20"
  for button in ["Next lily", "Previous lily"] { friend.click(button) }
  expect progress(friend) == "2 of 20"
}

test "a Deep lily's side view travels, and copying isn't a move" {
  tab = open_tab("/?level=deep&lily=7")
  choose_pinhole(tab, 4)
  strike(tab, 4, "BDE")
  mark(tab, "CB BD")
  friend = open_elsewhere(copied_link(tab))
  choose_pinhole(friend, 4)
  expect friend.address() == "/?level=deep&lily=7" and progress(friend) == "5 of 33"
  expect unstruck_petals(friend) == "CE|BCE|BDE|K|DE" and struck_petals(friend) == "|||BDE|"
  tab.click("Undo")
  expect tab.texts("B over D") == [""] and tab.texts("C over B") == ["▲"]
  _ = copied_link(tab)
  tab.click("Redo")
  expect progress(tab) == "5 of 33"
}

test "wrong work travels as it is" {
  tab = open_tab("/")
  mark(tab, "JI")
  choose_pinhole(tab, 2)
  strike(tab, 1, "D")
  friend = open_elsewhere(copied_link(tab))
  expect progress(friend) == "2 of 20" and pencil(friend) == "CD"
  expect text_of(friend, ".broken .ordinal") == "1|2"
  friend.click("Hint")
  expect text_of(friend, ".note p") == "Look again at J over I. That mark is wrong."
}

test "a lily stays afloat while its link is copied, and its bloom doesn't travel" {
  tab = open_filled()
  float_until_first_wave(tab)
  link = copied_link(tab)
  expect tab.count(css(".open-petal")) == 3
  wait(10s)
  expect copied_link(tab) == link and tab.count(css(".heart")) == 1
  expect tab.attribute("Gentle", "aria-description") == "1 in bloom"

  friend = open_elsewhere(link)
  expect progress(friend) == "20 of 20" and friend.count(css(".folded")) == 12
  expect friend.attribute("Gentle", "aria-description") == "0 in bloom"
  float_to_the_end(friend)
  expect text_of(friend, ".note b") == "B, H and K opened first."
}

test "a Deep lily with every mark and strike fits in a link" {
  set_time_limit(120s)
  tab = open_tab("/?level=deep&lily=7")
  var inked = Set<Text>()
  for at, stack in ["LBA", "HGF", "CBD", "CBDKE", "CDE", "HGKEF", "IJ", "IJK", "HIJKE", "LBKEA"] {
    choose_pinhole(tab, at + 1)
    for layer in 0..stack.size {
      put(tab, layer + 1, stack[layer..layer + 1])
      for below in layer + 1..stack.size {
        _ = inked.add("{stack[layer..layer + 1]}{stack[below..below + 1]}")
      }
    }
  }

  for pair in inked { mark(tab, pair) }
  friend = open_elsewhere(copied_link(tab))
  expect friend.count(css(".square.over")) == 33 and friend.count(css(".penciled")) == 0
  expect friend.texts(css(".strike-count")).sum(it => it.cut(' ').0.to_int() else 0) == 112
  expect friend.count(css(".met")) == 10
}

test "with nothing marked or struck, it's the lily's plain link" {
  tab = open_tab("/?level=tricky&lily=9999")
  if each(false, true) { mark(tab, "AB AB") }
  link = copied_link(tab)
  expect link == "{origin}/?level=tricky&lily=9999"
  friend = open_elsewhere(link)
  expect text_of(friend, ".lily-name") == "Lily 9999" and progress(friend) == "0 of 25"
}

test "a strike that settles no pair travels too" {
  tab = open_tab("/?level=deep&lily=7")
  strike(tab, 1, "A")
  friend = open_elsewhere(copied_link(tab))
  expect struck_petals(friend) == "A||" and progress(friend) == "0 of 33"
}

test "the keys copy the link, and a hint stays on the page" {
  tab = open_tab("/")
  mark(tab, "IJ")
  tab.click("Hint")
  tab.press_in("Clear the table", "tab")
  tab.press(each("enter", "space"))
  expect tab.is_focused("Copy link") and tab.is_visible("Show me how")
  expect progress(open_elsewhere(tab.copied() else "")) == "1 of 20"
}

type RefusingCopier {}

RefusingCopier is Copier {
  fn write(self, _text: Str) -> Copier.write { :refused }
}

test "a browser that won't copy shows the link" with Copier = RefusingCopier {} {
  tab = start_gentle_lily()
  tab.click("Copy link")
  expect not tab.is_visible("Link copied.") and tab.is_focused(css("textarea"))
  expect progress(open_elsewhere(tab.value(css("textarea")))) == "4 of 20"
  tab.press("escape")
  expect tab.count(css("dialog")) == 0 and tab.is_focused("Copy link")
}

test "a lily blooms behind the link that's shown" with Copier = RefusingCopier {} {
  tab = open_filled()
  for button in ["Float the lily", "Copy link"] { tab.click(button) }
  wait(10s)
  tab.click("Back to the lily")
  expect tab.count(css(".heart")) == 1
}
