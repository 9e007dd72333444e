// How to play.
import test_tabs { css, open_tab }

with test_tabs

test "the help opens and closes, and the keys that it lists work" {
  tab = open_tab("/")
  tab.click("How to play")
  expect tab.is_visible("Carry what you learn.")
  tab.click("Back to the lily")
  for key in ["n", "n", "p"] { tab.press(key) }
  expect tab.texts(css(".pin.chosen")) == ["2"]
  tab.press("h")
  tab.click("Show me how")
  tab.press("ctrl+z")
  expect tab.texts("I over J") == [""]
  tab.press("ctrl+shift+z")
  expect tab.texts("I over J") == ["▲"]
}

test "the question mark opens the help" {
  tab = open_tab("/")
  tab.press_in("Hint", "?")
  expect tab.is_visible("Carry what you learn.")
}

test "the help mentions Copy link" {
  tab = open_tab("/")
  tab.click("How to play")
  expect tab.has_text(css("dialog"), "Copy link copies a link to this lily")
}
