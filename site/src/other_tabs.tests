// What happens when tabs share the browser's storage, including a tab that was frozen.
import random { Rng }
import test_tabs { BrowserTab, css, open_tab, wait }

import ./playing {
  float_to_the_end, float_until_first_wave, mark, open_filled, progress, put, solution, strike,
  struck_petals, text_of, while_frozen,
}
import ./sample_links { asks, link_b }

with test_tabs

test "two tabs share a table, and Undo in one can't erase the other's marks" {
  (first, second) = (open_tab("/"), open_tab("/"))
  mark(first, "IJ")
  mark(second, "DC")
  expect progress(first) == "2 of 20" and first.is_disabled("Undo")
}

test "a tab that was frozen can't erase the marks that another has made since" {
  tab = open_tab("/")
  mark(tab, "IJ")
  while_frozen(tab, other => mark(other, "DC BA"))
  expect progress(tab) == "1 of 20"
  tab.click(each("K over L", "I over J", "Undo", "Clear the table"))
  expect progress(tab) == "3 of 20" and tab.is_disabled("Undo")
  mark(tab, "KL")
  tab.reload()
  expect progress(tab) == "4 of 20"
}

test "a tab that was frozen can't put a link's table over one that it didn't ask about" {
  tab = open_tab("/")
  mark(tab, "DC")
  tab.visit(link_b)
  while_frozen(tab, other => mark(other, "BA KL"))
  tab.click("Use the link’s")
  expect progress(tab) == "3 of 20" and not asks(tab)
}

test "a tab that was frozen doesn't explain a hint that it couldn't mark" {
  tab = open_tab("/")
  tab.click("Hint")
  while_frozen(tab, other => mark(other, "JI"))
  tab.click("Show me how")
  expect tab.texts("J over I") == ["▲"] and text_of(tab, ".note p").starts_with("Press a square")
}

test "a tab that was frozen keeps its mark, and another's work on a different lily" {
  tab = open_tab("/")
  while_frozen(tab, other => {
    other.click("Deep")
    mark(other, "GF")
  })

  mark(tab, "IJ")
  expect tab.texts("I over J") == ["▲"]
  tab.click("Deep")
  expect tab.texts("G over F") == ["▲"]
}

test "a tab that was frozen counts its bloom, and keeps another's work" {
  tab = open_filled()
  while_frozen(tab, other => {
    other.click("Deep")
    mark(other, "GF")
  })

  float_to_the_end(tab)
  expect tab.attribute("Gentle", "aria-description") == "1 in bloom"
  expect text_of(tab, ".note b") == "B, H and K opened first."
  tab.click("Deep")
  expect tab.texts("G over F") == ["▲"]
}

test "a tab that was frozen counts its bloom, and folds up if its table has changed" {
  tab = open_filled()
  while_frozen(tab, other => mark(other, "EF"))
  float_to_the_end(tab)
  expect tab.attribute("Gentle", "aria-description") == "1 in bloom"
  expect text_of(tab, ".note p") == "Every pair is filled in. Float the lily to check them."
  expect tab.texts("E over F") == ["▲"]
}

test "another tab's change to this table clears Undo, even if it puts back an earlier table" {
  (first, second) = (open_tab("/"), open_tab("/"))
  mark(first, "IJ")
  mark(second, "IJ")
  expect first.is_disabled("Undo")
  mark(second, "IJ")
  mark(first, "DC")
  expect second.is_disabled("Undo") and progress(second) == "2 of 20"
}

test "a mark in another tab takes the lily out of the water" {
  (first, second) = (open_tab("/"), open_tab("/"))
  mark(first, solution)
  float_until_first_wave(first)
  expect first.count(css(".open-petal")) == 3
  mark(second, "JI")
  wait(10s)
  expect first.count(css(".open-petal")) == 0
  expect first.attribute("Gentle", "aria-description") == "0 in bloom"
}

test "a cleared table comes back with Undo, though another tab has gone to a different lily" {
  (first, second) = (open_tab("/"), open_tab("/"))
  mark(first, "IJ DC")
  first.click("Clear the table")
  second.click("Next lily")
  first.press("ctrl+z")
  expect progress(first) == "2 of 20"
}

test "a tab that was frozen can undo its first move" {
  tab = open_tab("/")
  mark(tab, "IJ DC")
  while_frozen(tab, other => other.click("Deep"))
  tab.click("Clear the table")
  tab.press("ctrl+z")
  expect progress(tab) == "2 of 20"
}

// Leafs through, marks and clears lilies other than the first Gentle one.
fn play_elsewhere(other: BrowserTab, edit rng: Rng) {
  match rng.below(4) {
    0 => other.click("Next lily")
    1 if other.is_enabled("Clear the table") => other.click("Clear the table")
    else => {
      other.click("Hint")
      other.click("Show me how")
    }
  }
}

test "a tab plays just as it would alone, whatever another does with other lilies" {
  set_time_limit(120s)
  is_heard = each(true, false)
  (tab, alone) = (open_tab("/"), open_tab("/", browser: "alone"))
  other = open_tab("/?level=gentle&lily=2", browser: "elsewhere")
  var rng = random.new(Int(is_heard))
  for it in [tab, alone] { mark(it, solution) }

  // These go through every kind of note, with Undo and Redo both in use.
  steps = [
    "Clear the table", "Undo", "Undo", "Redo", "J over H", "Hint", "D over E", "Hint",
    "Show me how", "E over F", "Hint", "Float the lily", "Fold it up", "Undo", "Float the lily",
  ]

  for step in steps {
    for it in [tab, alone] { it.click(step) }
    other.store(:local, "journal", tab.stored(:local, "journal"))
    play_elsewhere(other, edit rng)
    tab.store(:local, "journal", other.stored(:local, "journal"), is_heard: is_heard)
    if step == "Float the lily" { wait(10s) }
    expect tab.screen() == alone.screen()
  }

  expect tab.count(css(".heart")) == 1
}

test "another tab's strike shows here and clears Undo, though it settles no pair" {
  (first, second) = (open_tab("/?level=deep&lily=7"), open_tab("/?level=deep&lily=7"))
  strike(first, 1, "A")
  strike(second, 2, "B")
  expect struck_petals(first) == "A|B|" and progress(first) == "0 of 33"
  expect first.is_disabled("Undo") and second.is_enabled("Undo")
}

test "a tab that was frozen can't erase the strike that another has made since" {
  tab = open_tab("/")
  mark(tab, "DC")
  while_frozen(tab, other => strike(other, 1, "J"))
  tab.click(each("K over L", "Strike pink I from the top layer", "Undo", "Clear the table"))
  expect struck_petals(tab) == "J|" and progress(tab) == "2 of 20"
  expect tab.is_disabled("Undo")
}

test "a strike or a put takes the lily out of the water, whichever tab it's made in" {
  (first, second) = (open_tab("/"), open_tab("/"))
  mark(first, solution)
  float_until_first_wave(first)
  expect first.count(css(".open-petal")) == 3
  match each(0..3) {
    0 => put(first, 1, "I")
    1 => put(second, 1, "I")
    // This is refused, which stops a float as a refused mark does.
    else => strike(first, 1, "I")
  }

  wait(10s)
  expect first.count(css(".open-petal")) == 0
  expect first.attribute("Gentle", "aria-description") == "0 in bloom"
}
