// Whatever the pointer can bring up on the flower or do in the side view, the keyboard can too.
import test_tabs { BrowserTab, css, open_tab }

import ./help { commands }
import ./lily { letter, petals, spots }
import ./playing { choose_pinhole, mark, progress, strike, struck_petals, text_of }
import ./setter { Level, puzzle_for }

with test_tabs

fn highlights(tab: BrowserTab) -> Text {
  "{text_of(tab, ".label.lit")}, with {tab.count(css(".shared"))} shaded"
}

fn shown_by_pointer(level: Level) -> List<Text> {
  tab = open_tab("/?level={level.name}&lily=1", browser: "mouse")
  puzzle = puzzle_for(level, 1)
  var shown = List<Text>()
  for at in 0..puzzle.pinholes.size {
    tab.click(css(".pin", text: "{at + 1}"))
    shown.push(highlights(tab))
  }

  letters = petals.map(petal => css(".label", text: letter(petal)))
  squares = puzzle.lily.pairs().map(pair => css("#square-{pair.upper}-{pair.lower}"))
  for target in letters + squares {
    tab.hover(target)
    shown.push(highlights(tab))
  }

  shown
}

// Repeats each key that the help lists, and goes to every square that the arrows lead to.
fn shown_by_keys(level: Level) -> Set<Text> {
  tab = open_tab("/?level={level.name}&lily=1", browser: "keyboard")
  var shown = Set<Text>()
  for command in commands {
    if command.id == :help { continue }
    for _ in spots {
      tab.press(command.keys.replace("mod", "ctrl"))
      _ = shown.add(highlights(tab))
    }
  }

  var waiting: List<Text> = ["A over B"]
  var reached = Set.of(waiting)
  while waiting.pop() is some(square) {
    for arrow in ["left", "right", "up", "down"] {
      tab.press_in(square, arrow)
      _ = shown.add(highlights(tab))
      next = tab.name_of(css(":focus"))
      if reached.add(next) { waiting.push(next) }
    }
  }

  shown
}

test "the keys show all that the pointer does" {
  set_time_limit(120s)
  level = each(Level.gentle, Level.deep)
  (by_pointer, by_keys) = (shown_by_pointer(level), shown_by_keys(level))
  expect by_pointer.filter(shown => not by_keys.has(shown)) == []
}

test "the keys strike, put and take back" {
  tab = open_tab("/")
  for key in ["n", "n", "n"] { tab.press(key) }
  tab.press_in("Put", "tab")
  for key in ["right", "right", "s", "enter"] { tab.press(key) }
  expect tab.is_focused("Put pink G in the top layer") and struck_petals(tab) == "EF||"
  for key in ["down", "s", "space"] { tab.press(key) }
  expect struck_petals(tab) == "EF|F|" and progress(tab) == "3 of 20"
  tab.press("enter")
  expect struck_petals(tab) == "EF||"
  tab.press("tab")
  expect tab.is_focused("A over B")
}

test "the arrows reach every petal of a side view that has gaps" {
  tab = open_tab("/?level=deep&lily=7")
  choose_pinhole(tab, 4)
  strike(tab, 4, "BDE")
  mark(tab, "CB BD")
  var waiting: List<Text> = [tab.name_of(css(`.candidate[tabindex="0"]`))]
  var reached = Set.of(waiting)
  while waiting.pop() is some(petal) {
    for arrow in ["left", "right", "up", "down"] {
      tab.press_in(petal, arrow)
      next = tab.name_of(css(":focus"))
      if reached.add(next) { waiting.push(next) }
    }
  }

  expect reached.size == 14 and tab.count(css(".candidate")) == 14
}

test "the arrows still work once the petal that had the focus has gone" {
  tab = open_tab("/")
  strike(tab, 2, "I")
  mark(tab, "IJ")
  tab.press_in("Take back the strike on pink I in the bottom layer", "enter")
  expect tab.count(css(".candidate")) == 2
  tab.press("up")
  expect tab.is_focused("Strike pink I from the top layer")

  // A thinner stack has no such layer or petal, and Tab still has somewhere to stop.
  tab.press("p")
  strike(tab, 3, "B")
  tab.press("n")
  expect tab.count(css(`.candidate[tabindex="0"]`)) == 1
}

test "the arrow keys skip the pairs that don't overlap" {
  tab = open_tab("/")
  tab.press_in("A over B", "right")
  expect tab.is_focused("A over J")
  tab.press("up")
  tab.press("down")
  tab.press("enter")
  expect tab.texts("H over J") == ["▲"]
}

test "the keyboard's square shows where its petals meet, as the pointer's does" {
  tab = open_tab("/")
  tab.press_in("A over B", "right")
  expect text_of(tab, ".label.lit") == "A|J" and tab.count(css(".shared")) == 2
  tab.press("tab")
  expect text_of(tab, ".label.lit") == "I|J" and tab.count(css(".shared")) == 0
}

test "a key shows one petal's reach at a time, until a pinhole is chosen" {
  tab = open_tab("/")
  var shown = List<Text>()
  for key in ["r", "r", "shift+r", "shift+r", "r", "n", "shift+r"] {
    tab.press(key)
    shown.push(text_of(tab, ".label.lit"))
  }

  expect shown == ["A", "B", "A", "L", "A", "C|D", "L"]
}
