// Whatever the pointer can bring up on the flower, the keyboard can too.
import test_tabs { BrowserTab, css, open_tab }

import ./help { commands }
import ./lily { letter, petals, spots }
import ./playing { text_of }
import ./setter { Level, puzzle_for }

with test_tabs

fn highlights(tab: BrowserTab) -> Text {
  "{text_of(tab, ".label.lit")}, with {tab.count(css(".shared"))} shaded"
}

fn shown_by_pointer(level: Level) -> List<Text> {
  tab = open_tab("/?level={level.name}&lily=1", browser: "mouse")
  puzzle = puzzle_for(level, 1)
  var shown = List<Text>()
  for at in 0..puzzle.pinholes.size {
    tab.click(css(".pin", text: "{at + 1}"))
    shown.push(highlights(tab))
  }

  letters = petals.map(petal => css(".label", text: letter(petal)))
  squares = puzzle.lily.pairs().map(pair => css("#square-{pair.upper}-{pair.lower}"))
  for target in letters + squares {
    tab.hover(target)
    shown.push(highlights(tab))
  }

  shown
}

// Repeats each key that the help lists, and goes to every square that the arrows lead to.
fn shown_by_keys(level: Level) -> Set<Text> {
  tab = open_tab("/?level={level.name}&lily=1", browser: "keyboard")
  var shown = Set<Text>()
  for command in commands {
    if command.id == :help { continue }
    for _ in spots {
      tab.press(command.keys.replace("mod", "ctrl"))
      _ = shown.add(highlights(tab))
    }
  }

  var waiting: List<Text> = ["A over B"]
  var reached = Set.of(waiting)
  while waiting.pop() is some(square) {
    for arrow in ["left", "right", "up", "down"] {
      tab.press_in(square, arrow)
      _ = shown.add(highlights(tab))
      next = tab.name_of(css(":focus"))
      if reached.add(next) { waiting.push(next) }
    }
  }

  shown
}

test "the keys show all that the pointer does" {
  set_time_limit(120s)
  level = each(Level.gentle, Level.deep)
  (by_pointer, by_keys) = (shown_by_pointer(level), shown_by_keys(level))
  expect by_pointer.filter(shown => not by_keys.has(shown)) == []
}
