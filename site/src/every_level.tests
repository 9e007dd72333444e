// Plays lilies of every level on the page. The page makes its lily in JavaScript and these tests
// make theirs natively, so they also show that a number gives the same lily in both.
import test_tabs { BrowserTab, css, open_tab, role }

import ./facts { colors_of }
import ./lily { Color, Pair, letter, petals }
import ./plain { consequences, peeled }
import ./playing { float_to_the_end, mark, press_square, progress, text_of }
import ./puzzle { Puzzle }
import ./samples { spelled }
import ./setter { Level, Number, puzzle_for }
import ./wording { sentence }

with test_tabs

fn open_lily(level: Level, number: Number) -> BrowserTab {
  open_tab("/?level={level.name}&lily={number}")
}

// Their stacks are written out in setter.tests.
const tricky_solution = "GF LA LK FE AB BD JK CB ED JH HI JB BH HD FB JG"
const deep_solution = "GD DH HC CB GF FH CE AK KL AH HL LB IJ HI IB BJ KI"

test "the first Tricky lily blooms" {
  tab = open_lily(:tricky, 1)
  mark(tab, tricky_solution)
  float_to_the_end(tab)
  expect text_of(tab, ".note p")
    == "C, J and L opened first. Then came A, G and K; then F; then B and E; then H; then D and I."
  expect tab.attribute("Tricky", "aria-description") == "1 in bloom"
  expect tab.attribute("Gentle", "aria-description") == "0 in bloom"
}

test "the first Deep lily snags on a pair far down, and blooms once that's mended" {
  tab = open_lily(:deep, 1)
  mark(tab, "{deep_solution} EC DE FE")
  float_to_the_end(tab)
  expect text_of(tab, ".note b") == "E tried to rise, but it’s caught under C."
  expect text_of(tab, ".open-petal") == "A|G|D|F|K"
  expect tab.attribute("Deep", "aria-description") == "0 in bloom"
  mark(tab, "CE")
  float_to_the_end(tab)
  expect text_of(tab, ".note p")
    == "A and G opened first. Then came D, F and K; then H; then C, I and L; then B and E; then J."
  expect tab.attribute("Deep", "aria-description") == "1 in bloom"
}

test "hints alone fill in the last lily of a level, and then the first comes next" {
  set_time_limit(120s)
  tab = open_lily(each(Level.all), 9999)
  for _ in 0..66 {
    if tab.is_enabled("Float the lily") { break }
    tab.click("Hint")
    tab.click("Show me how")
  }

  float_to_the_end(tab)
  tab.click("Try another")
  expect text_of(tab, ".lily-name") == "Lily 1"
}

fn expect_to_show(tab: BrowserTab, puzzle: Puzzle) {
  lily = puzzle.lily
  for color in Color.all {
    letters = spelled(petals.filter(petal => lily.colors[petal] == color))
    expect tab.texts(css(".label.paper-{color.name}")).join("") == letters
    expect tab.texts(css("tbody .paper-{color.name}")).join("") == letters
  }

  for petal in petals {
    path = css(".folded.paper-{lily.colors[petal].name}[data-petal={letter(petal)}]")
    expect (tab.attribute(path, "d") else "").contains(" 0 {lily.reaches[petal] * 100 - 2}C")
  }

  cards = puzzle.pinholes.map(pinhole => {
    pierced = lily.petals_at(pinhole.spot)
    facts = pinhole.facts.map(fact => sentence(fact, colors_of(lily, pierced)))
    "{facts.join(" ")}|{pierced.map(petal => "{letter(petal)}").join(" ")}"
  })

  expect text_of(tab, ".pinhole .facts, .pinhole .chips") == cards.join("|")
  for at, pinhole in puzzle.pinholes {
    (x, y) = (pinhole.spot.column * 100 - 150, pinhole.spot.row * 100 - 150)
    expect tab.attribute(css(".pin", text: "{at + 1}"), "transform") == "translate({x} {y})"
  }
}

test "a lily is shown as it was set, and its answer opens it" {
  set_time_limit(120s)
  (level, number) = (each(Level.all), each(2, 5000))
  puzzle = puzzle_for(level, number)
  truth = puzzle.answer.pairs(puzzle.lily)
  tab = open_lily(level, number)
  expect_to_show(tab, puzzle)
  expect tab.count(css(".square")) == truth.size * 2
  for pair in truth { press_square(tab, pair) }
  expect progress(tab) == "{truth.size} of {truth.size}"
  float_to_the_end(tab, within: 15s)
  expect tab.texts(css(".open-petal")).join("") == spelled(peeled(truth).flat_map(wave => wave))
  expect tab.is_visible(role(:img, "You’ve opened this one"))
}

test "a lily snags on its one wrong pair" {
  set_time_limit(120s)
  (level, number) = (each(Level.all), 3)
  puzzle = puzzle_for(level, number)
  truth = puzzle.answer.pairs(puzzle.lily)

  // A pair can be turned over by itself unless it follows from the others.
  loose = truth.filter(pair => not consequences(truth.filter(it => it != pair)).has(pair))
  turned = loose[each(0, loose.size - 1)]
  tab = open_lily(level, number)
  for pair in truth {
    press_square(tab, if pair == turned { pair.flipped() } else { pair })
  }

  float_to_the_end(tab)
  expect text_of(tab, ".note b")
    == "{letter(turned.lower)} tried to rise, but it’s caught under {letter(turned.upper)}."
  expect not tab.is_visible(role(:img, "You’ve opened this one"))
}
