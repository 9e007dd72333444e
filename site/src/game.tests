// Plays at random, on the page and in a plain model of README.md, and compares them after each
// move.
import random { Rng }
import test_tabs { BrowserTab, css, open_tab }

import ./lily { Lily }
import ./plain { allowed_stacks, consequences, open_pairs, pairs_in, stacks_of }
import ./playing { drawn_from_the_top, press, text_of }
import ./puzzle { Puzzle }
import ./samples { named, spelled }

with test_tabs

data Model {
  puzzle: Puzzle,
  marks: List<Pair> = [],
  past: List<List<Pair>> = [],
  future: List<List<Pair>> = [],
  chosen: Int = 0,
}

fn Model.write(edit self, marks: List<Pair>) {
  @past.push(@marks)
  @future.clear()
  @marks = marks
}

fn Model.pierced(self) -> List<Petal> { @puzzle.lily.petals_at(@puzzle.pinholes[@chosen].spot) }

fn Model.penciled(self) -> List<Pair> {
  known = consequences(@marks)
  squares_of(@puzzle.lily).filter(pair => known.has(pair) and not @marks.has(pair))
}

// In the order of the table's rows.
fn squares_of(shape: Lily) -> List<Pair> {
  shape.pairs().flat_map(pair => [pair, pair.flipped()]).sorted_by(it => (it.upper, it.lower))
}

// Returns false if the mark was refused.
fn Model.press(edit self, tab: BrowserTab, pair: Pair) -> Bool {
  press(tab, pair)
  others = @marks.filter(mark => mark != pair and mark != pair.flipped())
  if not consequences(others).has(pair.flipped()) {
    @write(if @marks.has(pair) { others } else { others + [pair] })
    expect tab.count(css(".trouble")) == 0
    return true
  }

  // The circle that's named starts with the refused pair, and comes back by marks in the table.
  named_circle = text_of(tab, ".trouble p").cut_text("circle: ").1 else ""
  circle = named(named_circle.cut('.').0.replace(" over ", ""))
  expect circle.size >= 4
    and circle[..2] == [pair.upper, pair.lower]
    and circle.last() == pair.upper
  for at in 2..circle.size {
    expect others.has(Pair { upper: circle[at - 1], lower: circle[at] })
  }

  false
}

fn Model.follow_hint(edit self, tab: BrowserTab) {
  tab.click("Hint")
  if @marks.first_where(mark => not @puzzle.answer.has(mark)) is some(wrong) {
    (upper, lower) = (spelled([wrong.upper]), spelled([wrong.lower]))
    expect text_of(tab, ".note p") == "Look again at {upper} over {lower}. That mark is wrong."
    _ = @press(tab, wrong)
  } else if next_hint(@puzzle, Sheet.of(@puzzle.lily, @marks, [])) is some(:lead(lead)) {
    tab.click("Show me how")
    @chosen = lead.pinhole
    @write(@marks + [lead.pair])
  }
}

type Move = marked | refused | hint | undo | redo | clear | other_pinhole | reload

fn Model.move_at_random(edit self, tab: BrowserTab, edit rng: Rng) -> Move {
  match rng.below(24) {
    0..=11 => {
      // Marks in one stack turn each other over, and the pairs in pencil are the ones to go
      // against.
      penciled = @penciled()
      choices = match rng.below(4) {
        0 => @puzzle.lily.pairs()
        1 if not penciled.is_empty() => penciled
        else => pairs_in(@pierced())
      }

      pair = choices[rng.below(choices.size)]
      is_taken = @press(tab, if rng.below(2) == 0 { pair } else { pair.flipped() })
      if is_taken { :marked } else { :refused }
    }
    12..=14 => {
      @follow_hint(tab)
      :hint
    }
    15..=17 => {
      tab.press("ctrl+z")
      if @past.pop() is some(earlier) { @future.push(replace(edit @marks, earlier)) }
      :undo
    }
    18..=19 => {
      tab.press("ctrl+shift+z")
      if @future.pop() is some(later) { @past.push(replace(edit @marks, later)) }
      :redo
    }
    20 if not @marks.is_empty() => {
      tab.click("Clear the table")
      @write([])
      :clear
    }
    21 => {
      tab.reload()
      (@past, @future, @chosen) = ([], [], 0)
      :reload
    }
    else => {
      tab.click("Previous pinhole")
      @chosen = (@chosen - 1).floor_mod(@puzzle.pinholes.size)
      :other_pinhole
    }
  }
}

fn Model.expect_table(self, tab: BrowserTab) {
  (shape, known) = (@puzzle.lily, consequences(@marks))
  squares = squares_of(shape)
  expect tab.texts(css(".square")) == squares.map(pair => symbol(pair, known))
  unmarked = squares.filter(pair => not @marks.has(pair) and not @marks.has(pair.flipped()))
  expect tab.texts(css(".square.penciled")).join("")
    == unmarked.map(pair => symbol(pair, known)).join("")

  (total, open_count) = (shape.pairs().size, open_pairs(shape, known).size)
  expect text_of(tab, ".progress") == "{total - open_count} of {total} pairs"
  expect tab.is_disabled("Float the lily") == (open_count > 0)
  expect tab.is_disabled("Undo") == @past.is_empty()
    and tab.is_disabled("Redo") == @future.is_empty()
  expect not pairs_in(named(drawn_from_the_top(tab))).any(pair => known.has(pair.flipped()))
}

fn symbol(pair: Pair, known: Set<Pair>) -> Text {
  if known.has(pair) { "▲" } else if known.has(pair.flipped()) { "▼" } else { "" }
}

fn Model.expect_pinholes(self, tab: BrowserTab) {
  (shape, known) = (@puzzle.lily, consequences(@marks))
  var ticked = List<Text>(), crossed = List<Text>()
  for at, pinhole in @puzzle.pinholes {
    if allowed_stacks(shape, pinhole, known).is_empty() {
      crossed.push("{at + 1}")
    } else if stacks_of(shape.petals_at(pinhole.spot), known).size == 1 {
      ticked.push("{at + 1}")
    }
  }

  expect tab.texts(css(".met .ordinal")) == ticked and tab.texts(css(".broken .ordinal")) == crossed
  expect text_of(tab, ".pin.chosen") == "{@chosen + 1}"
  expect text_of(tab, ".caption").contains("goes against") == crossed.has("{@chosen + 1}")
  pierced = @pierced()
  stacks = stacks_of(pierced, known)
  layers =
    List.filled_by(pierced.size, at => pierced.filter(it => stacks.any(stack => stack[at] == it)))
  expect text_of(tab, ".leaf").replace(" ", "") == layers.map(layer => spelled(layer)).join("|")
}

test "the page agrees with a plain model after every move" {
  set_time_limit(5m)
  level = each(Level.all)
  var rng = random.new(Int(level)), model = Model { puzzle: puzzle_for(level, 1) }
  var tried = Set<Move>()
  tab = open_tab("/?level={level.name}&lily=1")

  // Little follows from a table that's nearly empty, so it would seldom refuse a mark.
  for _ in 0..12 { model.follow_hint(tab) }
  for _ in 0..80 {
    _ = tried.add(model.move_at_random(tab, edit rng))
    model.expect_table(tab)
    model.expect_pinholes(tab)
  }

  expect Move.all.filter(move => not tried.has(move)) == []
}
