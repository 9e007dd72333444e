// Plays at random, on the page and in a plain model of README.md, and compares them after each
// move.
import random { Rng }
import test_tabs { BrowserTab, css, open_tab }

import ./hints { next_hint }
import ./lily { Lily, Pair, Petal, Spot }
import ./plain { consequences, layers_of, open_pairs, pairs_in, stacks_left, table_for }
import ./playing {
  choose_pinhole, drawn_from_the_top, press_square, progress, struck_petals, text_of,
  unstruck_petals,
}
import ./puzzle { Puzzle }
import ./sample_links { copied_link, open_elsewhere }
import ./samples { named, spelled }
import ./setter { Level, puzzle_for }
import ./sheet { Sheet }
import ./strikes { Strike }
import ./wording { layer_name }
import ./work { Work }

with test_tabs

data Model {
  puzzle: Puzzle,
  marks: List<Pair> = [],
  strikes: List<Strike> = [],
  past: List<(List<Pair>, List<Strike>)> = [],
  future: List<(List<Pair>, List<Strike>)> = [],
  chosen: Int = 0,
}

fn Model.write(edit self, marks: List<Pair>, strikes: List<Strike>) {
  @past.push((@marks, @strikes))
  @future.clear()
  (@marks, @strikes) = (marks, strikes)
}

fn Model.known(self) -> Set<Pair> {
  table_for(@puzzle.lily, @marks, @strikes) else panic("that should have been refused")
}

fn Model.spot(self) -> Spot { @puzzle.pinholes[@chosen].spot }

fn Model.pierced(self) -> List<Petal> { @puzzle.lily.petals_at(@spot()) }

fn Model.layers(self) -> List<List<Petal>> {
  layers_of(stacks_left(@puzzle.lily, @spot(), @strikes, @known()))
}

fn Model.struck_from(self, layer: Size) -> List<Petal> {
  @pierced().filter(petal => @strikes.has(Strike { spot: @spot(), layer, petal }))
}

// Writes these if the plain version allows them, and returns false if it doesn't.
fn Model.try_to_write(
  edit self,
  tab: BrowserTab,
  marks: List<Pair>,
  strikes: List<Strike>,
) -> Bool {
  if table_for(@puzzle.lily, marks, strikes) is none {
    number = (text_of(tab, ".trouble p").cut_text("pinhole ").1 else "").cut('.').0.to_int()
      else panic("no pinhole was named")
    expect strikes.any(strike => strike.spot == @puzzle.pinholes[number - 1].spot)
    return false
  }

  @write(marks, strikes)
  expect tab.count(css(".trouble")) == 0
  true
}

// Presses a petal that's in the side view. Returns false if that was refused.
fn Model.press_petal(edit self, tab: BrowserTab, place: Strike, is_put: Bool) -> Bool {
  tab.click(if is_put { "Put" } else { "Strike" })
  tab.click(css("#layer-{place.layer}-{place.petal}"))
  if @strikes.has(place) {
    return @try_to_write(tab, @marks, @strikes.filter(it => it != place))
  }

  chosen_petals = @pierced().filter(petal => (petal == place.petal) != is_put)
  added = chosen_petals.map(petal => Strike { ..place, petal }).filter(it => not @strikes.has(it))
  added.is_empty() or @try_to_write(tab, @marks, @strikes + added)
}

fn Model.penciled(self) -> List<Pair> {
  known = @known()
  squares_of(@puzzle.lily).filter(pair => known.has(pair) and not @marks.has(pair))
}

// In the order of the table's rows.
fn squares_of(shape: Lily) -> List<Pair> {
  shape.pairs().flat_map(pair => [pair, pair.flipped()]).sorted_by(it => (it.upper, it.lower))
}

// Returns false if the mark was refused.
fn Model.press_square(edit self, tab: BrowserTab, pair: Pair) -> Bool {
  press_square(tab, pair)
  others = @marks.filter(mark => mark != pair and mark != pair.flipped())
  if not consequences(others).has(pair.flipped()) {
    return @try_to_write(tab, if @marks.has(pair) { others } else { others + [pair] }, @strikes)
  }

  // The circle that's named starts with the refused pair, and comes back by marks in the table.
  named_circle = text_of(tab, ".trouble p").cut_text("circle: ").1 else ""
  circle = named(named_circle.cut('.').0.replace(" over ", ""))
  expect circle.size >= 4
    and circle[..2] == [pair.upper, pair.lower]
    and circle.last() == pair.upper
  for at in 2..circle.size {
    expect others.has(Pair { upper: circle[at - 1], lower: circle[at] })
  }

  false
}

fn Model.follow_hint(edit self, tab: BrowserTab) {
  tab.click("Hint")
  if @marks.first_where(mark => not @puzzle.answer.has(mark)) is some(wrong) {
    (upper, lower) = (spelled([wrong.upper]), spelled([wrong.lower]))
    expect text_of(tab, ".note p") == "Look again at {upper} over {lower}. That mark is wrong."
    _ = @press_square(tab, wrong)
  } else if @strikes.first_where(
    it => @puzzle.answer.stack_at(@puzzle.lily, it.spot)[it.layer] == it.petal
  ) is some(wrong) {
    @chosen = @puzzle.pinholes.find_where(it => it.spot == wrong.spot) else panic("no such pinhole")
    layer = layer_name(wrong.layer, @pierced().size)
    expect text_of(tab, ".note p").starts_with(
      "Look again at pinhole {@chosen + 1}. You’ve struck {spelled([wrong.petal])} from the {layer} layer,"
    )
    expect @press_petal(tab, wrong, false)
  } else if next_hint(@puzzle, Sheet.of(@puzzle.lily, Work { marks: @marks, strikes: @strikes }))
      is some(:lead(lead)) {
    tab.click("Show me how")
    @chosen = lead.pinhole
    @write(@marks + [lead.pair], @strikes)
  }
}

type Move =
  | marked
  | refused
  | struck
  | put
  | taken_back
  | strike_refused
  | hint
  | undo
  | redo
  | clear
  | other_pinhole
  | reload

fn Model.move_at_random(edit self, tab: BrowserTab, edit rng: Rng) -> Move {
  match rng.below(38) {
    0..=11 => {
      // Marks in one stack turn each other over, and the pairs in pencil are the ones to go
      // against.
      penciled = @penciled()
      choices = match rng.below(4) {
        0 => @puzzle.lily.pairs()
        1 if not penciled.is_empty() => penciled
        else => pairs_in(@pierced())
      }

      pair = choices[rng.below(choices.size)]
      is_taken = @press_square(tab, if rng.below(2) == 0 { pair } else { pair.flipped() })
      if is_taken { :marked } else { :refused }
    }
    12..=14 => {
      @follow_hint(tab)
      :hint
    }
    15..=17 => {
      tab.press("ctrl+z")
      if @past.pop() is some(earlier) {
        @future.push((@marks, @strikes))
        (@marks, @strikes) = earlier
      }

      :undo
    }
    18..=19 => {
      tab.press("ctrl+shift+z")
      if @future.pop() is some(later) {
        @past.push((@marks, @strikes))
        (@marks, @strikes) = later
      }

      :redo
    }
    20 if @marks.size + @strikes.size > 0 => {
      tab.click("Clear the table")
      @write([], [])
      :clear
    }
    21 => {
      tab.reload()
      (@past, @future, @chosen) = ([], [], 0)
      :reload
    }
    22..=33 => {
      layer = rng.below(@pierced().size)
      shown = @layers()[layer] + @struck_from(layer)
      place = Strike { spot: @spot(), layer, petal: shown[rng.below(shown.size)] }
      (was_struck, is_put) = (@strikes.has(place), rng.below(3) == 0)
      if not @press_petal(tab, place, is_put) { return :strike_refused }
      if was_struck { :taken_back } else if is_put { :put } else { :struck }
    }
    else => {
      tab.click("Previous pinhole")
      @chosen = (@chosen - 1).floor_mod(@puzzle.pinholes.size)
      :other_pinhole
    }
  }
}

fn Model.expect_table(self, tab: BrowserTab) {
  (shape, known) = (@puzzle.lily, @known())
  squares = squares_of(shape)
  expect tab.texts(css(".square")) == squares.map(pair => symbol(pair, known))
  unmarked = squares.filter(pair => not @marks.has(pair) and not @marks.has(pair.flipped()))
  expect tab.texts(css(".square.penciled")).join("")
    == unmarked.map(pair => symbol(pair, known)).join("")

  (total, open_count) = (shape.pairs().size, open_pairs(shape, known).size)
  expect progress(tab) == "{total - open_count} of {total}"
  expect tab.is_disabled("Float the lily") == (open_count > 0)
  expect tab.is_disabled("Undo") == @past.is_empty()
    and tab.is_disabled("Redo") == @future.is_empty()
  expect not pairs_in(named(drawn_from_the_top(tab))).any(pair => known.has(pair.flipped()))
}

fn symbol(pair: Pair, known: Set<Pair>) -> Text {
  if known.has(pair) { "▲" } else if known.has(pair.flipped()) { "▼" } else { "" }
}

fn Model.expect_pinholes(self, tab: BrowserTab) {
  (shape, known) = (@puzzle.lily, @known())
  var ticked = List<Text>(), crossed = List<Text>(), with_strikes = List<Text>()
  for at, pinhole in @puzzle.pinholes {
    if @strikes.any(strike => strike.spot == pinhole.spot) { with_strikes.push("{at + 1}") }
    stacks = stacks_left(shape, pinhole.spot, @strikes, known)
    if not stacks.any(stack => pinhole.allows(shape, stack)) {
      crossed.push("{at + 1}")
    } else if stacks.size == 1 {
      ticked.push("{at + 1}")
    }
  }

  expect tab.texts(css(".met .ordinal")) == ticked and tab.texts(css(".broken .ordinal")) == crossed
  expect text_of(tab, ".pin.chosen") == "{@chosen + 1}"
  expect tab.texts(css(".pinhole:has(.strike-count) .ordinal")) == with_strikes
  if tab.count(css(".caption.refusal")) == 0 {
    expect text_of(tab, ".caption").contains("against this pinhole") == crossed.has("{@chosen + 1}")
  }

  layers = @layers()
  expect unstruck_petals(tab) == layers.map(layer => spelled(layer)).join("|")
  expect struck_petals(tab)
    == List.filled_by(layers.size, at => spelled(@struck_from(at))).join("|")
}

// Opens the link in a new browser, which should show the same work with nothing to undo.
fn Model.expect_to_travel(self, tab: BrowserTab, browser: Str) {
  friend = open_elsewhere(copied_link(tab), browser: browser)
  choose_pinhole(friend, @chosen + 1)
  sent = Model { ..self, past: [], future: [] }
  sent.expect_table(friend)
  sent.expect_pinholes(friend)
  friend.close()
}

test "the page agrees with a plain model after every move" {
  set_time_limit(5m)
  level = each(Level.all)
  var rng = random.new(Int(level)), model = Model { puzzle: puzzle_for(level, 1) }
  var tried = Set<Move>()
  tab = open_tab("/?level={level.name}&lily=1")

  // Little follows from a table that's nearly empty, so it would seldom refuse a mark.
  for _ in 0..12 { model.follow_hint(tab) }
  for step in 1..=120 {
    _ = tried.add(model.move_at_random(tab, edit rng))
    if step % 20 == 0 { model.expect_to_travel(tab, "friend {step}") }
    model.expect_table(tab)
    model.expect_pinholes(tab)
  }

  expect Move.all.filter(move => not tried.has(move)) == []
}
