// Makes up lilies. Nothing here has to be trusted, since it only proposes pinholes, and
// `Puzzle.set` decides whether they make a fair puzzle.
import json { Json }
import random { Rng }

import ./deduction { Reading, deduce }
import ./facts { Fact, Pinhole, colors_of }
import ./lily { Color, Lily, Reach, petal_count, petals, spots }
import ./order { Order }
import ./puzzle { Puzzle, readings_of }
import ./stacking { Stacking }

// `layers` is the size of the thickest stack. A pair is hard if it can't be settled without
// carrying what one pinhole shows over to another.
pub table Level | title: Str | layers: Int | min_pairs: Int | min_hard: Int | max_hard: Int {
  gentle        | "Gentle"   | 3           | 18             | 1             | 8
  tricky        | "Tricky"   | 4           | 25             | 9             | 18
  deep          | "Deep"     | 5           | 32             | 19            | 40
}

pub Level is Json

const max_facts = 2
const min_subtle_facts = 3

pub const last_number = 9999
pub type Number = Int where 1 <= it <= last_number

// What README.md promises of each level. The numbers are written out again, so that a change to the
// table above doesn't go unnoticed.
spec fn keeps_promise(level: Level, found: Puzzle) -> Bool {
  thickest = spots.map(spot => found.lily.petals_at(spot).size).max()
  (pair_count, hard_count) = (found.lily.pairs().size, count_hard_pairs(found))
  match level {
    :gentle => thickest == 3 and pair_count >= 18 and 1 <= hard_count <= 8
    :tricky => thickest == 4 and pair_count >= 25 and 9 <= hard_count <= 18
    :deep => thickest == 5 and pair_count >= 32 and 19 <= hard_count <= 40
  }
}

// A level and a number always give the same puzzle. Links and saved tables rely on that.
pub fn puzzle_for(level: Level, number: Number) -> Puzzle {
  claim keeps_promise(level, result)

  var rng = random.stream(number, Int(level))
  loop {
    if attempt(level, edit rng) is some(found) { return found }
  }
}

fn attempt(level: Level, edit rng: Rng) -> Puzzle? {
  claim if result is some(made) { keeps_promise(level, made) }

  lily = draw_lily(level, edit rng)
  var depths: [u8; petal_count] = [0, 1, 2, 3, 4, 5, 6, 7, 8, 9, 10, 11]
  rng.shuffle(edit depths)
  answer = Stacking { depths }

  var pinholes = List<Pinhole>()
  for spot in spots {
    var facts = true_facts(level, colors_of(lily, answer.stack_at(lily, spot)))
    rng.shuffle(edit facts)
    if not facts.is_empty() { pinholes.push(Pinhole { spot, facts }) }
  }

  rng.shuffle(edit pinholes)

  // A gentle lily works up from its thinnest stacks.
  if level == :gentle {
    pinholes.sort_by(pinhole => lily.petals_at(pinhole.spot).size)
  }

  candidates = try thinned(lily, pinholes)
  if not read_well(candidates) { return none }
  found = try Puzzle.set(lily, answer, candidates)
  if level.min_hard <= count_hard_pairs(found) <= level.max_hard { found } else { none }
}

// No pinhole says too much, and they don't all just name the color of a layer.
fn read_well(pinholes: [Pinhole]) -> Bool {
  subtle_count = pinholes.sum(pinhole => pinhole.facts.count(fact => fact is not :layer_is(_, _)))
  subtle_count >= min_subtle_facts and pinholes.all(pinhole => pinhole.facts.size <= max_facts)
}

fn count_hard_pairs(found: Puzzle) -> Int {
  var known = Order()
  for reading in readings_of(found.lily, found.pinholes) {
    for pair in reading.findings(Order()) { _ = known.add(pair) }
  }

  known.open_pairs(found.lily).size
}

fn draw_lily(level: Level, edit rng: Rng) -> Lily {
  claim suits(level, result)

  var lily = Lily { colors: draw_colors(edit rng), reaches: [1; petal_count] }
  loop {
    // Opposite petals are cut alike, so that the flower looks balanced.
    for petal in 0..petal_count / 2 {
      reach: Reach = rng.between(1, 3)
      lily.reaches[petal] = reach
      lily.reaches[petal + petal_count / 2] = reach
    }

    if suits(level, lily) { return lily }
  }
}

// There are four petals of each color. Neighbors differ, since pinholes could seldom tell them
// apart otherwise.
fn draw_colors(edit rng: Rng) -> [Color; petal_count] {
  var colors = [Color.pink; petal_count]
  for petal in 0..petal_count { colors[petal] = Color.all[petal % 3] }
  loop {
    rng.shuffle(edit colors)
    if petals.all(petal => colors[petal] != colors[(petal + 1) % petal_count]) { return colors }
  }
}

fn suits(level: Level, lily: Lily) -> Bool {
  sizes = spots.map(spot => lily.petals_at(spot).size)
  not sizes.has(0) and sizes.max() == level.layers and lily.pairs().size >= level.min_pairs
}

// What a pinhole at this level might say of these layers, leaving out what's true however they lie.
fn true_facts(level: Level, layers: [Color]) -> List<Fact> {
  present = Color.all.filter(color => layers.has(color))
  if present.size < 2 { return [] }
  var facts = List<Fact>()
  for color in present {
    for at in 0..layers.size {
      facts.push(:layer_is(at, color))
      if level != :gentle and present.size == 3 and (at == 0 or at == layers.size - 1) {
        facts.push(:layer_is_not(at, color))
      }
    }

    for other in present {
      if level != :gentle and other != color and layers.size > 2 {
        facts.push(:all_above(color, other))
      }

      if Int(color) <= Int(other) and may_or_may_not_touch(layers, color, other) {
        facts.push(:touching(color, other))
        facts.push(:apart(color, other))
      }
    }
  }

  facts.filter(fact => fact.holds(layers))
}

fn may_or_may_not_touch(layers: [Color], a: Color, b: Color) -> Bool {
  can_touch = a != b or layers.count(color => color == a) >= 2
  can_touch and layers.any(color => color != a and color != b)
}

// Takes out each fact that the others can do without. Returns none if all of them together leave a
// pair open.
fn thinned(lily: Lily, take pinholes: List<Pinhole>) -> List<Pinhole>? {
  var readings = readings_of(lily, pinholes)
  solution = deduce(readings)
  if not solution.open_pairs(lily).is_empty() { return none }

  // The pinholes with the most facts lose theirs first, which spreads the rest over the grid.
  most_facts = try pinholes.map(pinhole => pinhole.facts.size).max()
  for spare in reverse 0..most_facts {
    for at in 0..pinholes.size {
      if spare >= pinholes[at].facts.size { continue }
      var thinner = copy pinholes[at]
      _ = thinner.facts.remove(spare)
      fuller = replace(edit readings[at], Reading(lily, thinner))
      if deduce(readings) == solution { pinholes[at] = thinner } else { readings[at] = fuller }
    }
  }

  pinholes.filter(pinhole => not pinhole.facts.is_empty())
}
