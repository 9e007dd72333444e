import random

import ./floating { float }
import ./plain { agreed_pairs, allowed_stacks, consequences, stacks_left, table_for }
import ./samples { pair, pairs }
import ./setter { Level, Number, puzzle_for }
import ./work { Work }

test "hints alone solve any lily, with no guessing" (level: Level, number: Number, guess: Pair) {
  set_time_limit(120s)
  puzzle = puzzle_for(level, number)
  var sheet = Sheet.of(puzzle.lily, Work { marks: [guess] })
  while next_hint(puzzle, sheet) is some(hint) {
    sheet = match hint {
      :mistake(pair) => sheet.without(pair)
      :wrong_strike(strike) => sheet.without_strike(strike)
      :lead(lead) => sheet.inked(lead.pair)
    }
  }

  expect float(puzzle.answer.pairs(puzzle.lily), sheet.order).snag is none
  expect puzzle.pinholes.all(pinhole => sheet.standing(pinhole) == :met)
}

test "a hint passes over a thick stack for an easier one" {
  puzzle = puzzle_for(:deep, 1)
  hint = next_hint(puzzle, Sheet.of(puzzle.lily, Work {}))
  expect hint is some(:lead(lead)) and lead.pinhole == 2 and lead.stacks == [[6, 5]]
}

test "each hint lists its stacks once, and no step has fewer" (level: Level, number: Number) {
  set_time_limit(120s)
  puzzle = puzzle_for(level, number)
  var marks = List<Pair>()
  while next_hint(puzzle, Sheet.of(puzzle.lily, Work { marks })) is some(:lead(lead)) {
    known = consequences(marks)
    allowed = puzzle.pinholes.map(pinhole => allowed_stacks(puzzle.lily, pinhole, known))
    steps = allowed.filter(stacks => agreed_pairs(stacks).any(pair => not known.has(pair)))
    expect lead.stacks == allowed[lead.pinhole]
    expect lead.stacks.size == steps.map(stacks => stacks.size).min()
    marks.push(lead.pair)
  }

  expect not marks.is_empty()
}

test "a wrong mark comes before a wrong strike, and that before a pair" {
  puzzle = puzzle_for(:gentle, 1)

  // I is on top at pinhole 1, so it's right to strike it only from the bottom.
  right = Strike { spot: puzzle.pinholes[0].spot, layer: 1, petal: 8 }
  wrong = Strike { ..right, layer: 0 }
  expect next_hint(puzzle, Sheet.of(puzzle.lily, Work { marks: pairs("LA"), strikes: [wrong] }))
    == :mistake(pair("LA"))
  expect next_hint(puzzle, Sheet.of(puzzle.lily, Work { marks: pairs("AL"), strikes: [wrong] }))
    == :wrong_strike(wrong)
  expect next_hint(puzzle, Sheet.of(puzzle.lily, Work { marks: pairs("AL"), strikes: [right] }))
    is some(:lead(_))
}

test "hints take back just the wrong strikes, and reason from the rest to a full table" {
  set_time_limit(120s)
  (level, number) = (each(Level.all), each(1..=8))
  puzzle = puzzle_for(level, number)
  lily = puzzle.lily
  var rng = random.new(number), sheet = Sheet.of(lily, Work {}), right = List<Strike>()
  for pinhole in puzzle.pinholes + puzzle.pinholes {
    stack = puzzle.answer.stack_at(lily, pinhole.spot)
    (layer, true_layer) = (rng.below(stack.size), rng.below(stack.size))
    strike = Strike { spot: pinhole.spot, layer, petal: stack[true_layer] }
    sheet = sheet.struck([strike]) catch _ { continue }
    if layer != true_layer and not right.has(strike) { right.push(strike) }
  }

  while next_hint(puzzle, sheet) is some(:wrong_strike(wrong)) {
    sheet = sheet.without_strike(wrong)
  }

  expect sheet.work.strikes == right
  while next_hint(puzzle, sheet) is some(:lead(lead)) {
    known = table_for(lily, sheet.work.marks, right) else panic("right work was refused")
    allowed = puzzle.pinholes.map(pinhole => {
      stacks_left(lily, pinhole.spot, right, known).filter(stack => pinhole.allows(lily, stack))
    })

    steps = allowed.filter(stacks => agreed_pairs(stacks).any(it => not known.has(it)))
    expect lead.stacks == allowed[lead.pinhole]
    expect lead.stacks.size == steps.map(stacks => stacks.size).min()
    sheet = sheet.inked(lead.pair)
  }

  expect float(puzzle.answer.pairs(lily), sheet.order).snag is none
  expect puzzle.pinholes.all(pinhole => sheet.standing(pinhole) == :met)
}
