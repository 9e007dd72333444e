import ./floating { float }
import ./plain { agreed_pairs, allowed_stacks, consequences }
import ./setter { Level, Number, puzzle_for }

test "hints alone solve any lily, with no guessing" (level: Level, number: Number, guess: Pair) {
  set_time_limit(120s)
  puzzle = puzzle_for(level, number)
  var sheet = Sheet.of(puzzle.lily, [guess], [])
  while next_hint(puzzle, sheet) is some(hint) {
    sheet = match hint {
      :mistake(pair) => sheet.without(pair)
      :lead(lead) => sheet.inked(lead.pair)
    }
  }

  expect float(puzzle.answer.pairs(puzzle.lily), sheet.order).snag is none
  expect puzzle.pinholes.all(pinhole => sheet.standing(pinhole) == :met)
}

test "a hint passes over a thick stack for an easier one" {
  puzzle = puzzle_for(:deep, 1)
  hint = next_hint(puzzle, Sheet.of(puzzle.lily, [], []))
  expect hint is some(:lead(lead)) and lead.pinhole == 2 and lead.stacks == [[6, 5]]
}

test "each hint lists its stacks once, and no step has fewer" (level: Level, number: Number) {
  set_time_limit(120s)
  puzzle = puzzle_for(level, number)
  var marks = List<Pair>()
  while next_hint(puzzle, Sheet.of(puzzle.lily, marks, [])) is some(:lead(lead)) {
    known = consequences(marks)
    allowed = puzzle.pinholes.map(pinhole => allowed_stacks(puzzle.lily, pinhole, known))
    steps = allowed.filter(stacks => agreed_pairs(stacks).any(pair => not known.has(pair)))
    expect lead.stacks == allowed[lead.pinhole]
    expect lead.stacks.size == steps.map(stacks => stacks.size).min()
    marks.push(lead.pair)
  }

  expect not marks.is_empty()
}
