// The next step for a player who's stuck.
import ./deduction { Reading, agrees, fits, lies_in }
import ./lily { Pair, Petal }
import ./puzzle { Puzzle }
import ./sheet { Sheet }

// A pair that a pinhole settles, and the stacks there that fit both its facts and the table.
pub data Lead { pinhole: Size, pair: Pair, stacks: List<List<Petal>> }
pub type Hint = mistake(Pair) | lead(Lead)

// All that a hint's explanation says: these are the only stacks that the named pinhole and the
// table allow, and each has the pair this way up.
spec fn Lead.is_explained(self, puzzle: Puzzle, sheet: Sheet) -> Bool {
  @pinhole < puzzle.pinholes.size
    and @stacks.all(stack => lies_in(@pair, stack))
    and every stack: List<Petal> {
      @stacks.has(stack)
        == (fits(stack, puzzle.lily, puzzle.pinholes[@pinhole]) and agrees(stack, sheet.order))
    }
}

// Mistakes come first, since nothing that's built on one can be trusted.
pub fn next_hint(puzzle: Puzzle, sheet: Sheet) -> Hint? {
  claim if result is some(:mistake(pair)) { sheet.marks.has(pair) and not puzzle.answer.has(pair) }
  claim (result is some(:mistake(_))) == any mark in sheet.marks { not puzzle.answer.has(mark) }
  claim if result is some(:lead(lead)) {
    puzzle.answer.has(lead.pair) and not sheet.order.has(lead.pair)
  }

  claim if result is some(:lead(lead)) { lead.is_explained(puzzle, sheet) }

  // An explanation never rules out the way that the petals really lie.
  claim if result is some(:lead(lead)) {
    lead.stacks.has(puzzle.answer.stack_at(puzzle.lily, puzzle.pinholes[lead.pinhole].spot))
  }

  // The table has a square for the pair.
  claim if result is some(:lead(lead)) { puzzle.lily.overlaps(lead.pair.upper, lead.pair.lower) }

  if sheet.marks.first_where(mark => not puzzle.answer.has(mark)) is some(wrong) {
    return :mistake(wrong)
  }

  var leads = List<Lead>()
  for at, pinhole in puzzle.pinholes {
    reading = Reading(puzzle.lily, pinhole)
    if reading.findings(sheet.order).first() is some(pair) {
      leads.push(Lead { pinhole: at, pair, stacks: reading.survivors(sheet.order) })
    }
  }

  // The fewer stacks there are to think about, the easier the step.
  :lead(try leads.min_by(lead => lead.stacks.size))
}
