// The next step for a player who's stuck.
import ./deduction { Reading, fits, lies_in }
import ./lily { Pair, Petal }
import ./pencil { is_left, true_stack_is_left }
import ./puzzle { Puzzle, is_stuck }
import ./sheet { Sheet }
import ./strikes { Strike }

// A pair that a pinhole settles, and the stacks left there that fit its facts.
pub data Lead { pinhole: Size, pair: Pair, stacks: List<List<Petal>> }
pub type Hint = mistake(Pair) | wrong_strike(Strike) | lead(Lead)

// All that a hint's explanation says: these are the only stacks that the named pinhole, its strikes
// and the table allow, and each has the pair this way up.
spec fn Lead.is_explained(self, puzzle: Puzzle, sheet: Sheet) -> Bool {
  @pinhole < puzzle.pinholes.size
    and @stacks.all(stack => lies_in(@pair, stack))
    and every stack: List<Petal> {
      @stacks.has(stack)
        == (fits(stack, puzzle.lily, puzzle.pinholes[@pinhole])
          and is_left(
            stack,
            puzzle.lily,
            puzzle.pinholes[@pinhole].spot,
            sheet.work.strikes,
            sheet.order,
          ))
    }
}

// Following the hint does no harm: the true stack isn't ruled out, and the pair is right, has a
// square in the table, and isn't filled in yet.
spec fn Lead.is_helpful(self, puzzle: Puzzle, sheet: Sheet) -> Bool {
  @pinhole < puzzle.pinholes.size
    and @stacks.has(puzzle.answer.stack_at(puzzle.lily, puzzle.pinholes[@pinhole].spot))
    and puzzle.answer.has(@pair)
    and puzzle.lily.overlaps(@pair.upper, @pair.lower)
    and not sheet.order.has(@pair)
}

// Mistakes come first, since nothing that's built on one can be trusted.
pub fn next_hint(puzzle: Puzzle, sheet: Sheet) -> Hint? {
  require sheet.lily == puzzle.lily
  claim if result is some(:mistake(pair)) {
    sheet.work.marks.has(pair) and not puzzle.answer.has(pair)
  }

  claim (result is some(:mistake(_)))
    == any mark in sheet.work.marks { not puzzle.answer.has(mark) }
  claim if result is some(:wrong_strike(strike)) {
    sheet.work.strikes.has(strike) and strike.is_wrong(puzzle.lily, puzzle.answer)
  }

  claim (result is some(:mistake(_) | :wrong_strike(_)))
    == not sheet.work.is_right(puzzle.lily, puzzle.answer)
  claim if result is some(:lead(lead)) {
    lead.is_explained(puzzle, sheet) and lead.is_helpful(puzzle, sheet)
  }

  // Hints run out only when the table is full and right.
  claim every pair: Pair {
    if result is none and puzzle.lily.overlaps(pair.upper, pair.lower) {
      sheet.order.has(pair) == puzzle.answer.has(pair)
    }
  }

  if sheet.work.marks.first_where(mark => not puzzle.answer.has(mark)) is some(wrong) {
    return :mistake(wrong)
  }

  if sheet.work.strikes.first_where(strike => strike.is_wrong(puzzle.lily, puzzle.answer))
      is some(wrong) {
    return :wrong_strike(wrong)
  }

  var leads = List<Lead>()
  for at in 0..puzzle.pinholes.size {
    invariant every lead in leads {
      lead.is_explained(puzzle, sheet) and lead.is_helpful(puzzle, sheet)
    }

    invariant if leads.is_empty() { is_stuck(puzzle.lily, puzzle.pinholes[..at], sheet.order) }

    if lead_at(at, puzzle, sheet) is some(lead) { leads.push(lead) }
  }

  // The fewer stacks there are to think about, the easier the step.
  :lead(try leads.min_by(lead => lead.stacks.size))
}

fn lead_at(at: Size, puzzle: Puzzle, sheet: Sheet) -> Lead? {
  proved require at < puzzle.pinholes.size and sheet.lily == puzzle.lily
  proved require sheet.work.is_right(puzzle.lily, puzzle.answer)
  claim if result is some(lead) { lead.is_explained(puzzle, sheet) }
  claim if result is some(lead) { lead.is_helpful(puzzle, sheet) }
  claim if result is none {
    Reading(puzzle.lily, puzzle.pinholes[at]).is_spent(sheet.order)
  }

  pinhole = puzzle.pinholes[at]
  reading = Reading(puzzle.lily, pinhole).without_struck(pinhole.spot, sheet.work.strikes)
  spec true_stack = puzzle.answer.stack_at(puzzle.lily, pinhole.spot)
  proof true_stack_is_left(
    puzzle.answer, puzzle.lily, pinhole.spot, sheet.work.strikes, sheet.order,
  )
  prove reading.stacks.has(true_stack)
  pair = try reading.findings(sheet.order).first()
  prove lies_in(pair, true_stack)
  Lead { pinhole: at, pair, stacks: reading.survivors(sheet.order) }
}
