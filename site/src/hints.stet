// The next step for a player who's stuck.
import ./deduction { Reading }
import ./lily { Pair, Petal }
import ./puzzle { Puzzle }
import ./sheet { Sheet }

// A pair that a pinhole settles, and the stacks there that fit both its facts and the table.
pub data Lead { pinhole: Size, pair: Pair, stacks: List<List<Petal>> }
pub type Hint = mistake(Pair) | lead(Lead)

// Mistakes come first, since nothing that's built on one can be trusted.
pub fn next_hint(puzzle: Puzzle, sheet: Sheet) -> Hint? {
  claim if result is some(:mistake(pair)) { sheet.marks.has(pair) and not puzzle.answer.has(pair) }
  claim if result is some(:lead(lead)) {
    puzzle.answer.has(lead.pair) and not sheet.order.has(lead.pair)
  }

  if sheet.marks.first_where(mark => not puzzle.answer.has(mark)) is some(wrong) {
    return :mistake(wrong)
  }

  var leads = List<Lead>()
  for at, pinhole in puzzle.pinholes {
    reading = Reading(puzzle.lily, pinhole)
    if reading.findings(sheet.order).first() is some(pair) {
      leads.push(Lead { pinhole: at, pair, stacks: reading.survivors(sheet.order) })
    }
  }

  // The fewer stacks there are to think about, the easier the step.
  :lead(try leads.min_by(lead => lead.stacks.size))
}
