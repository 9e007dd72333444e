import random { Rng }

import ./lily { petals }
import ./plain { consequences, layers_of, stacks_left, table_for }
import ./puzzle { Puzzle }
import ./samples { even_lily, named, pair, pairs }
import ./setter { Level, Number, puzzle_for }
import ./sheet { Circle, Sheet }
import ./strikes { strikes_to_put }
import ./work { Work }

// In `even_lily(2)`, A and L meet in the corner, and B joins them in the next square.
const corner = Spot { row: 0, column: 0 }
const beside = Spot { row: 0, column: 1 }

fn from_top(spot: Spot, letters: Str) -> List<Strike> {
  named(letters).map(petal => Strike { spot, layer: 0, petal })
}

test "a strike that empties its own pinhole names that one, though another's pencil helped" {
  sheet = Sheet.of(even_lily(2), Work { strikes: from_top(beside, "BL") })
  expect sheet.struck(from_top(corner, "A")) fails NoStack { spot: corner }
  other_way = Sheet.of(even_lily(2), Work { strikes: from_top(corner, "A") })
  expect other_way.struck(from_top(beside, "BL")) fails NoStack { spot: beside }
}

test "marks are called a circle only if they make one by themselves" {
  sheet = Sheet.of(even_lily(2), Work { marks: pairs("AB BK"), strikes: from_top(corner, "A") })
  expect sheet.order.has(pair("LK"))
  expect sheet.inked(pair("KA")) fails Circle { petals: [10, 0, 1, 10] }
  expect sheet.inked(pair("KL")) fails NoStack { spot: corner }
}

test "saved strikes that leave a pinhole no stack are left out, and the rest are kept" {
  sheet = Sheet.of(even_lily(2), Work {
    marks: pairs("CD"),
    strikes: from_top(corner, "AL") + from_top(beside, "B"),
  })

  expect sheet.work.marks == pairs("CD") and sheet.work.strikes == from_top(beside, "B")
}

fn expect_as_plain(sheet: Sheet, puzzle: Puzzle) {
  lily = puzzle.lily
  known = table_for(lily, sheet.work.marks, sheet.work.strikes)
    else panic("that should have been refused")
  for upper in petals {
    for lower in petals {
      expect sheet.order.is_over(upper, lower) == known.has(Pair { upper, lower })
    }
  }

  for pinhole in puzzle.pinholes {
    stacks = stacks_left(lily, pinhole.spot, sheet.work.strikes, known)
    fitting = stacks.count(stack => pinhole.allows(lily, stack))
    expect sheet.layers(pinhole.spot) == layers_of(stacks)
    expect (sheet.standing(pinhole) == :broken) == (fitting == 0)
    expect (sheet.standing(pinhole) == :met) == (fitting == 1 and stacks.size == 1)
  }
}

// Makes or takes back a mark or a strike, or puts a petal. The plain version has to agree with a
// refusal.
fn after_random_move(sheet: Sheet, puzzle: Puzzle, edit rng: Rng) -> Sheet {
  lily = puzzle.lily
  spot = puzzle.pinholes[rng.below(puzzle.pinholes.size)].spot
  var pierced = lily.petals_at(spot)
  rng.shuffle(edit pierced)
  strike = Strike { spot, layer: rng.below(pierced.size), petal: pierced[0] }
  mark = Pair { upper: pierced[0], lower: pierced[1] }
  match rng.below(8) {
    0 if sheet.work.marks.size > 0 =>
      sheet.without(sheet.work.marks[rng.below(sheet.work.marks.size)])
    1 if sheet.work.strikes.size > 0 =>
      sheet.without_strike(sheet.work.strikes[rng.below(sheet.work.strikes.size)])
    2 | 3 => sheet.inked(mark) catch refusal {
      marks = sheet.work.marks.filter(it => it != mark.flipped()) + [mark]
      expect table_for(lily, marks, sheet.work.strikes) is none
      expect (refusal is Circle(_)) == consequences(marks).has(mark.flipped())
      sheet
    }
    else => {
      added = if rng.below(3) == 0 {
        strikes_to_put(lily, spot, strike.layer, strike.petal)
      } else {
        [strike]
      }

      sheet.struck(added) catch stuck {
        expect table_for(lily, sheet.work.marks, sheet.work.strikes + added) is none
        expect (sheet.work.strikes + added).any(it => it.spot == stuck.spot)
        sheet
      }
    }
  }
}

test "any moves give the plain version's pencil, layers, ticks and refusals, in any order" {
  set_time_limit(120s)
  (level, number) = (each(Level.all), each(1..=8))
  puzzle = puzzle_for(level, number)
  var rng = random.new(number), sheet = Sheet.of(puzzle.lily, Work {})
  for _ in 0..40 {
    sheet = after_random_move(sheet, puzzle, edit rng)
    expect_as_plain(sheet, puzzle)

    var marks = copy sheet.work.marks, strikes = copy sheet.work.strikes
    rng.shuffle(edit marks)
    rng.shuffle(edit strikes)
    expect Sheet.of(puzzle.lily, Work { marks, strikes }).order == sheet.order
  }
}
