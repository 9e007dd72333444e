// What README.md promises of each level. The numbers are written out again, so that a change to the
// setter's own table doesn't go unnoticed.
import ./lily { Color, petals, spots }
import ./plain { agreed_pairs, allowed_stacks, consequences, open_pairs }
import ./puzzle { Puzzle }
import ./setter { Level, Number, puzzle_for }

// The pairs that are still open once each pinhole has been read by itself.
fn hard_pair_count(puzzle: Puzzle) -> Int {
  easy = puzzle.pinholes.flat_map(it => agreed_pairs(allowed_stacks(puzzle.lily, it, Set())))
  open_pairs(puzzle.lily, consequences(easy)).size
}

pub fn expect_to_suit(level: Level, puzzle: Puzzle) {
  lily = puzzle.lily
  sizes = spots.map(spot => lily.petals_at(spot).size)
  (thickest, pair_count, hard_count) = (sizes.max(), lily.pairs().size, hard_pair_count(puzzle))
  facts = puzzle.pinholes.flat_map(pinhole => pinhole.facts)
  match level {
    :gentle => {
      expect thickest == 3 and pair_count >= 18 and 1 <= hard_count <= 8
      expect not facts.any(fact => fact is :layer_is_not(_, _) | :all_above(_, _))
    }
    :tricky => {
      expect thickest == 4 and pair_count >= 25 and 9 <= hard_count <= 18
    }
    :deep => {
      expect thickest == 5 and pair_count >= 32 and 19 <= hard_count <= 40
    }
  }

  expect not sizes.has(0)
  expect Color.all.all(color => lily.colors.count(it => it == color) == 4)
  expect petals.all(petal => lily.colors[petal] != lily.colors[(petal + 1) % 12])
  expect puzzle.pinholes.all(pinhole => 1 <= pinhole.facts.size <= 2)
  expect Set.of(puzzle.pinholes.map(pinhole => pinhole.spot)).size == puzzle.pinholes.size
}

test "the first Gentle lily has the hard pairs that were counted by hand" {
  // They're AJ, DE, DG, FH, GH, HI, HJ and JK.
  expect hard_pair_count(puzzle_for(:gentle, 1)) == 8
}

test "the first thirty lilies of each level suit it" {
  set_time_limit(120s)
  for level in Level.all {
    for number in 1..=30 { expect_to_suit(level, puzzle_for(level, number)) }
  }
}

test "every number gives a lily that suits its level" (level: Level, number: Number) {
  set_time_limit(120s)
  expect_to_suit(level, puzzle_for(level, number))
}
