// One way in which a lily might have been folded.
import ./lily { Lily, Pair, Petal, Spot, petal_count }

// A petal that's deeper lies further down, and a tie goes by the letters. So any twelve numbers
// make a stacking, and no stacking has a circle.
pub data Stacking { depths: [u8; petal_count] }

fn Stacking.rank(self, petal: Petal) -> Int { Int(@depths[petal]) * petal_count + petal }

pub fn Stacking.is_over(self, upper: Petal, lower: Petal) -> Bool { @rank(upper) < @rank(lower) }

pub fn Stacking.has(self, pair: Pair) -> Bool { @is_over(pair.upper, pair.lower) }

// Each two petals that overlap, the way up that they lie.
pub fn Stacking.pairs(self, lily: Lily) -> List<Pair> {
  claim every pair: Pair {
    result.has(pair) == (lily.overlaps(pair.upper, pair.lower) and @has(pair))
  }

  overlapping = lily.pairs()
  prove every pair: Pair {
    if lily.overlaps(pair.upper, pair.lower) {
      overlapping.has(pair) or overlapping.has(pair.flipped())
    }
  }

  overlapping.map(pair => if @has(pair) { pair } else { pair.flipped() })
}

// The petals that a pin would go through at this spot, from the top down.
pub fn Stacking.stack_at(self, lily: Lily, spot: Spot) -> List<Petal> {
  claim is_permutation(result, lily.petals_at(spot))
  claim every j in 0..result.size {
    every i in 0..j { @is_over(result[i], result[j]) }
  }

  lily.petals_at(spot).sorted_by(petal => @rank(petal))
}

// Going from a petal to one under it, however many times, never leads back to the first.
pub proof fn has_no_circle(stacking: Stacking, chain: [Petal]) {
  require chain.size >= 2
  require every i in 1..chain.size { stacking.is_over(chain[i - 1], chain[i]) }
  claim chain[0] != chain[chain.size - 1]
  claim stacking.is_over(chain[0], chain[chain.size - 1])

  if chain.size > 2 { has_no_circle(stacking, chain[..chain.size - 1]) }
}
