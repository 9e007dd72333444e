// Floating a lily to check a table. The petals rise in the order that the table gives, until one
// turns out to be under a petal that's still folded.
import ./lily { Pair, Petal, petal_count, petals }
import ./order { Order }

// `waves` has the petals that open together, from first to last. If there's a snag, its lower petal
// tried to rise next, and was caught under its upper one.
pub data Opening { waves: List<List<Petal>>, snag: Pair? }

// `truth` has each overlapping pair, the way up that it really is.
pub fn float(truth: [Pair], guess: Order) -> Opening {
  require truth.all(pair => guess.settles(pair))
  claim (result.snag is none) == truth.all(pair => guess.has(pair))

  // The player is never blamed for a pair that they got right.
  claim if result.snag is some(pair) { truth.has(pair) and guess.has(pair.flipped()) }

  var waves = List<List<Petal>>(), folded = copy petals
  prove every a in 0..petal_count { petals[a] == a and folded.has(a) }
  while not folded.is_empty() {
    invariant every pair in truth { folded.has(pair.lower) or guess.has(pair) }
    invariant every pair in truth { folded.has(pair.upper) or guess.has(pair) }

    wave = folded.filter(petal => not folded.any(other => guess.is_over(other, petal)))
    snag = truth.first_where(pair => wave.has(pair.lower) and folded.has(pair.upper))
    if snag is not none { return Opening { waves, snag } }
    folded.retain(petal => not wave.has(petal))
    waves.push(wave)
  }

  Opening { waves, snag: none }
}
