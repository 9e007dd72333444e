// Floating a lily to check a table. The petals rise in the order that the table gives, until one
// turns out to be under a petal that's still folded.
import ./lily { Pair, Petal, petal_count, petals }
import ./order { Order, has_a_top }

// `waves` has the petals that open together, from first to last. If there's a snag, its lower petal
// tried to rise next, and was caught under its upper one.
pub data Opening { waves: List<List<Petal>>, snag: Pair? }

spec fn has_opened(petal: Petal, waves: [List<Petal>]) -> Bool {
  any wave in waves { wave.has(petal) }
}

// No petal opens twice, or passes through one that really lies over it.
spec fn open_cleanly(waves: [List<Petal>], truth: [Pair]) -> Bool {
  every at, wave in waves {
    wave.size > 0
      and wave.all(petal => not has_opened(petal, waves[..at]))
      and every pair in truth {
        if wave.has(pair.lower) { has_opened(pair.upper, waves[..at]) }
      }
  }
}

// `truth` has each overlapping pair, the way up that it really is.
pub fn float(truth: [Pair], guess: Order) -> Opening {
  require truth.all(pair => guess.settles(pair))
  claim (result.snag is none) == truth.all(pair => guess.has(pair))

  // The player is never blamed for a pair that they got right.
  claim if result.snag is some(pair) { truth.has(pair) and guess.has(pair.flipped()) }

  claim terminates
  claim open_cleanly(result.waves, truth)
  claim if result.snag is none {
    every petal in 0..petal_count { has_opened(petal, result.waves) }
  }

  claim if result.snag is some(pair) {
    not has_opened(pair.upper, result.waves) and not has_opened(pair.lower, result.waves)
  }

  var waves = List<List<Petal>>(), folded = copy petals
  prove every a in 0..petal_count { petals[a] == a and folded.has(a) }
  while not folded.is_empty() {
    invariant every pair in truth { folded.has(pair.lower) or guess.has(pair) }
    invariant every pair in truth { folded.has(pair.upper) or guess.has(pair) }
    invariant every petal in 0..petal_count { folded.has(petal) != has_opened(petal, waves) }
    invariant open_cleanly(waves, truth)
    decreases folded.size

    wave = folded.filter(petal => not folded.any(other => guess.is_over(other, petal)))
    proof has_a_top(guess, folded)
    snag = truth.first_where(pair => wave.has(pair.lower) and folded.has(pair.upper))
    if snag is not none { return Opening { waves, snag } }
    folded.retain(petal => not wave.has(petal))
    waves.push(wave)
  }

  Opening { waves, snag: none }
}
