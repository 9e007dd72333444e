// What follows from the player's strikes. Nothing here is given a pinhole's facts or the answer.
import ./deduction { Reading, agrees, deduce, lies_in }
import ./facts { Pinhole }
import ./lily { Lily, Pair, Petal, Spot, spots }
import ./order { Order }
import ./stacking { Stacking }
import ./strikes { Strike, is_struck }

// The pinhole at this spot would have no stack left.
pub data NoStack { spot: Spot }

// Whether the stack has this spot's petals, and goes against neither the table nor the strikes.
pub spec fn is_left(
  stack: [Petal],
  lily: Lily,
  spot: Spot,
  strikes: [Strike],
  known: Order,
) -> Bool {
  is_permutation(stack, lily.petals_at(spot))
    and agrees(stack, known)
    and not is_struck(stack, spot, strikes)
}

// A spot's stacks, as if its pinhole reported nothing but the strikes.
pub fn unstruck(lily: Lily, spot: Spot, strikes: [Strike]) -> Reading {
  Reading(lily, Pinhole { spot, facts: [] }).without_struck(spot, strikes)
}

// Adds each pair that all of a spot's stacks left agree on, until nothing more follows.
pub fn penciled(lily: Lily, strikes: [Strike], start: Order) -> Order fails NoStack {
  // A spot with no strikes allows all that the table does, so it has nothing to add.
  struck = spots.filter(spot => strikes.any(strike => strike.spot == spot))
  readings = struck.map(spot => unstruck(lily, spot, strikes))
  known = deduce(readings, start: start)
  for at, reading in readings {
    if reading.survivors(known).is_empty() { fail NoStack { spot: struck[at] } }
  }

  known
}
