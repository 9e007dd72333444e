// What follows from the player's strikes. Nothing here is given a pinhole's facts or the answer.
import ./deduction { Reading, agrees, deduce, keeps_a_stack, lies_in }
import ./facts { Pinhole }
import ./lily { Lily, Pair, Petal, Spot, spots }
import ./order { Order }
import ./stacking { Stacking }
import ./strikes { Strike, is_struck }

// The pinhole at this spot would have no stack left.
pub data NoStack { spot: Spot }

// Whether the stack has this spot's petals, and goes against neither the table nor the strikes.
pub spec fn is_left(
  stack: [Petal],
  lily: Lily,
  spot: Spot,
  strikes: [Strike],
  known: Order,
) -> Bool {
  is_permutation(stack, lily.petals_at(spot))
    and agrees(stack, known)
    and not is_struck(stack, spot, strikes)
}

// Whether all of this spot's stacks left have the pair this way up.
spec fn is_forced(pair: Pair, lily: Lily, spot: Spot, strikes: [Strike], known: Order) -> Bool {
  every stack: List<Petal> {
    if is_left(stack, lily, spot, strikes, known) { lies_in(pair, stack) }
  }
}

// Whether nothing more follows at this spot. It then has a stack left, since a spot with none would
// force a petal over itself.
spec fn is_worked_out_at(spot: Spot, known: Order, lily: Lily, strikes: [Strike]) -> Bool {
  every pair: Pair {
    if is_forced(pair, lily, spot, strikes, known) { known.has(pair) }
  }
}

pub spec fn is_worked_out(known: Order, lily: Lily, strikes: [Strike]) -> Bool {
  every spot: Spot { is_worked_out_at(spot, known, lily, strikes) }
}

// A spot's stacks, as if its pinhole reported nothing but the strikes.
pub fn unstruck(lily: Lily, spot: Spot, strikes: [Strike]) -> Reading {
  claim every stack: List<Petal> {
    result.stacks.has(stack)
      == (is_permutation(stack, lily.petals_at(spot)) and not is_struck(stack, spot, strikes))
  }

  claim every known: Order {
    result.is_spent(known) == is_worked_out_at(spot, known, lily, strikes)
  }

  claim every stacking: Stacking {
    if not strikes.any(it => it.is_wrong(lily, stacking)) { result.is_true_of(stacking) }
  } by {
    true_stack_is_left(stacking, lily, spot, strikes, Order())
  }

  Reading(lily, Pinhole { spot, facts: [] }).without_struck(spot, strikes)
}

// Adds each pair that all of a spot's stacks left agree on, until nothing more follows.
pub fn penciled(lily: Lily, strikes: [Strike], start: Order) -> Order fails NoStack {
  claim if succeeds {
    result.includes(start) and is_worked_out(result, lily, strikes)
  }

  // Nothing is added, or refused, unless it has to be.
  claim every other: Order {
    if other.includes(start) and is_worked_out(other, lily, strikes) {
      succeeds and other.includes(result)
    }
  }

  claim every stacking: Stacking {
    if start.is_true_of(stacking) and not strikes.any(it => it.is_wrong(lily, stacking)) {
      succeeds and result.is_true_of(stacking)
    }
  }

  struck = spots.filter(spot => strikes.any(strike => strike.spot == spot))
  readings = struck.map(spot => unstruck(lily, spot, strikes))
  known = deduce(readings, start: start)
  prove every other: Order {
    if other.includes(start) and is_worked_out(other, lily, strikes) {
      readings.all(reading => reading.is_spent(other)) and other.includes(known)
    }
  }

  prove every stacking: Stacking {
    if start.is_true_of(stacking) and not strikes.any(it => it.is_wrong(lily, stacking)) {
      readings.all(reading => reading.is_true_of(stacking)) and known.is_true_of(stacking)
    }
  }

  for at, reading in readings {
    invariant every spot in struck[..at] { is_worked_out_at(spot, known, lily, strikes) }

    prove every other: Order {
      if other.includes(start) and is_worked_out(other, lily, strikes) {
        reading.stacks.any(stack => agrees(stack, known))
      }
    } by {
      keeps_a_stack(reading, known, other)
    }

    if not reading.is_possible(known) { fail NoStack { spot: struck[at] } }
  }

  prove every spot: Spot { is_worked_out_at(spot, known, lily, strikes) } by {
    prove spots[spot.row * 4 + spot.column] == spot
    if not struck.has(spot) {
      prove every pair: Pair {
        if is_forced(pair, lily, spot, strikes, known) { known.has(pair) }
      } by {
        no_strikes_force_nothing(pair, lily, spot, strikes, known)
      }
    }
  }

  known
}

spec fn with_pair(known: Order, pair: Pair) -> Order {
  var more = copy known
  _ = more.add(pair)
  more
}

// A spot with no strikes has a stack with any open pair turned over, so it needn't be read.
proof fn no_strikes_force_nothing(
  pair: Pair,
  lily: Lily,
  spot: Spot,
  strikes: [Strike],
  known: Order,
) {
  require not known.has(pair) and strikes.all(strike => strike.spot != spot)
  claim not is_forced(pair, lily, spot, strikes, known)

  stack = with_pair(known, pair.flipped()).example().stack_at(lily, spot)
  prove is_left(stack, lily, spot, strikes, known) and not lies_in(pair, stack)
}

pub proof fn true_stack_is_left(
  stacking: Stacking,
  lily: Lily,
  spot: Spot,
  strikes: [Strike],
  known: Order,
) {
  require known.is_true_of(stacking) and not strikes.any(it => it.is_wrong(lily, stacking))
  claim is_left(stacking.stack_at(lily, spot), lily, spot, strikes, known)
}

// Fewer strikes leave more stacks, which agree on fewer pairs.
pub proof fn stays_worked_out(known: Order, lily: Lily, more: [Strike], fewer: [Strike]) {
  require is_worked_out(known, lily, more) and fewer.all(strike => more.has(strike))
  claim is_worked_out(known, lily, fewer)
}
