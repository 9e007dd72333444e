// A lily with its pinholes. The brief's rules for a fair puzzle are this type's claims, and they
// speak of every possible stacking, so they don't rest on how the solver works.
import ./deduction { Reading, deduce, find_stacking }
import ./facts { Pinhole }
import ./lily { Lily, Pair }
import ./order { Order }
import ./stacking { Stacking }

pub fn all_fit(lily: Lily, pinholes: [Pinhole], stacking: Stacking) -> Bool {
  pinholes.all(pinhole => pinhole.is_true_of(lily, stacking))
}

// Whether every stacking that fits these pinholes has the pair this way up.
pub spec fn is_settled(lily: Lily, pinholes: [Pinhole], pair: Pair) -> Bool {
  every stacking: Stacking {
    if all_fit(lily, pinholes, stacking) { stacking.has(pair) }
  }
}

pub spec fn settles_more(lily: Lily, earlier: [Pinhole], next: Pinhole) -> Bool {
  any pair: Pair {
    lily.overlaps(pair.upper, pair.lower)
      and is_settled(lily, earlier + [next], pair)
      and not is_settled(lily, earlier, pair)
  }
}

// Whether no pinhole, read by itself, adds anything to what's known.
pub spec fn is_stuck(lily: Lily, pinholes: [Pinhole], known: Order) -> Bool {
  every pinhole in pinholes { Reading(lily, pinhole).is_spent(known) }
}

pub type Puzzle {
  pub readonly lily: Lily,
  pub readonly answer: Stacking,
  pub readonly pinholes: List<Pinhole>,
}
  // No pinhole lies.
  claim all_fit(@lily, @pinholes, @answer)
  // Each two petals that overlap have one provable answer.
  claim every pair: Pair {
    if @lily.overlaps(pair.upper, pair.lower) and @answer.has(pair) {
      is_settled(@lily, @pinholes, pair)
    }
  }
  // Each pinhole settles a pair that the earlier ones left open.
  claim every at in 0..@pinholes.size { settles_more(@lily, @pinholes[..at], @pinholes[at]) }
  // Nobody has to guess: while a pair is open, some one pinhole has more to say.
  claim every known: Order {
    every pair: Pair {
      if is_stuck(@lily, @pinholes, known) and @lily.overlaps(pair.upper, pair.lower) {
        known.settles(pair)
      }
    }
  }

// Chooses pinholes one after another, each time taking the first candidate that settles something
// new. Returns none if they run out while a pair is still open.
pub fn Puzzle.set(lily: Lily, answer: Stacking, take candidates: List<Pinhole>) -> Puzzle? {
  claim if result is some(made) { made.lily == lily and made.answer == answer }

  var pinholes = List<Pinhole>()
  loop {
    at = candidates.find_where(it => is_worth_adding(lily, pinholes, it)) else break
    pinholes.push(candidates.remove(at))
  }

  if not all_fit(lily, pinholes, answer) { return none }
  if not shown_by(lily, pinholes).open_pairs(lily).is_empty() { return none }
  Puzzle { lily, answer, pinholes }
}

fn is_worth_adding(lily: Lily, earlier: [Pinhole], next: Pinhole) -> Bool {
  claim if result { settles_more(lily, earlier, next) }

  before = shown_by(lily, earlier)
  after = shown_by(lily, earlier + [next])
  for open in before.open_pairs(lily) {
    pair = if after.has(open) { open } else { open.flipped() }
    if after.has(pair) and could_be_flipped(lily, earlier, before, pair) { return true }
  }

  false
}

// Deduction can miss a pair that trial and error would settle. So a pair counts as open only once a
// stacking has been found that has it the other way up.
fn could_be_flipped(lily: Lily, pinholes: [Pinhole], known: Order, pair: Pair) -> Bool {
  claim if result { not is_settled(lily, pinholes, pair) }

  var supposed = copy known
  _ = supposed.add(pair.flipped())
  rival = find_stacking(readings_of(lily, pinholes), supposed) else return false
  all_fit(lily, pinholes, rival) and not rival.has(pair)
}

fn shown_by(lily: Lily, pinholes: [Pinhole]) -> Order {
  claim every pair: Pair {
    if result.has(pair) { is_settled(lily, pinholes, pair) }
  }

  claim every known: Order {
    if is_stuck(lily, pinholes, known) { known.includes(result) }
  }

  deduce(readings_of(lily, pinholes))
}

pub fn readings_of(lily: Lily, pinholes: [Pinhole]) -> List<Reading> {
  pinholes.map(pinhole => Reading(lily, pinhole))
}
