// A slow, plain version of the puzzle's reasoning, for tests to compare with. It's written from
// README.md, and mustn't share code with Order, Sheet or the solver.
import ./facts { Pinhole }
import ./lily { Lily, Pair, Petal, Spot, petals, spots }
import ./strikes { Strike }

// The marks, and all that follows from them.
pub fn consequences(marks: [Pair]) -> Set<Pair> {
  var known = Set.of(marks)
  for middle in petals {
    for upper in petals {
      if not known.has(Pair { upper, lower: middle }) { continue }
      for lower in petals {
        if known.has(Pair { upper: middle, lower }) { _ = known.add(Pair { upper, lower }) }
      }
    }
  }

  known
}

// Each two petals of a stack, which runs from the top down.
pub fn pairs_in(stack: [Petal]) -> List<Pair> {
  var found = List<Pair>()
  for at, upper in stack {
    for lower in stack[at + 1..] { found.push(Pair { upper, lower }) }
  }

  found
}

// Every way to stack these petals that goes against nothing that's known, in alphabetical order.
pub fn stacks_of(pierced: [Petal], known: Set<Pair>) -> List<List<Petal>> {
  var stacks: List<List<Petal>> = [[]]
  for _ in pierced {
    stacks =
      stacks.flat_map(above => pierced.filter(it => not above.has(it)).map(it => above + [it]))
  }

  stacks.filter(stack => not pairs_in(stack).any(pair => known.has(pair.flipped())))
}

pub fn allowed_stacks(lily: Lily, pinhole: Pinhole, known: Set<Pair>) -> List<List<Petal>> {
  stacks_of(lily.petals_at(pinhole.spot), known).filter(stack => pinhole.allows(lily, stack))
}

// The orders of a spot's petals that go against neither the table nor its strikes.
pub fn stacks_left(
  lily: Lily,
  spot: Spot,
  strikes: [Strike],
  known: Set<Pair>,
) -> List<List<Petal>> {
  stacks_of(lily.petals_at(spot), known).filter(stack => {
    strikes.all(strike => strike.spot != spot or stack[strike.layer] != strike.petal)
  })
}

// For each layer, the petals that are there in one of these stacks.
pub fn layers_of(stacks: [List<Petal>]) -> List<List<Petal>> {
  List.filled_by(stacks[0].size, at => petals.filter(it => stacks.any(stack => stack[at] == it)))
}

// The marks and all the pencil, or none if they go round in a circle or a square has no stack left.
pub fn table_for(lily: Lily, marks: [Pair], strikes: [Strike]) -> Set<Pair>? {
  var known = consequences(marks)
  loop {
    var found = known.keys()
    if found.any(pair => pair.upper == pair.lower) { return none }
    for spot in spots {
      stacks = stacks_left(lily, spot, strikes, known)
      if stacks.is_empty() { return none }
      found.append(agreed_pairs(stacks))
    }

    if found.all(pair => known.has(pair)) { return known }
    known = consequences(found)
  }
}

// The pairs that all of these stacks have.
pub fn agreed_pairs(stacks: [List<Petal>]) -> List<Pair> {
  first = stacks.first() else return []
  pairs_in(first).filter(pair => stacks.all(stack => pairs_in(stack).has(pair)))
}

pub fn open_pairs(lily: Lily, known: Set<Pair>) -> List<Pair> {
  lily.pairs().filter(pair => not known.has(pair) and not known.has(pair.flipped()))
}

// Takes off all the petals that have none over them, again and again.
pub fn peeled(pairs: [Pair]) -> List<List<Petal>> {
  var waves = List<List<Petal>>(), left = copy petals
  while not left.is_empty() {
    wave = left.filter(petal => not pairs.any(pair => pair.lower == petal and left.has(pair.upper)))
    expect not wave.is_empty()
    left.retain(petal => not wave.has(petal))
    waves.push(wave)
  }

  waves
}
