// A slow, plain version of the puzzle's reasoning, for tests to compare with. It's written from
// README.md, and mustn't share code with Order, Sheet or the solver.
import ./facts { Pinhole }
import ./lily { Lily, Pair, Petal, petals }

// The marks, and all that follows from them.
pub fn consequences(marks: [Pair]) -> Set<Pair> {
  var known = Set.of(marks)
  for middle in petals {
    for upper in petals {
      if not known.has(Pair { upper, lower: middle }) { continue }
      for lower in petals {
        if known.has(Pair { upper: middle, lower }) { _ = known.add(Pair { upper, lower }) }
      }
    }
  }

  known
}

// Each two petals of a stack, which runs from the top down.
pub fn pairs_in(stack: [Petal]) -> List<Pair> {
  var found = List<Pair>()
  for at, upper in stack {
    for lower in stack[at + 1..] { found.push(Pair { upper, lower }) }
  }

  found
}

// Every way to stack these petals that goes against nothing that's known, in alphabetical order.
pub fn stacks_of(pierced: [Petal], known: Set<Pair>) -> List<List<Petal>> {
  var stacks: List<List<Petal>> = [[]]
  for _ in pierced {
    stacks =
      stacks.flat_map(above => pierced.filter(it => not above.has(it)).map(it => above + [it]))
  }

  stacks.filter(stack => not pairs_in(stack).any(pair => known.has(pair.flipped())))
}

pub fn allowed_stacks(lily: Lily, pinhole: Pinhole, known: Set<Pair>) -> List<List<Petal>> {
  stacks_of(lily.petals_at(pinhole.spot), known).filter(stack => pinhole.allows(lily, stack))
}

// The pairs that all of these stacks have.
pub fn agreed_pairs(stacks: [List<Petal>]) -> List<Pair> {
  first = stacks.first() else return []
  pairs_in(first).filter(pair => stacks.all(stack => pairs_in(stack).has(pair)))
}

pub fn open_pairs(lily: Lily, known: Set<Pair>) -> List<Pair> {
  lily.pairs().filter(pair => not known.has(pair) and not known.has(pair.flipped()))
}

// Takes off all the petals that have none over them, again and again.
pub fn peeled(pairs: [Pair]) -> List<List<Petal>> {
  var waves = List<List<Petal>>(), left = copy petals
  while not left.is_empty() {
    wave = left.filter(petal => not pairs.any(pair => pair.lower == petal and left.has(pair.upper)))
    expect not wave.is_empty()
    left.retain(petal => not wave.has(petal))
    waves.push(wave)
  }

  waves
}
