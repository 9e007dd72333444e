// Solves a lily as a person would: look at one pinhole, cross out the stacks that break its facts
// or what's already known, and note each pair that all the rest agree on.
import ./facts { Pinhole }
import ./lily { Lily, Pair, Petal, Spot }
import ./order { Order }
import ./stacking { Stacking }
import ./strikes { Strike, is_struck }

// The stacks that one pinhole's facts allow, each from the top down.
pub type Reading { pub readonly stacks: List<List<Petal>> }
  claim every stack in @stacks { has_no_repeats(stack) }

pub spec fn has_no_repeats(stack: [Petal]) -> Bool {
  every j in 0..stack.size {
    every i in 0..j { stack[i] != stack[j] }
  }
}

pub spec fn runs_down(stack: [Petal], stacking: Stacking) -> Bool {
  every j in 0..stack.size {
    every i in 0..j { stacking.is_over(stack[i], stack[j]) }
  }
}

pub spec fn Reading.is_true_of(self, stacking: Stacking) -> Bool {
  any stack in @stacks { runs_down(stack, stacking) }
}

// Whether the stack has this pinhole's petals, in an order that fits its facts.
pub spec fn fits(stack: [Petal], lily: Lily, pinhole: Pinhole) -> Bool {
  is_permutation(stack, lily.petals_at(pinhole.spot)) and pinhole.allows(lily, stack)
}

// Whether the stack has no pair the other way up from what's known.
pub spec fn agrees(stack: [Petal], known: Order) -> Bool {
  every j in 0..stack.size {
    every i in 0..j { not known.is_over(stack[j], stack[i]) }
  }
}

pub spec fn lies_in(pair: Pair, stack: [Petal]) -> Bool {
  any j in 0..stack.size {
    any i in 0..j { stack[i] == pair.upper and stack[j] == pair.lower }
  }
}

pub fn Reading.new(lily: Lily, pinhole: Pinhole) -> Reading {
  claim every stack: List<Petal> { result.stacks.has(stack) == fits(stack, lily, pinhole) }
  claim every stacking: Stacking {
    if pinhole.is_true_of(lily, stacking) { result.is_true_of(stacking) }
  }

  stacks = arrangements(lily.petals_at(pinhole.spot))
  Reading { stacks: stacks.filter(stack => pinhole.allows(lily, stack)) }
}

fn arrangements(petals: [Petal]) -> List<List<Petal>> {
  claim every stack in result { is_permutation(stack, petals) }
  claim every stack: List<Petal> {
    if is_permutation(stack, petals) { result.has(stack) }
  }

  if petals.is_empty() { return [[]] }
  var found = List<List<Petal>>()
  for at, top in petals {
    invariant every stack: List<Petal> {
      if is_permutation(stack, petals) and petals[..at].has(stack[0]) { found.has(stack) }
    }

    topped = arrangements(petals[..at] + petals[at + 1..]).map(rest => [top] + rest)
    prove every stack: List<Petal> {
      if is_permutation(stack, petals) and stack[0] == top { topped.has(stack) }
    } by {
      without_top(stack, petals, at)
    }

    found.append(topped)
  }

  found
}

proof fn without_top(stack: [Petal], petals: [Petal], at: Size) {
  require at < petals.size and is_permutation(stack, petals) and stack[0] == petals[at]
  claim is_permutation(stack[1..], petals[..at] + petals[at + 1..])
  claim stack == [petals[at]] + stack[1..]
}

pub fn Reading.without_struck(self, spot: Spot, strikes: [Strike]) -> Reading {
  claim every stack: List<Petal> {
    result.stacks.has(stack) == (@stacks.has(stack) and not is_struck(stack, spot, strikes))
  }

  Reading { stacks: @stacks.filter(stack => not is_struck(stack, spot, strikes)) }
}

// The stacks that are still possible, given what's known from elsewhere.
pub fn Reading.survivors(self, known: Order) -> List<List<Petal>> {
  claim every stack: List<Petal> {
    result.has(stack) == (@stacks.has(stack) and agrees(stack, known))
  }

  @stacks.filter(stack => not contradicts(stack, known))
}

pub fn Reading.is_possible(self, known: Order) -> Bool {
  claim result == @stacks.any(stack => agrees(stack, known))
  claim every stacking: Stacking {
    if @is_true_of(stacking) and known.is_true_of(stacking) { result }
  }

  @stacks.any(stack => not contradicts(stack, known))
}

fn contradicts(stack: [Petal], known: Order) -> Bool {
  for j in 0..stack.size {
    for i in 0..j {
      if known.is_over(stack[j], stack[i]) { return true }
    }
  }

  false
}

fn has_pair(stack: [Petal], pair: Pair) -> Bool {
  claim if has_no_repeats(stack) { result == lies_in(pair, stack) }

  upper_at = stack.find(pair.upper) else return false
  lower_at = stack.find(pair.lower) else return false
  upper_at < lower_at
}

// Whether every stack that's still possible has the pair this way up.
pub spec fn Reading.forces(self, known: Order, pair: Pair) -> Bool {
  every stack in @stacks {
    if agrees(stack, known) { lies_in(pair, stack) }
  }
}

// Whether the pinhole has nothing to add to what's known.
pub spec fn Reading.is_spent(self, known: Order) -> Bool {
  every pair: Pair {
    if @forces(known, pair) { known.has(pair) }
  }
}

// Whether the pinhole has nothing to add, or else no stack that's still possible.
pub spec fn Reading.is_finished(self, known: Order) -> Bool {
  if @stacks.any(stack => agrees(stack, known)) { @is_spent(known) }
}

// A pinhole with no stack would force a petal over itself, so one that's spent has a stack.
pub proof fn keeps_a_stack(reading: Reading, known: Order, more: Order) {
  require more.includes(known) and reading.is_spent(more)
  claim reading.stacks.any(stack => agrees(stack, known))

  prove not reading.forces(more, Pair { upper: 0, lower: 0 })
}

// The pairs that this pinhole settles, and that weren't known.
pub fn Reading.findings(self, known: Order) -> List<Pair> {
  claim every pair in result { @forces(known, pair) and not known.has(pair) }
  claim every pair in result { pair.upper != pair.lower and not known.has(pair.flipped()) }
  claim if result.is_empty() { @is_finished(known) }
  claim every stacking: Stacking {
    if @is_true_of(stacking) and known.is_true_of(stacking) {
      every pair in result { stacking.has(pair) }
    }
  }

  stacks = @survivors(known)
  first = stacks.first() else return []
  pairs = first.flat_map(upper => first.map(lower => Pair { upper, lower }))
  prove every pair: Pair {
    if @forces(known, pair) {
      pairs.has(pair) and stacks.all(stack => has_pair(stack, pair))
    }
  } by {
    prove lies_in(pair, first)
  }

  pairs.filter(pair => not known.has(pair) and stacks.all(stack => has_pair(stack, pair)))
}

fn with_findings(known: Order, reading: Reading) -> Order {
  claim result.includes(known)
  claim if known.includes(result) { reading.is_finished(known) }
  claim every other: Order {
    if other.includes(known) and reading.is_spent(other) { other.includes(result) }
  }

  claim every stacking: Stacking {
    if known.is_true_of(stacking) and reading.is_true_of(stacking) { result.is_true_of(stacking) }
  }

  found = reading.findings(known)
  var more = copy known
  for at, pair in found {
    invariant more.includes(known) and if at == 0 { more == known } else { more.has(found[0]) }

    _ = more.add(pair)
  }

  more
}

// All that the pinholes add to `start`. One may have more to say after another has been read, so
// this goes round until none does.
pub fn deduce(readings: [Reading], start: Order = Order()) -> Order {
  claim result.includes(start)
  claim every stacking: Stacking {
    if start.is_true_of(stacking) and readings.all(reading => reading.is_true_of(stacking)) {
      result.is_true_of(stacking)
    }
  }

  claim readings.all(reading => reading.is_finished(result))

  // Anyone who reads the pinholes until none has more to say, in any order, gets at least this far.
  claim every other: Order {
    if other.includes(start) and readings.all(reading => reading.is_spent(other)) {
      other.includes(result)
    }
  }

  var known = copy start
  loop {
    before = copy known
    for at, reading in readings {
      invariant known.includes(before)
      invariant if before.includes(known) { readings[..at].all(it => it.is_finished(before)) }

      known = with_findings(known, reading)
    }

    if known == before { return known }
  }
}

// Searches by trial and error for a stacking that has the known pairs and fits all the readings.
pub fn find_stacking(readings: [Reading], known: Order) -> Stacking? {
  first = readings.first() else return known.example()
  for stack in first.survivors(known) {
    var supposed = copy known
    for at in 1..stack.size {
      _ = supposed.add(Pair { upper: stack[at - 1], lower: stack[at] })
    }

    if find_stacking(readings[1..], supposed) is some(found) { return found }
  }

  none
}
