// What lies over what. The setter's deductions and the player's table are both kept as an Order,
// so neither can ever go round in a circle.
import ./lily { Lily, Pair, Petal, petal_count, petals }
import ./stacking { Stacking }

// Each petal has a set of those under it, with one bit for each.
pub type Order { under: [u16; petal_count] }
  claim every a in 0..petal_count { not is_in(a, @under[a]) }
  claim every a in 0..petal_count {
    every b in 0..petal_count {
      every c in 0..petal_count {
        if is_in(b, @under[a]) and is_in(c, @under[b]) { is_in(c, @under[a]) }
      }
    }
  }

fn bit(petal: Petal) -> u16 { u16(1) << petal }

fn is_in(petal: Petal, set: u16) -> Bool { (set & bit(petal)) != 0 }

pub fn Order.new() -> Order {
  claim every pair: Pair { not result.has(pair) }

  Order { under: [0; petal_count] }
}

pub fn Order.is_over(self, upper: Petal, lower: Petal) -> Bool { is_in(lower, @under[upper]) }

pub fn Order.has(self, pair: Pair) -> Bool { @is_over(pair.upper, pair.lower) }

pub fn Order.settles(self, pair: Pair) -> Bool { @has(pair) or @has(pair.flipped()) }

// The overlapping pairs that aren't settled either way.
pub fn Order.open_pairs(self, lily: Lily) -> List<Pair> {
  claim every pair in result { lily.overlaps(pair.upper, pair.lower) and not @settles(pair) }
  claim every pair: Pair {
    if result.is_empty() and lily.overlaps(pair.upper, pair.lower) { @settles(pair) }
  }

  lily.pairs().filter(pair => not @settles(pair))
}

pub spec fn Order.includes(self, other: Order) -> Bool {
  every a in 0..petal_count {
    every b in 0..petal_count {
      if other.is_over(a, b) { @is_over(a, b) }
    }
  }
}

pub spec fn Order.is_true_of(self, stacking: Stacking) -> Bool {
  every a in 0..petal_count {
    every b in 0..petal_count {
      if @is_over(a, b) { stacking.is_over(a, b) }
    }
  }
}

// Adds a pair and all that follows from it. Returns false, and adds nothing, if that would close a
// circle.
pub fn Order.add(edit self, pair: Pair) -> Bool {
  claim result == (pair.upper != pair.lower and not (old self).has(pair.flipped()))
  claim if result { @has(pair) and @includes(old self) } else { self == old self }

  // Nothing is added that doesn't have to be.
  claim every other: Order {
    if other.includes(old self) and other.has(pair) { other.includes(self) }
  }

  claim every stacking: Stacking {
    if (old self).is_true_of(stacking) and stacking.has(pair) { @is_true_of(stacking) }
  }

  if pair.upper == pair.lower or @has(pair.flipped()) { return false }
  gained = bit(pair.lower) | @under[pair.lower]
  var under = copy @under
  for petal in 0..petal_count {
    if petal == pair.upper or @is_over(petal, pair.upper) { under[petal] |= gained }
  }

  @under = under
  true
}

// Going from a petal to one under it, however many times, never leads back to the first.
pub proof fn has_no_circle(order: Order, chain: [Petal]) {
  require chain.size >= 2
  require every i in 1..chain.size { order.is_over(chain[i - 1], chain[i]) }
  claim chain[0] != chain[chain.size - 1]
  claim order.is_over(chain[0], chain[chain.size - 1])

  if chain.size > 2 { has_no_circle(order, chain[..chain.size - 1]) }
}

// With no circles, one of any petals has none of the others over it.
pub proof fn has_a_top(order: Order, among: [Petal]) {
  require among.size > 0
  claim any top in among {
    every other in among { not order.is_over(other, top) }
  }

  if among.size > 1 { has_a_top(order, among[..among.size - 1]) }
}

// How many of these petals are known to lie over `petal`.
fn Order.count_over(self, petal: Petal, among: [Petal]) -> Int {
  among.count(other => @is_over(other, petal))
}

// Whatever lies over the upper of two petals lies over the lower too, and so does the upper itself.
proof fn lower_is_deeper(order: Order, upper: Petal, lower: Petal, among: [Petal]) {
  require order.is_over(upper, lower)
  claim order.count_over(upper, among) + Int(among.has(upper)) <= order.count_over(lower, among)

  if among.size > 0 {
    lower_is_deeper(order, upper, lower, among[..among.size - 1])
  }
}

fn Order.depth(self, petal: Petal) -> Int {
  claim every upper in 0..petal_count {
    if @is_over(upper, petal) { @count_over(upper, petals) < result }
  } by {
    lower_is_deeper(self, upper, petal, petals)
  }

  @count_over(petal, petals)
}

// One of the stackings that have all of this order's pairs.
pub fn Order.example(self) -> Stacking {
  claim @is_true_of(result)

  var depths = [u8(0); petal_count]
  for petal in 0..petal_count { depths[petal] = u8(@depth(petal)) }

  Stacking { depths }
}

// All the petals, each one after those that it's known to lie over.
pub fn Order.bottom_up(self) -> List<Petal> {
  claim is_permutation(result, petals)
  claim every j in 0..result.size {
    every i in 0..j { not @is_over(result[i], result[j]) }
  }

  petals.sorted_by(petal => -@depth(petal))
}
