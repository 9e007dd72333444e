// The player's table. They ink some pairs, and whatever follows from those is penciled in for them.
import ./deduction { Reading, agrees, fits }
import ./facts { Pinhole }
import ./lily { Lily, Pair, Petal }
import ./order { Order }
import ./stacking { Stacking }

pub type Sheet { pub readonly marks: List<Pair>, pub readonly order: Order }
  claim every mark in @marks { @order.has(mark) }
  // If the ink is right, so is the pencil.
  claim every stacking: Stacking {
    if @marks.all(mark => stacking.has(mark)) { @order.is_true_of(stacking) }
  }

// Each petal would lie over the next, and the last is the first again.
pub data Circle { petals: List<Petal> }

// Leaves out any mark that would close a circle, since saved marks can't be trusted.
pub fn Sheet.of(marks: [Pair]) -> Sheet {
  claim every mark in result.marks { marks.has(mark) }
  claim every order: Order {
    if marks.all(mark => order.has(mark)) { result.marks == marks }
  }

  var kept = List<Pair>(), known = Order()
  for at, mark in marks {
    invariant every order: Order {
      if marks.all(it => order.has(it)) { order.includes(known) and kept == marks[..at] }
    }

    if known.add(mark) { kept.push(mark) }
  }

  Sheet { marks: kept, order: known }
}

pub fn Sheet.without(self, pair: Pair) -> Sheet {
  claim result.marks == @marks.filter(mark => mark != pair)

  Sheet.of(@marks.filter(mark => mark != pair))
}

// Inks a pair, in place of its opposite if that was inked.
pub fn Sheet.inked(self, pair: Pair) -> Sheet fails Circle {
  spec others = @marks.filter(mark => mark != pair.flipped())
  claim if succeeds { result.marks == others + [pair] }

  // A mark is never refused if some way of folding the lily has it along with the others.
  claim every stacking: Stacking {
    if stacking.has(pair) and others.all(mark => stacking.has(mark)) { succeeds }
  }

  rest = @without(pair.flipped())
  var order = copy rest.order
  if not order.add(pair) {
    fail Circle { petals: [pair.upper] + rest.chain(pair.flipped()) }
  }

  Sheet { marks: rest.marks + [pair], order }
}

// The shortest run of inked marks that leads down from one petal to the other, or [] if none does.
pub fn Sheet.chain(self, pair: Pair) -> List<Petal> {
  var paths: List<List<Petal>> = [[pair.upper]]
  var reached = Set<Petal>()
  while not paths.is_empty() {
    path = paths.remove(0)
    if path.last() == pair.lower { return path }
    for mark in @marks {
      if path.last() == mark.upper and reached.add(mark.lower) { paths.push(path + [mark.lower]) }
    }
  }

  []
}

// For each layer of a stack, from the top down, the petals that this table still allows there.
pub fn Sheet.layers(self, stack: [Petal]) -> List<List<Petal>> {
  claim result.size == stack.size

  // No petal is missing from a layer that it could be in.
  claim every ordered: List<Petal> {
    if is_permutation(ordered, stack) and agrees(ordered, @order) {
      every at, petal in ordered { result[at].has(petal) }
    }
  } by {
    prove every at in 0..ordered.size { result[at].has(ordered[at]) } by {
      leaves_room(@order, stack, ordered, at)
    }
  }

  List.filled_by(stack.size, at => stack.filter(petal => {
    above = stack.count(other => @order.is_over(other, petal))
    below = stack.count(other => @order.is_over(petal, other))
    above <= at < stack.size - below
  }))
}

// Those known to be over a petal all come before it, and those known to be under it come after.
proof fn leaves_room(order: Order, stack: [Petal], ordered: [Petal], at: Size) {
  require is_permutation(ordered, stack) and agrees(ordered, order) and at < ordered.size
  claim stack.count(other => order.is_over(other, ordered[at])) <= at
  claim stack.count(other => order.is_over(ordered[at], other)) < stack.size - at

  prove ordered == ordered[..at] + ordered[at..]

  count_join(ordered[..at], ordered[at..], other => order.is_over(other, ordered[at]))
  count_join(ordered[..at + 1], ordered[at + 1..], other => order.is_over(ordered[at], other))
  count_range(ordered[..at + 1], other => order.is_over(ordered[at], other))
}

// A pinhole is met once its whole stack is in an order that fits, and broken once none can.
pub type Standing = open | met | broken

pub fn Sheet.standing(self, lily: Lily, pinhole: Pinhole) -> Standing {
  claim (result != :broken)
    == any stack: List<Petal> { fits(stack, lily, pinhole) and agrees(stack, @order) }

  // A table that's right so far never gets a cross.
  claim every stacking: Stacking {
    if pinhole.is_true_of(lily, stacking) and @marks.all(mark => stacking.has(mark)) {
      result != :broken
    }
  }

  if Reading(lily, pinhole).survivors(@order).is_empty() { return :broken }
  if @layers(lily.petals_at(pinhole.spot)).all(layer => layer.size == 1) { :met } else { :open }
}
