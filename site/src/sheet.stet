// The player's table and side views. They ink some pairs and strike some petals, and whatever
// follows from those is penciled in for them.
import ./deduction { fits, keeps_a_stack }
import ./facts { Pinhole }
import ./lily { Lily, Pair, Petal, Spot }
import ./order { Order }
import ./pencil {
  NoStack, is_left, is_worked_out, penciled, stays_worked_out, true_stack_is_left, unstruck,
}
import ./stacking { Stacking }
import ./strikes { Strike }
import ./work { Work }

pub type Sheet { pub readonly lily: Lily, pub readonly work: Work, pub readonly order: Order }
  claim every mark in @work.marks { @order.has(mark) }
  // All that follows is penciled in, and nothing else is.
  claim is_worked_out(@order, @lily, @work.strikes)
  claim every other: Order {
    if @work.marks.all(mark => other.has(mark)) and is_worked_out(other, @lily, @work.strikes) {
      other.includes(@order)
    }
  }
  // If the marks and strikes are right, so is the pencil.
  claim every stacking: Stacking {
    if @work.is_right(@lily, stacking) { @order.is_true_of(stacking) }
  }

// The table depends only on which marks and strikes there are, and not on their order or on what's
// been taken back.
pub proof fn same_work_same_table(a: Sheet, b: Sheet) {
  require a.lily == b.lily
  require every mark: Pair { a.work.marks.has(mark) == b.work.marks.has(mark) }
  require every strike: Strike { a.work.strikes.has(strike) == b.work.strikes.has(strike) }
  claim every pair: Pair { a.order.has(pair) == b.order.has(pair) }

  stays_worked_out(a.order, a.lily, a.work.strikes, b.work.strikes)
  stays_worked_out(b.order, b.lily, b.work.strikes, a.work.strikes)
  prove a.order.includes(b.order) and b.order.includes(a.order)
}

// Each petal would lie over the next, and the last is the first again.
pub data Circle { petals: List<Petal> }

// What's saved can't be trusted. So this leaves out any mark that would close a circle, and the
// strikes of any pinhole that would have no stack left.
pub fn Sheet.of(lily: Lily, take work: Work) -> Sheet {
  claim result.lily == lily
  claim every mark in result.work.marks { work.marks.has(mark) }
  claim every strike in result.work.strikes { work.strikes.has(strike) }
  claim every order: Order {
    if work.marks.all(mark => order.has(mark)) { result.work.marks == work.marks }
  }

  claim every order: Order {
    if work.marks.all(mark => order.has(mark)) and is_worked_out(order, lily, work.strikes) {
      result.work.strikes == work.strikes
    }
  }

  claim every stacking: Stacking {
    if work.is_right(lily, stacking) { result.work == work }
  }

  (kept, inked) = without_circles(work.marks)
  order = penciled(lily, work.strikes, inked) catch stuck {
    rest = work.strikes.filter(strike => strike.spot != stuck.spot)
    return Sheet.of(lily, Work { ..work, strikes: rest })
  }

  Sheet { lily, work: Work { ..work, marks: kept }, order }
}

// The marks that close no circle, and what follows from them alone.
fn without_circles(marks: [Pair]) -> (List<Pair>, Order) {
  claim every mark in result.0 { marks.has(mark) and result.1.has(mark) }
  claim every order: Order {
    if marks.all(mark => order.has(mark)) { result.0 == marks }
  }

  claim every order: Order {
    if result.0.all(mark => order.has(mark)) { order.includes(result.1) }
  }

  claim every stacking: Stacking {
    if result.0.all(mark => stacking.has(mark)) { result.1.is_true_of(stacking) }
  }

  claim every stacking: Stacking {
    if marks.all(mark => stacking.has(mark)) { result.0 == marks }
  }

  var kept = List<Pair>(), known = Order()
  for at, mark in marks {
    invariant every order: Order {
      if marks.all(it => order.has(it)) { order.includes(known) and kept == marks[..at] }
    }

    invariant every stacking: Stacking {
      if marks.all(it => stacking.has(it)) { known.is_true_of(stacking) and kept == marks[..at] }
    }

    if known.add(mark) { kept.push(mark) }
  }

  (kept, known)
}

pub fn Sheet.without(self, pair: Pair) -> Sheet {
  claim result.lily == @lily and result.work.strikes == @work.strikes
  claim result.work.marks == @work.marks.filter(mark => mark != pair)

  Sheet.of(@lily, Work { ..@work, marks: @work.marks.filter(mark => mark != pair) })
}

pub fn Sheet.without_strike(self, strike: Strike) -> Sheet {
  claim result.lily == @lily and result.work.marks == @work.marks
  claim result.work.strikes == @work.strikes.filter(other => other != strike)

  rest = @work.strikes.filter(other => other != strike)
  proof stays_worked_out(@order, @lily, @work.strikes, rest)
  Sheet.of(@lily, Work { ..@work, strikes: rest })
}

// Inks a pair, in place of its opposite if that was inked.
pub fn Sheet.inked(self, pair: Pair) -> Sheet fails Circle | NoStack {
  spec others = @work.marks.filter(mark => mark != pair.flipped())
  claim if succeeds {
    result.lily == @lily
      and result.work.marks == others + [pair]
      and result.work.strikes == @work.strikes
  }

  // It's refused only if every table with these marks has a circle or a pinhole with no stack.
  claim every other: Order {
    if other.has(pair)
        and others.all(mark => other.has(mark))
        and is_worked_out(other, @lily, @work.strikes) {
      succeeds
    }
  }

  // A mark is never refused if some way of folding the lily has it along with the rest.
  claim every stacking: Stacking {
    if stacking.has(pair) and Work { ..@work, marks: others }.is_right(@lily, stacking) { succeeds }
  }

  (rest, from_rest) = without_circles(@work.marks.filter(mark => mark != pair.flipped()))
  prove others.all(mark => @order.has(mark)) and rest == others
  var inked = copy from_rest
  if not inked.add(pair) {
    fail Circle { petals: [pair.upper] + @without(pair.flipped()).chain(pair.flipped()) }
  }

  order = penciled(@lily, @work.strikes, inked)
  Sheet { ..self, work: Work { ..@work, marks: rest + [pair] }, order }
}

// Adds those of the strikes that aren't there yet, or else none of them.
pub fn Sheet.struck(self, added: [Strike]) -> Sheet fails NoStack {
  spec fresh = added.filter(it => not @work.strikes.has(it))
  claim if succeeds { result.lily == @lily and result.work.marks == @work.marks }
  claim if succeeds { result.work.strikes == @work.strikes + fresh }

  // They're refused only if every table with the marks has a pinhole with no stack.
  claim every other: Order {
    if @work.marks.all(mark => other.has(mark))
        and is_worked_out(other, @lily, @work.strikes + fresh) {
      succeeds
    }
  }

  // Strikes are never refused if some way of folding the lily allows them along with the rest.
  claim every stacking: Stacking {
    if @work.is_right(@lily, stacking) and not added.any(it => it.is_wrong(@lily, stacking)) {
      succeeds
    }
  }

  // By starting from the table as it stands, a strike that empties its own pinhole names that one.
  strikes = @work.strikes + added.filter(it => not @work.strikes.has(it))
  prove every other: Order {
    if is_worked_out(other, @lily, strikes) { is_worked_out(other, @lily, @work.strikes) }
  }

  order = penciled(@lily, strikes, @order)
  Sheet { ..self, work: Work { ..@work, strikes }, order }
}

// The shortest run of inked marks that leads down from one petal to the other, or [] if none does.
pub fn Sheet.chain(self, pair: Pair) -> List<Petal> {
  var paths: List<List<Petal>> = [[pair.upper]]
  var reached = Set<Petal>()
  while not paths.is_empty() {
    path = paths.remove(0)
    if path.last() == pair.lower { return path }
    for mark in @work.marks {
      if path.last() == mark.upper and reached.add(mark.lower) { paths.push(path + [mark.lower]) }
    }
  }

  []
}

pub fn Sheet.stacks_left(self, spot: Spot) -> List<List<Petal>> {
  claim result.size > 0
  claim every stack: List<Petal> {
    result.has(stack) == is_left(stack, @lily, spot, @work.strikes, @order)
  }

  proof keeps_a_stack(unstruck(@lily, spot, @work.strikes), @order, @order)
  unstruck(@lily, spot, @work.strikes).survivors(@order)
}

// For each layer at a spot, from the top down, the petals that are there in some stack left.
pub fn Sheet.layers(self, spot: Spot) -> List<List<Petal>> {
  claim result.size == @lily.petals_at(spot).size
  claim every at in 0..result.size {
    every petal: Petal {
      result[at].has(petal) == any stack: List<Petal> {
        is_left(stack, @lily, spot, @work.strikes, @order) and stack[at] == petal
      }
    }
  }

  // If the marks and strikes are right, each layer shows the petal that's really there.
  claim every stacking: Stacking {
    if @work.is_right(@lily, stacking) {
      every at, petal in stacking.stack_at(@lily, spot) { result[at].has(petal) }
    }
  }

  pierced = @lily.petals_at(spot)
  stacks = @stacks_left(spot)
  prove stacks.all(
    stack => is_left(stack, @lily, spot, @work.strikes, @order) and stack.size == pierced.size
  )
  List.filled_by(pierced.size, at => pierced.filter(it => stacks.any(stack => stack[at] == it)))
}

// A pinhole is met once just one stack is left and it fits, and broken once none that's left does.
pub type Standing = open | met | broken

pub fn Sheet.standing(self, pinhole: Pinhole) -> Standing {
  claim (result != :broken) == any stack: List<Petal> {
    fits(stack, @lily, pinhole) and is_left(stack, @lily, pinhole.spot, @work.strikes, @order)
  }

  claim (result == :met) == any only: List<Petal> {
    fits(only, @lily, pinhole) and every stack: List<Petal> {
      is_left(stack, @lily, pinhole.spot, @work.strikes, @order) == (stack == only)
    }
  }

  // Work that's right so far never gets a cross.
  claim every stacking: Stacking {
    if pinhole.is_true_of(@lily, stacking) and @work.is_right(@lily, stacking) { result != :broken }
  }

  stacks = @stacks_left(pinhole.spot)
  fitting = stacks.first_where(stack => pinhole.allows(@lily, stack)) else return :broken
  if stacks.all(stack => stack == fitting) { :met } else { :open }
}
