import ./lily { Spot }
import ./plain { allowed_stacks, consequences, pairs_in, stacks_of }
import ./samples { even_lily, named, pair, pairs, spelled }

test "a mark that would close a circle is refused, with the shortest circle" {
  sheet = Sheet.of(pairs("AB BC CD AC"))
  expect sheet.inked(pair("DA")) fails Circle { petals: [3, 0, 2, 3] }
}

test "the shortest circle is named, whichever way round was marked first" {
  sheet = Sheet.of(pairs(each("AB BE AC CD DE", "AC CD DE AB BE")))
  expect sheet.inked(pair("EA")) fails Circle { petals: [4, 0, 1, 4] }
}

test "a mark can be turned over, unless the others still hold it" {
  expect Sheet.of(pairs("AB BC")).inked(pair("BA")).marks == pairs("BC BA")
  expect Sheet.of(pairs("AB BC AC")).inked(pair("CA")) fails Circle { .. }
}

test "erasing a mark erases what was penciled from it" {
  sheet = Sheet.of(pairs("AB BC"))
  expect sheet.order.has(pair("AC")) and not sheet.without(pair("BC")).order.has(pair("AC"))
}

test "a pair is filled in just when a chain of marks leads to it" (marks: List<Pair>, asked: Pair) {
  sheet = Sheet.of(marks)
  chain = sheet.chain(asked)
  expect sheet.order.has(asked) == (chain.size >= 2)
  for at in 1..chain.size {
    expect sheet.marks.has(Pair { upper: chain[at - 1], lower: chain[at] })
  }
}

fn layers_after(marks: Str) -> List<Text> {
  Sheet.of(pairs(marks)).layers(named("ABC")).map(layer => spelled(layer))
}

test "marks narrow down the petals that could be in each layer" {
  expect layers_after("") == ["ABC", "ABC", "ABC"]
  expect layers_after("CA") == ["BC", "ABC", "AB"]
  expect layers_after("CA CB") == ["C", "AB", "AB"]
  expect layers_after("CA AL LB") == ["C", "A", "B"]
}

// Every way to mark each two of these petals: blank, over or under.
fn tables_of(stack: [Petal]) -> List<List<Pair>> {
  var tables: List<List<Pair>> = [[]]
  for mark in pairs_in(stack) {
    tables = tables.flat_map(marks => [marks, marks + [mark], marks + [mark.flipped()]])
  }

  tables
}

test "the side view and the tick are right for every table of four petals" {
  lily = even_lily(2)
  pinhole = Pinhole { spot: Spot { row: 1, column: 1 }, facts: [:touching(:white, :white)] }
  pierced = named("ABKL")
  var standings = Set<Standing>()
  for marks in tables_of(pierced) {
    sheet = Sheet.of(marks)
    known = consequences(sheet.marks)
    stacks = stacks_of(pierced, known)
    expect sheet.layers(pierced)
      == List.filled_by(4, at => pierced.filter(petal => stacks.any(stack => stack[at] == petal)))

    standing = sheet.standing(lily, pinhole)
    expect (standing == :broken) == allowed_stacks(lily, pinhole, known).is_empty()
    expect (standing == :met) == (stacks.size == 1 and pinhole.allows(lily, stacks[0]))
    _ = standings.add(standing)
  }

  expect standings.size == 3
}
