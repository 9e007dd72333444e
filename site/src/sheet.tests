import ./lily { Spot }
import ./plain { allowed_stacks, consequences, pairs_in, stacks_of }
import ./samples { even_lily, named, pair, pairs, spelled }

fn marked(marks: Str) -> Sheet { Sheet.of(even_lily(2), Work { marks: pairs(marks) }) }

test "a mark that would close a circle is refused, with the shortest circle" {
  sheet = marked("AB BC CD AC")
  expect sheet.inked(pair("DA")) fails Circle { petals: [3, 0, 2, 3] }
}

test "the shortest circle is named, whichever way round was marked first" {
  sheet = marked(each("AB BE AC CD DE", "AC CD DE AB BE"))
  expect sheet.inked(pair("EA")) fails Circle { petals: [4, 0, 1, 4] }
}

test "a mark can be turned over, unless the others still hold it" {
  expect marked("AB BC").inked(pair("BA")).work.marks == pairs("BC BA")
  expect marked("AB BC AC").inked(pair("CA")) fails Circle { .. }
}

test "erasing a mark erases what was penciled from it" {
  sheet = marked("AB BC")
  expect sheet.order.has(pair("AC")) and not sheet.without(pair("BC")).order.has(pair("AC"))
}

test "a pair is filled in just when a chain of marks leads to it" (marks: List<Pair>, asked: Pair) {
  sheet = Sheet.of(even_lily(2), Work { marks })
  chain = sheet.chain(asked)
  expect sheet.order.has(asked) == (chain.size >= 2)
  for at in 1..chain.size {
    expect sheet.work.marks.has(Pair { upper: chain[at - 1], lower: chain[at] })
  }
}

// B, C and D meet at this spot.
fn layers_after(marks: Str) -> List<Text> {
  marked(marks).layers(Spot { row: 0, column: 2 }).map(layer => spelled(layer))
}

test "marks narrow down the petals that could be in each layer" {
  expect layers_after("") == ["BCD", "BCD", "BCD"]
  expect layers_after("DB") == ["CD", "BCD", "BC"]
  expect layers_after("DB DC") == ["D", "BC", "BC"]
  expect layers_after("DB BL LC") == ["D", "B", "C"]
}

// Every way to mark each two of these petals: blank, over or under.
fn tables_of(stack: [Petal]) -> List<List<Pair>> {
  var tables: List<List<Pair>> = [[]]
  for mark in pairs_in(stack) {
    tables = tables.flat_map(marks => [marks, marks + [mark], marks + [mark.flipped()]])
  }

  tables
}

test "the side view and the tick are right for every table of four petals" {
  lily = even_lily(2)
  pinhole = Pinhole { spot: Spot { row: 1, column: 1 }, facts: [:touching(:white, :white)] }
  pierced = named("ABKL")
  var standings = Set<Standing>()
  for marks in tables_of(pierced) {
    sheet = Sheet.of(lily, Work { marks })
    known = consequences(sheet.work.marks)
    stacks = stacks_of(pierced, known)
    expect sheet.layers(pinhole.spot)
      == List.filled_by(4, at => pierced.filter(petal => stacks.any(stack => stack[at] == petal)))

    standing = sheet.standing(pinhole)
    expect (standing == :broken) == allowed_stacks(lily, pinhole, known).is_empty()
    expect (standing == :met) == (stacks.size == 1 and pinhole.allows(lily, stacks[0]))
    _ = standings.add(standing)
  }

  expect standings.size == 3
}
