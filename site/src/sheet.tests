import ./samples { named, pair, pairs, spelled }

test "a mark that would close a circle is refused, with the shortest circle" {
  sheet = Sheet.of(pairs("AB BC CD AC"))
  expect sheet.inked(pair("DA")) fails Circle { petals: [3, 0, 2, 3] }
}

test "a mark can be turned over, unless the others still hold it" {
  expect Sheet.of(pairs("AB BC")).inked(pair("BA")).marks == pairs("BC BA")
  expect Sheet.of(pairs("AB BC AC")).inked(pair("CA")) fails Circle { .. }
}

test "erasing a mark erases what was penciled from it" {
  sheet = Sheet.of(pairs("AB BC"))
  expect sheet.order.has(pair("AC")) and not sheet.without(pair("BC")).order.has(pair("AC"))
}

test "a pair is filled in just when a chain of marks leads to it" (marks: List<Pair>, asked: Pair) {
  sheet = Sheet.of(marks)
  chain = sheet.chain(asked)
  expect sheet.order.has(asked) == (chain.size >= 2)
  for at in 1..chain.size {
    expect sheet.marks.has(Pair { upper: chain[at - 1], lower: chain[at] })
  }
}

fn layers_after(marks: Str) -> List<Text> {
  Sheet.of(pairs(marks)).layers(named("ABC")).map(layer => spelled(layer))
}

test "marks narrow down the petals that could be in each layer" {
  expect layers_after("") == ["ABC", "ABC", "ABC"]
  expect layers_after("CA") == ["BC", "ABC", "AB"]
  expect layers_after("CA CB") == ["C", "AB", "AB"]
  expect layers_after("CA AL LB") == ["C", "A", "B"]
}
