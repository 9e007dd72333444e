import ./samples { even_lily, spelled }

fn map_of(lily: Lily) -> List<Text> {
  lines.map(row => lines.map(column => spelled(lily.petals_at(Spot { row, column }))).join(" "))
}

test "the shortest petals make a ring, in which each overlaps its two neighbors" {
  ring = even_lily(1)
  expect map_of(ring) == ["AL AB BC CD", "KL   DE", "JK   EF", "IJ HI GH FG"]
  expect ring.pairs().map(it => spelled([it.upper, it.lower])).join(" ")
    == "AB AL BC CD DE EF FG GH HI IJ JK KL"
}

test "a longer petal reaches straight in from its own side" {
  var lily = even_lily(1)
  lily.reaches[0] = 2
  lily.reaches[4] = 3
  expect map_of(lily) == ["AL AB BC CD", "AKL AE E DE", "JK E E EF", "IJ HI GH FG"]
}

test "two petals overlap just when they're in one stack" (lily: Lily, a: Petal, b: Petal) {
  is_shared = spots.any(spot => lily.petals_at(spot).has(a) and lily.petals_at(spot).has(b))
  expect lily.overlaps(a, b) == (a != b and is_shared)
  expect lily.pairs().has(Pair { upper: a, lower: b }) == (a < b and is_shared)
}
