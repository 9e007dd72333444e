import ./fingerprint { fingerprint }
import ./samples { spelled }
import ./wording { sentence }

fn described(found: Puzzle) -> List<Text> {
  found.pinholes.map(pinhole => {
    stack = found.answer.stack_at(found.lily, pinhole.spot)
    sentences = pinhole.facts.map(fact => sentence(fact, colors_of(found.lily, stack)))
    "{spelled(stack)}: {sentences.join(" ")}"
  })
}

// Each petal's color, by its first letter, and its reach.
fn shape(found: Puzzle) -> Text {
  petals.map(it => "{found.lily.colors[it].name[..1]}{found.lily.reaches[it]}").join(" ")
}

test "a pinhole doesn't say what would be true of any stack" {
  expect true_facts(:deep, [:pink, :pink]) == []
  expect true_facts(:gentle, [:gold, :pink]) == [:layer_is(1, :pink), :layer_is(0, :gold)]
}

// If one of the tests below fails, links and saved tables no longer lead to the lilies that they
// were made for.
test "the first Gentle lily stays the same" {
  expect shape(puzzle_for(:gentle, 1)) == "w3 p1 w1 g2 w1 g2 p3 w1 p1 g2 p1 g2"
  expect described(puzzle_for(:gentle, 1)) == [
    "IJ: The top layer is pink.",
    "DC: The bottom layer is white.",
    "HIJ: No white petal touches a gold one.",
    "GFE: The top layer is pink. No pink petal touches a white one.",
    "HGF: The second layer is pink.",
    "GDE: The second layer is gold.",
    "KAL: The top layer is pink.",
    "KAJ: The second layer is white.",
    "BAL: The bottom layer is gold. No pink petal touches a gold one.",
    "BDC: The top layer is pink.",
  ]
}

test "the first Tricky lily stays the same" {
  found = puzzle_for(:tricky, 1)
  expect shape(found) == "w1 g3 p1 g3 p1 w2 g1 w3 g1 p3 w1 p2"
  expect found.answer.depths == [2, 7, 0, 9, 6, 5, 4, 8, 10, 3, 11, 1]
  expect described(found) == [
    "GF: The top layer is gold.",
    "LA: The bottom layer is white.",
    "LK: The top layer is pink.",
    "FE: The top layer is white.",
    "LABD: The second layer is white.",
    "JK: The bottom layer is white.",
    "CBD: All the pink is above all the gold.",
    "ED: The top layer is pink.",
    "JHI: The bottom layer isn’t white. All the pink is above all the white.",
    "JBH: A pink petal touches a gold one. The top layer isn’t gold.",
    "BHD: The second layer is white.",
    "JFBH: The second layer is white.",
    "JGFH: A white petal touches a gold one.",
  ]
}

test "the first Deep lily stays the same" {
  found = puzzle_for(:deep, 1)
  expect shape(found) == "p3 w3 p2 g2 w1 g2 p3 w3 p2 g2 w1 g2"
  expect found.answer.depths == [1, 9, 8, 3, 11, 2, 0, 4, 6, 10, 5, 7]
  expect described(found) == [
    "GDHCB: All the gold is above all the white. A white petal touches a gold one.",
    "DCB: The bottom layer is white.",
    "GF: The top layer is pink.",
    "GFH: The second layer is gold.",
    "DC: The top layer is gold.",
    "GDCE: The third layer is pink.",
    "AKL: The bottom layer is gold.",
    "AHLB: The second layer is white.",
    "IJ: The bottom layer is gold.",
    "AHIBJ: A white petal touches a gold one. The bottom layer isn’t white.",
    "ALB: The bottom layer is white.",
    "HIJ: A pink petal touches a gold one.",
    "AKIJ: The top layer is pink. A pink petal touches a gold one.",
  ]
}

// The first thirty lilies of a level, and ten more that are spread up to its last.
fn sample(level: Level) -> List<Puzzle> {
  numbers = List.filled_by(30, at => at + 1) + List.filled_by(10, at => at * 1000 + 999)
  numbers.map(number => puzzle_for(level, number))
}

test "forty lilies of each level stay the same" {
  set_time_limit(120s)
  expect Level.all.map(level => fingerprint(sample(level)))
    == ["c8209a28ce581e07", "6d0877e1af15e786", "ceb51018c88d459f"]
}
