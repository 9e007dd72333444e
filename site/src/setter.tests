import ./samples { spelled }
import ./wording { sentence }

fn described(found: Puzzle) -> List<Text> {
  found.pinholes.map(pinhole => {
    stack = found.answer.stack_at(found.lily, pinhole.spot)
    sentences = pinhole.facts.map(fact => sentence(fact, colors_of(found.lily, stack)))
    "{spelled(stack)}: {sentences.join(" ")}"
  })
}

test "every number gives a lily that suits its level" (level: Level, number: Number) {
  set_time_limit(120s)
  found = puzzle_for(level, number)
  expect Color.all.all(color => found.lily.colors.count(it => it == color) == 4)
  expect spots.map(spot => found.lily.petals_at(spot).size).max() == 3 + Int(level)
  expect found.pinholes.all(pinhole => 1 <= pinhole.facts.size <= 2)
  expect Set.of(found.pinholes.map(pinhole => pinhole.spot)).size == found.pinholes.size
}

test "a pinhole doesn't say what would be true of any stack" {
  expect true_facts(:deep, [:pink, :pink]) == []
  expect true_facts(:gentle, [:gold, :pink]) == [:layer_is(1, :pink), :layer_is(0, :gold)]
}

// If this fails, links and saved tables no longer lead to the lilies that they were made for.
test "a number keeps its lily" {
  expect described(puzzle_for(:gentle, 1)) == [
    "IJ: The top layer is pink.",
    "DC: The bottom layer is white.",
    "HIJ: No white petal touches a gold one.",
    "GFE: The top layer is pink. No pink petal touches a white one.",
    "HGF: The second layer is pink.",
    "GDE: The second layer is gold.",
    "KAL: The top layer is pink.",
    "KAJ: The second layer is white.",
    "BAL: The bottom layer is gold. No pink petal touches a gold one.",
    "BDC: The top layer is pink.",
  ]
  expect puzzle_for(:tricky, 1).answer.depths == [2, 7, 0, 9, 6, 5, 4, 8, 10, 3, 11, 1]
  expect puzzle_for(:deep, 1).answer.depths == [1, 9, 8, 3, 11, 2, 0, 4, 6, 10, 5, 7]
}
