import ./facts { Fact }
import ./lily { Line, Spot }
import ./samples { even_lily, named, pair, spelled }

fn reading(row: Line, column: Line, facts: List<Fact>) -> Reading {
  Reading(even_lily(2), Pinhole { spot: Spot { row, column }, facts })
}

test "five petals can be stacked in 120 ways" {
  stacks = arrangements(named("ABCDE"))
  expect stacks.size == 120 and Set.of(stacks).size == 120
}

test "a pinhole settles only the pairs that all its stacks agree on" {
  white_on_top = reading(0, 1, [:layer_is(0, :white)])
  expect white_on_top.stacks.map(stack => spelled(stack)) == ["BAL", "BLA"]
  expect white_on_top.findings(Order()) == [pair("BA"), pair("BL")]
}

test "a pinhole that says nothing at first is read again after a later one" {
  white_between = reading(0, 1, [:layer_is(1, :white)])
  expect deduce([white_between]) == Order()
  known = deduce([white_between, reading(0, 0, [:layer_is(0, :gold)])])
  expect known.has(pair("LB")) and known.has(pair("BA"))
}

test "a fact that no stack could fit settles nothing" {
  expect reading(0, 0, [:layer_is(0, :white)]).findings(Order()) == []
}
