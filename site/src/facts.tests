import ./samples { even_lily, spelled }
import ./wording { sentence }

const layers: List<Color> = [:gold, :white, :white, :pink, :white]

fn verdict(fact: Fact) -> Text { "{sentence(fact, layers)} {fact.holds(layers)}" }

test "each fact means what its sentence says" {
  expect verdict(:layer_is(0, :gold)) == "The top layer is gold. true"
  expect verdict(:layer_is(1, :pink)) == "The second layer is pink. false"
  expect verdict(:layer_is(3, :pink)) == "The fourth layer is pink. true"
  expect verdict(:layer_is_not(2, :pink)) == "The third layer isn’t pink. true"
  expect verdict(:layer_is_not(4, :white)) == "The bottom layer isn’t white. false"
  expect verdict(:touching(:white, :white)) == "Two white petals touch. true"
  expect verdict(:touching(:pink, :pink)) == "Two pink petals touch. false"
  expect verdict(:touching(:white, :gold)) == "A white petal touches a gold one. true"
  expect verdict(:touching(:gold, :white)) == "A gold petal touches a white one. true"
  expect verdict(:apart(:white, :white)) == "No two white petals touch. false"
  expect verdict(:apart(:pink, :gold)) == "No pink petal touches a gold one. true"
  expect verdict(:all_above(:gold, :pink)) == "All the gold is above all the pink. true"
  expect verdict(:all_above(:white, :pink)) == "All the white is above all the pink. false"
  expect verdict(:all_above(:pink, :white)) == "All the pink is above all the white. false"
}

test "a pinhole reads only the petals at its spot, from the top down" {
  lily = even_lily(2)
  stacking = Stacking { depths: [5, 9, 0, 0, 0, 0, 0, 0, 0, 0, 5, 1] }
  spot = Spot { row: 1, column: 1 }
  expect spelled(stacking.stack_at(lily, spot)) == "LAKB"
  expect Pinhole { spot, facts: [:layer_is(1, :pink), :touching(:white, :white)] }.is_true_of(
    lily, stacking,
  )
  expect not Pinhole { spot, facts: [:layer_is(1, :pink), :layer_is(0, :white)] }.is_true_of(
    lily, stacking,
  )
}
