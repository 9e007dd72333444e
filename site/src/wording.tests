import ./samples { named, pair }

expect listed(named("C")) == "C"
expect listed(named("CL")) == "C and L"
expect listed(named("ACL")) == "A, C and L"
expect chained(named("LAC")) == "L over A over C"

test "an explanation counts the stacks that it has no room for" {
  lead = Lead { pinhole: 2, pair: pair("BA"), stacks: List.filled(8, named("BA")) }
  expect reasoning(lead, false)
    .ends_with("only BA, BA, BA, BA, BA, BA and 2 more. In each, B lies over A.")
}

test "an explanation with two stacks says that the pair is in each" {
  lead = Lead { pinhole: 6, pair: pair("KA"), stacks: [named("KAL"), named("KLA")] }
  expect reasoning(lead, false)
    == "From the top down, pinhole 7 and your table allow only KAL, KLA. In each, K lies over A."
}

test "an explanation says so if it rests on strikes" {
  lead = Lead { pinhole: 6, pair: pair("AL"), stacks: [named("KAL")] }
  expect reasoning(lead, true)
    == "From the top down, pinhole 7, its strikes and your table allow only KAL. So A lies over L."
}
