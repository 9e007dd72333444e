// What the Hint button says and does. hints.tests has the tests of which hint is given.
import test_tabs { open_tab }

import ./playing { choose_pinhole, mark, solution, strike, text_of }
import ./samples { named, pair }

with test_tabs

test "a hint says where to look, and then explains and marks the pair" {
  tab = open_tab("/")
  mark(tab, "IJ")
  tab.click("Hint")
  expect text_of(tab, ".note p").starts_with("Pinhole 2 settles C and D,")
  expect text_of(tab, ".pin.chosen") == "2" and tab.texts("D over C") == [""]
  tab.click("Show me how")
  expect text_of(tab, ".note p")
    == "From the top down, pinhole 2 and your table allow only DC. So D lies over C."
  expect tab.texts("D over C") == ["▲"]
}

test "an explanation leaves out the stacks that the table has ruled out" {
  tab = open_tab("/")
  mark(tab, "IJ DC")
  tab.click("Hint")
  expect text_of(tab, ".note p").starts_with("Pinhole 3 settles H and I,")
  tab.click("Show me how")

  // The pinhole alone would allow JIH too.
  expect text_of(tab, ".note p")
    == "From the top down, pinhole 3 and your table allow only HIJ. So H lies over I."
}

test "a hint points out a wrong mark before anything else" {
  tab = open_tab("/")
  mark(tab, "IJ LA")
  tab.click("Hint")
  expect text_of(tab, ".note p") == "Look again at L over A. That mark is wrong."
}

test "a hint says that nothing is left only once the last pair is in" {
  tab = open_tab("/")
  mark(tab, "{solution} DE")
  tab.click("Hint")
  expect text_of(tab, ".note p").starts_with("Pinhole 6 settles D and E,")
  tab.click("Show me how")
  tab.click("Hint")
  expect text_of(tab, ".note p") == "There’s nothing left to find. Float the lily!"
}

test "a hint says when it rests on strikes" {
  tab = open_tab("/")
  mark(tab, "IJ DC HI")
  choose_pinhole(tab, 4)
  strike(tab, 3, "G")
  tab.click("Hint")
  expect text_of(tab, ".note p")
    .starts_with("Pinhole 4 settles F and G, given its strikes and what")
  tab.click("Show me how")
  expect text_of(tab, ".note p")
    == "From the top down, pinhole 4, its strikes and your table allow only GFE. So G lies over F."
}

test "an explanation counts the stacks that it has no room for" {
  lead = Lead { pinhole: 2, pair: pair("BA"), stacks: List.filled(8, named("BA")) }
  expect reasoning(lead, false)
    .ends_with("only BA, BA, BA, BA, BA, BA and 2 more. In each, B lies over A.")
}

test "an explanation with two stacks says that the pair is in each" {
  lead = Lead { pinhole: 6, pair: pair("KA"), stacks: [named("KAL"), named("KLA")] }
  expect reasoning(lead, false)
    == "From the top down, pinhole 7 and your table allow only KAL, KLA. In each, K lies over A."
}

test "an explanation says so if it rests on strikes" {
  lead = Lead { pinhole: 6, pair: pair("AL"), stacks: [named("KAL")] }
  expect reasoning(lead, true)
    == "From the top down, pinhole 7, its strikes and your table allow only KAL. So A lies over L."
}
