// The folded flower shows the player's table, and mustn't give the answer away.
import test_tabs { css, open_tab, wait }

import ./playing { drawn_from_the_top, mark, solution }

with test_tabs

test "with an empty table, every lily's petals are drawn in the same order" {
  tab = open_tab("/?level={each("gentle", "tricky", "deep")}&lily={each(1, 2)}")
  expect drawn_from_the_top(tab) == "LKJIHGFEDCBA"
}

test "the petals are drawn as the table has them, right or wrong" {
  tab = open_tab("/")
  mark(tab, "IJ")
  expect drawn_from_the_top(tab) == "LKIHGFEDCBAJ"
  mark(tab, "JI IH")
  expect drawn_from_the_top(tab) == "LKJGFEDCBAIH"
}

test "a hint doesn't move a petal until it's asked for the answer" {
  tab = open_tab("/")
  tab.click("Hint")
  expect drawn_from_the_top(tab) == "LKJIHGFEDCBA"
  tab.click("Show me how")
  expect drawn_from_the_top(tab) == "LKIHGFEDCBAJ"
}

test "a float shows how the snagged pair really lies, and no other" {
  tab = open_tab("/")

  // C over D and E over F are both wrong.
  mark(tab, "{solution} CD BC EF")
  expect drawn_from_the_top(tab) == "KHBIGCALDJEF"
  tab.click("Float the lily")
  expect drawn_from_the_top(tab) == "KHBIGCALDJEF"
  wait(10s)
  expect drawn_from_the_top(tab) == "DCKHBIGALJEF"
  tab.click("Fold it up")
  expect drawn_from_the_top(tab) == "KHBIGCALDJEF"
}

test "the outlines of a pinhole's petals cross in the order of their letters" {
  tab = open_tab("/?level=deep&lily=1")
  outlines = List.filled_by(tab.count(css(".reach")), at => {
    tab.attribute(css(".squares{" + g".repeat(at + 1)} > .reach"), "data-petal") else "?"
  })

  // From the top down, they really lie GDHCB.
  expect outlines.join("") == "BCDGH"
}
