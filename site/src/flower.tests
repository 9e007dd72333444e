// The folded flower shows the petals, the pinholes and the player's table, and mustn't give the
// answer away. The first lily's pinholes and stacks are written out in setter.tests.
import test_tabs { css, open_tab, wait }

import ./playing { drawn_from_the_top, mark, solution }

with test_tabs

test "with an empty table, every lily's petals are drawn in the same order" {
  tab = open_tab("/?level={each("gentle", "tricky", "deep")}&lily={each(1, 2)}")
  expect drawn_from_the_top(tab) == "LKJIHGFEDCBA"
}

test "the petals are drawn as the table has them, right or wrong" {
  tab = open_tab("/")
  mark(tab, "IJ")
  expect drawn_from_the_top(tab) == "LKIHGFEDCBAJ"
  mark(tab, "JI IH")
  expect drawn_from_the_top(tab) == "LKJGFEDCBAIH"
}

test "a hint doesn't move a petal until it's asked for the answer" {
  tab = open_tab("/")
  tab.click("Hint")
  expect drawn_from_the_top(tab) == "LKJIHGFEDCBA"
  tab.click("Show me how")
  expect drawn_from_the_top(tab) == "LKIHGFEDCBAJ"
}

test "a float shows how the snagged pair really lies, and no other" {
  tab = open_tab("/")

  // C over D and E over F are both wrong.
  mark(tab, "{solution} CD BC EF")
  expect drawn_from_the_top(tab) == "KHBIGCALDJEF"
  tab.click("Float the lily")
  expect drawn_from_the_top(tab) == "KHBIGCALDJEF"
  wait(10s)
  expect drawn_from_the_top(tab) == "DCKHBIGALJEF"
  tab.click("Fold it up")
  expect drawn_from_the_top(tab) == "KHBIGCALDJEF"
}

test "the outlines of a pinhole's petals cross in the order of their letters" {
  tab = open_tab("/?level=deep&lily=1")
  outlines = List.filled_by(tab.count(css(".reach")), at => {
    tab.attribute(css(".squares{" + g".repeat(at + 1)} > .reach"), "data-petal") else "?"
  })

  // From the top down, they really lie GDHCB.
  expect outlines.join("") == "BCDGH"
}

test "a pinhole on the flower lights up the petals that reach it" {
  tab = open_tab("/")
  expect tab.count(css(".folded")) == 12 and tab.count(css(".pin")) == 10
  expect tab.texts(css(".label.lit")) == ["I", "J"]
  tab.click(css(".pin", text: "8"))
  expect tab.texts(css(".label.lit")) == ["A", "J", "K"]
}

test "each petal is drawn over the squares that it reaches" {
  tab = open_tab("/")
  grid = tab.bounding_box(css(".base"))
  var drawn = List<Text>()
  for name in ["A", "F", "H", "J"] {
    tab.hover(css(".label", text: name))
    box = tab.bounding_box(css(".reach"))
    edges = [box.x - grid.x, box.y - grid.y, box.width, box.height]
    drawn.push(edges.map(it => "{(it * 4.0 / grid.width).round().to_int_clamped(0, 9)}").join(" "))
  }

  // Each has its left, top, width and height, in squares.
  expect drawn == ["0 0 2 3", "2 2 2 2", "1 3 2 1", "0 2 2 2"]
}

test "each pinhole is drawn in the square where its petals meet" {
  tab = open_tab("/")
  places = ["9", "2", "3", "7"].map(it => tab.attribute(css(".pin", text: it), "transform") else "")
  expect places
    == ["translate(-50 -150)", "translate(150 -150)", "translate(-50 150)", "translate(-150 -50)"]
}

test "each petal has its own color, on the flower and in the table" {
  tab = open_tab("/")
  for (color, letters) in [("pink", "BGIK"), ("white", "ACEH"), ("gold", "DFJL")] {
    expect tab.texts(css(".label.paper-{color}")).join("") == letters
    expect tab.texts(css("thead .paper-{color}")).join("") == letters
  }
}

test "pointing at a square shades where its petals meet, until the pointer leaves" {
  tab = open_tab("/")
  tab.hover("A over J")
  expect tab.count(css(".shared")) == 2
  expect tab.count(css(`.shared[x="-200"][y="0"] + .shared[x="-100"][y="0"]`)) == 1
  expect tab.texts(css("thead .lit")) == ["A", "J"] and tab.texts(css("tbody .lit")) == ["A", "J"]
  tab.hover(css("h1"))
  expect tab.count(css(".shared")) == 0 and tab.texts(css(".label.lit")) == ["I", "J"]
}
