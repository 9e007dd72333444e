// The first lily's pinholes and stacks are written out in setter.tests.
import test_tabs { css, open_tab }

with test_tabs

test "a pinhole on the flower lights up the petals that reach it" {
  tab = open_tab("/")
  expect tab.count(css(".folded")) == 12 and tab.count(css(".pin")) == 10
  expect tab.texts(css(".label.lit")) == ["I", "J"]
  tab.click(css(".pin", text: "8"))
  expect tab.texts(css(".label.lit")) == ["A", "J", "K"]
}

test "each petal is drawn over the squares that it reaches" {
  tab = open_tab("/")
  grid = tab.bounding_box(css(".base"))
  var drawn = List<Text>()
  for name in ["A", "F", "H", "J"] {
    tab.hover(css(".label", text: name))
    box = tab.bounding_box(css(".reach"))
    edges = [box.x - grid.x, box.y - grid.y, box.width, box.height]
    drawn.push(edges.map(it => "{(it * 4.0 / grid.width).round().to_int_clamped(0, 9)}").join(" "))
  }

  // Each has its left, top, width and height, in squares.
  expect drawn == ["0 0 2 3", "2 2 2 2", "1 3 2 1", "0 2 2 2"]
}
