// The first lily's pinholes and stacks are written out in setter.tests.
import test_tabs { css, open_tab }

with test_tabs

test "a pinhole on the flower lights up the petals that reach it" {
  tab = open_tab("/")
  expect tab.count(css(".folded")) == 12 and tab.count(css(".pin")) == 10
  expect tab.texts(css(".label.lit")) == ["I", "J"]
  tab.click(css(".pin", text: "8"))
  expect tab.texts(css(".label.lit")) == ["A", "J", "K"]
}

test "each petal is drawn over the squares that it reaches" {
  tab = open_tab("/")
  grid = tab.bounding_box(css(".base"))
  var drawn = List<Text>()
  for name in ["A", "F", "H", "J"] {
    tab.hover(css(".label", text: name))
    box = tab.bounding_box(css(".reach"))
    edges = [box.x - grid.x, box.y - grid.y, box.width, box.height]
    drawn.push(edges.map(it => "{(it * 4.0 / grid.width).round().to_int_clamped(0, 9)}").join(" "))
  }

  // Each has its left, top, width and height, in squares.
  expect drawn == ["0 0 2 3", "2 2 2 2", "1 3 2 1", "0 2 2 2"]
}

test "the help opens and closes, and the keys that it lists work" {
  tab = open_tab("/")
  tab.click("How to play")
  expect tab.is_visible("Carry what you learn.")
  tab.click("Back to the lily")
  for key in ["n", "n", "p"] { tab.press(key) }
  expect tab.texts(css(".pin.chosen")) == ["2"]
  tab.press("h")
  tab.click("Show me how")
  tab.press("ctrl+z")
  expect tab.texts("I over J") == [""]
  tab.press("ctrl+shift+z")
  expect tab.texts("I over J") == ["▲"]
}

test "the deepest lily fits a small phone" {
  tab = open_tab("/?level=deep&lily=1")
  tab.resize(340, 700)
  expect not tab.overflows_horizontally(css("html"))
}

test "pressing things at random leaves the table consistent" {
  set_time_limit(120s)
  tab = open_tab("/")
  tab.run_random_steps(80)
  expect tab.count(css(".square.over")) == tab.count(css(".square.under"))
}

test "each pinhole is drawn in the square where its petals meet" {
  tab = open_tab("/")
  places = ["9", "2", "3", "7"].map(it => tab.attribute(css(".pin", text: it), "transform") else "")
  expect places
    == ["translate(-50 -150)", "translate(150 -150)", "translate(-50 150)", "translate(-150 -50)"]
}

test "each petal has its own color, on the flower and in the table" {
  tab = open_tab("/")
  for (color, letters) in [("pink", "BGIK"), ("white", "ACEH"), ("gold", "DFJL")] {
    expect tab.texts(css(".label.paper-{color}")).join("") == letters
    expect tab.texts(css("thead .paper-{color}")).join("") == letters
  }
}

test "pointing at a square shades where its petals meet, until the pointer leaves" {
  tab = open_tab("/")
  tab.hover("A over J")
  expect tab.count(css(".shared")) == 2
  expect tab.count(css(`.shared[x="-200"][y="0"] + .shared[x="-100"][y="0"]`)) == 1
  expect tab.texts(css("thead .lit")) == ["A", "J"] and tab.texts(css("tbody .lit")) == ["A", "J"]
  tab.hover(css("h1"))
  expect tab.count(css(".shared")) == 0 and tab.texts(css(".label.lit")) == ["I", "J"]
}

test "the question mark opens the help" {
  tab = open_tab("/")
  tab.press_in("Hint", "?")
  expect tab.is_visible("Carry what you learn.")
}
