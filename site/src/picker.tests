// Going from lily to lily, and the count of blooms in each level.
import random
import test_tabs { css, open_tab, wait }

import ./playing { float_to_the_end, mark, open_filled, put, text_of }

with test_tabs

test "a lily that blooms twice is counted once" {
  tab = open_filled()
  float_to_the_end(tab)
  tab.click("Fold it up")
  wait(10s)
  float_to_the_end(tab)
  expect text_of(tab, "small.blooms") == "1"
  tab.click("Try another")
  expect text_of(tab, ".lily-name") == "Lily 2"
}

test "coming back to a level finds the lily that was left, though it has no marks" {
  tab = open_tab("/?level=deep&lily=5000")
  if each(false, true) {
    for button in ["Next lily", "Previous lily"] { tab.click(button) }
  }

  for button in ["Gentle", "Deep"] { tab.click(button) }
  expect text_of(tab, ".lily-name") == "Lily 5000"
}

test "each level goes back to where it was left, after any walk among the lilies" {
  set_time_limit(120s)
  var rng = random.new(each(1, 2)), level = Level.gentle, places = [20, 1, 1]
  tab = open_tab("/?level=gentle&lily=20")
  for _ in 0..24 {
    match rng.below(6) {
      0 => {
        tab.click("Next lily")
        places[Int(level)] += 1
      }
      1 => {
        places[Int(level)] = rng.between(1, 9000)
        tab.visit("/?level={level.name}&lily={places[Int(level)]}")
      }
      2 => mark(tab, "AB")
      else => {
        level = Level.all[rng.below(3)]
        tab.click(level.title)
      }
    }

    expect tab.address() == "/?level={level.name}&lily={places[Int(level)]}"
  }
}

test "pressing the level that you're on changes nothing, and Put stays chosen until a reload" {
  tab = open_filled()
  put(tab, 1, "I")
  float_to_the_end(tab)
  put(tab, 1, "I")
  tab.click(css(".pinholes li:nth-child(4) .pinhole"))
  tab.click("Gentle")
  expect text_of(tab, ".note b") == "B, H and K opened first."
  expect text_of(tab, ".pinhole[aria-pressed=true] .ordinal") == "4" and tab.is_enabled("Undo")
  tab.click("Try another")
  expect text_of(tab, ".lily-name") == "Lily 2" and text_of(tab, ".pin.chosen") == "1"
  expect text_of(tab, ".tools [aria-pressed=true]") == "Put"
  tab.reload()
  expect text_of(tab, ".tools [aria-pressed=true]") == "Strike"
}
