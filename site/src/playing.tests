// Steps and questions that the page tests share.
import test_tabs { BrowserTab, css }

import ./lily { Pair }

// "AB CD" presses "A over B" and "C over D".
pub fn mark(tab: BrowserTab, words: Str) {
  for word in words.words() { tab.click("{word[0..1]} over {word[1..2]}") }
}

pub fn text_of(tab: BrowserTab, selector: Str) -> Text { tab.texts(css(selector)).join("|") }

// Enough marks to fill the first lily's table, taken from its stacks in setter.tests.
pub const solution = "IJ DC HI GF FE HG GD DE KA AL AJ BA BD"

// The letters of the folded petals, from the one that's drawn in front to the one at the back.
pub fn drawn_from_the_top(tab: BrowserTab) -> Text {
  letters = List.filled_by(tab.count(css(".folded")), at => {
    tab.attribute(css(".base{" + g".repeat(at + 1)} > .folded"), "data-petal") else "?"
  })

  letters.reversed().join("")
}

pub fn press(tab: BrowserTab, pair: Pair) { tab.click(css("#square-{pair.upper}-{pair.lower}")) }
