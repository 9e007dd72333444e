// Steps and questions that the page tests share.
import test_tabs { BrowserTab, css, open_tab, wait }

import ./lily { Pair, letter }
import ./samples { named }

// "AB CD" presses "A over B" and "C over D".
pub fn mark(tab: BrowserTab, words: Str) {
  for word in words.words() { tab.click("{word[0..1]} over {word[1..2]}") }
}

pub fn text_of(tab: BrowserTab, selector: Str) -> Text { tab.texts(css(selector)).join("|") }

// Enough marks to fill the first lily's table, taken from its stacks in setter.tests.
pub const solution = "IJ DC HI GF FE HG GD DE KA AL AJ BA BD"

pub fn open_filled() -> BrowserTab {
  tab = open_tab("/")
  mark(tab, solution)
  tab
}

pub fn float_until_first_wave(tab: BrowserTab) {
  tab.click("Float the lily")
  wait(2s)
}

// Ten seconds is enough for eight waves of petals, and fifteen for any lily.
pub fn float_to_the_end(tab: BrowserTab, within: Duration = 10s) {
  tab.click("Float the lily")
  wait(within)
}

// The letters of the folded petals, from the one that's drawn in front to the one at the back.
pub fn drawn_from_the_top(tab: BrowserTab) -> Text {
  letters = List.filled_by(tab.count(css(".folded")), at => {
    tab.attribute(css(".base{" + g".repeat(at + 1)} > .folded"), "data-petal") else "?"
  })

  letters.reversed().join("")
}

// Such as "4 of 20".
pub fn progress(tab: BrowserTab) -> Text {
  text_of(tab, ".progress").strip_suffix(" pairs") else panic("that isn't a count of pairs")
}

// Such as "GE GF", for G over E and G over F.
pub fn pencil(tab: BrowserTab) -> Text {
  var found = List<Text>()
  for upper in 0..12 {
    for lower in 0..12 {
      if tab.count(css("#square-{upper}-{lower}.penciled.over")) > 0 {
        found.push("{letter(upper)}{letter(lower)}")
      }
    }
  }

  found.join(" ")
}

pub fn press_square(tab: BrowserTab, pair: Pair) {
  tab.click(css("#square-{pair.upper}-{pair.lower}"))
}

pub fn choose_pinhole(tab: BrowserTab, number: Int) { tab.click(css(".pin", text: "{number}")) }

// Presses these petals in a layer of the side view. The top layer is 1, as a player would count.
pub fn strike(tab: BrowserTab, layer: Int, letters: Str) {
  tab.click("Strike")
  for petal in named(letters) { tab.click(css("#layer-{layer - 1}-{petal}")) }
}

pub fn put(tab: BrowserTab, layer: Int, letter: Str) {
  tab.click("Put")
  tab.click(css("#layer-{layer - 1}-{named(letter)[0]}"))
}

// The letters that match in each layer of the side view, from the top down.
fn in_each_layer(tab: BrowserTab, selector: Str) -> Text {
  layers = List.filled_by(tab.count(css(".layer")), at => {
    tab.texts(css(".layer:nth-child({at + 1}) {selector}")).join("")
  })

  layers.join("|")
}

pub fn struck_petals(tab: BrowserTab) -> Text { in_each_layer(tab, ".struck") }

pub fn unstruck_petals(tab: BrowserTab) -> Text { in_each_layer(tab, ".candidate:not(.struck)") }

pub const unsaved_warning = "Your changes couldn't be saved on this device."

// A tab that's frozen in the background doesn't hear what another one saves.
pub fn while_frozen(tab: BrowserTab, play: fn(BrowserTab)) {
  other = open_tab("/", browser: "elsewhere")
  other.store(:local, "journal", tab.stored(:local, "journal"))
  play(other)
  tab.store(:local, "journal", other.stored(:local, "journal"), is_heard: false)
}
