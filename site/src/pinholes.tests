// The list of pinholes, with its ticks and crosses.
import test_tabs { css, open_tab }

import ./playing { mark, text_of }

with test_tabs

test "a pinhole lists its facts, and its petals in an order that gives nothing away" {
  tab = open_tab("/")
  expect text_of(tab, ".pinhole .chips")
    == "I J|C D|H I J|E F G|F G H|D E G|A K L|A J K|A B L|B C D"
  expect tab.texts(css(".pinhole .facts"))[3]
    == "The top layer is pink. No pink petal touches a white one."
}

test "a pinhole is ticked when its stack is finished, and crossed when the table breaks it" {
  tab = open_tab("/")
  mark(tab, "IJ BC CD")
  expect text_of(tab, ".met .ordinal") == "1|10" and text_of(tab, ".broken .ordinal") == "2"
  mark(tab, "DC")
  expect text_of(tab, ".met .ordinal") == "1|2" and text_of(tab, ".broken .ordinal") == ""
}

test "the tick and the cross say what they mean" {
  tab = open_tab("/")
  mark(tab, "IJ CD")
  expect tab.name_of(css(".met .verdict")) == "Your table fits this"
  expect tab.name_of(css(".broken .verdict")) == "Your table breaks this"
  expect tab.count(css(".verdict")) == 2
}

test "a card chooses its pinhole, and the side view names its layers as the facts do" {
  tab = open_tab("/?level=deep&lily=1")
  expect text_of(tab, ".layer small") == "top|second|third|fourth|bottom"
  tab.click(css(".pinhole", showing: "The third layer is pink."))
  expect text_of(tab, ".pinhole[aria-pressed=true] .ordinal") == "6"
  expect text_of(tab, ".side-view p") == "Pinhole 6. The third layer is pink."
  mark(tab, "GD DC CE")
  expect text_of(tab, ".layer small") == "top|second|third|bottom"
  expect text_of(tab, ".leaf.paper-pink") == "G|C" and text_of(tab, ".leaf.paper-gold") == "D"
}
