import test_tabs { css, open_tab }

import ./playing { mark, text_of }

with test_tabs

test "a pinhole lists its facts, and its petals in an order that gives nothing away" {
  tab = open_tab("/")
  expect text_of(tab, ".pinhole .chips")
    == "I J|C D|H I J|E F G|F G H|D E G|A K L|A J K|A B L|B C D"
  expect tab.texts(css(".pinhole .facts"))[3]
    == "The top layer is pink. No pink petal touches a white one."
}

test "the close-up narrows down as the table is filled" {
  tab = open_tab("/")
  tab.click("Previous pinhole")
  expect text_of(tab, ".close-up p") == "Pinhole 10. The top layer is pink."
  expect text_of(tab, ".leaf") == "B C D|B C D|B C D" and tab.count(css(".pierced")) == 6
  mark(tab, "BC BD")
  expect text_of(tab, ".leaf") == "B|C D|C D"
  tab.click("Next pinhole")
  expect text_of(tab, ".pin.chosen") == "1"
}

test "a pinhole is ticked when its stack is finished, and crossed when the table breaks it" {
  tab = open_tab("/")
  mark(tab, "IJ BC CD")
  expect text_of(tab, ".met .ordinal") == "1|10" and text_of(tab, ".broken .ordinal") == "2"
  mark(tab, "DC")
  expect text_of(tab, ".met .ordinal") == "1|2" and text_of(tab, ".broken .ordinal") == ""
}
