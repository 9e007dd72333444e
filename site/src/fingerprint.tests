// Sums up many lilies in a few digits, so that a test can tell if any of them has changed.
import codec
import sha256 { Sha256 }

import ./facts { Fact }
import ./puzzle { Puzzle }
import ./samples { spelled }

// This covers all that a player sees of a lily, and its answer. It leaves out the words of the
// facts, which are free to change.
pub fn fingerprint(puzzles: [Puzzle]) -> Text {
  var hash = Sha256()
  for puzzle in puzzles {
    lily = puzzle.lily
    for petal, color in lily.colors { hash.add("{color.name} {lily.reaches[petal]},") }
    for pair in puzzle.answer.pairs(lily) { hash.add(spelled([pair.upper, pair.lower])) }
    for pinhole in puzzle.pinholes {
      hash.add(";{pinhole.spot.row} {pinhole.spot.column}")
      for fact in pinhole.facts { hash.add(",{code_of(fact)}") }
    }
  }

  codec.hex(hash.digest()[..8])
}

fn code_of(fact: Fact) -> Text {
  match fact {
    :layer_is(at, color) => "{at} is {color.name}"
    :layer_is_not(at, color) => "{at} is not {color.name}"
    :touching(a, b) => "{a.name} touches {b.name}"
    :apart(a, b) => "{a.name} avoids {b.name}"
    :all_above(a, b) => "{a.name} above {b.name}"
  }
}
