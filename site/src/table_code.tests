import random

import ./lily { spots }
import ./puzzle { Puzzle }
import ./samples { even_lily, pair, pairs }
import ./setter { Level, Number, puzzle_for }
import ./strikes { strikes_to_put }

const first_lily = LilyId { level: :gentle, number: 1 }

// I over J and D over C, with G put in the top layer of pinhole 4.
fn sample(puzzle: Puzzle) -> Sheet {
  Sheet.of(puzzle.lily, Work {
    marks: pairs("IJ DC"),
    strikes: strikes_to_put(puzzle.lily, puzzle.pinholes[3].spot, 0, 6),
  })
}

fn can_read(code: Str, id: LilyId, puzzle: Puzzle) -> Bool {
  sheet_from(code, id, puzzle.lily, puzzle.pinholes) is not none
}

test "the code for a table stays the same" {
  puzzle = puzzle_for(:gentle, 1)
  expect code_for(first_lily, puzzle.pinholes, sample(puzzle))
    == "00800000040000060000000000000037c56bfd"
}

test "any table is read back as it was, right or wrong" (level: Level, number: Number, seed: u16) {
  (id, puzzle) = (LilyId { level, number }, puzzle_for(level, number))
  var rng = random.new(seed), sheet = Sheet.of(puzzle.lily, Work {})
  for _ in 0..rng.below(120) {
    spot = puzzle.pinholes[rng.below(puzzle.pinholes.size)].spot
    var pierced = puzzle.lily.petals_at(spot)
    rng.shuffle(edit pierced)
    sheet = if rng.below(4) == 0 {
      sheet.inked(Pair { upper: pierced[0], lower: pierced[1] }) catch _ { continue }
    } else {
      sheet.struck([Strike { spot, layer: rng.below(pierced.size), petal: pierced[0] }]) catch _ {
        continue
      }
    }
  }

  code = code_for(id, puzzle.pinholes, sheet)
  opened = sheet_from(code, id, puzzle.lily, puzzle.pinholes) else panic("it couldn't be read")
  expect Set.of(opened.work.marks) == Set.of(sheet.work.marks) and opened.order == sheet.order
  expect Set.of(opened.work.strikes) == Set.of(sheet.work.strikes)
}

test "a code that's been cut short, added to or changed can't be read" {
  puzzle = puzzle_for(:gentle, 1)
  code = code_for(first_lily, puzzle.pinholes, sample(puzzle))
  expect can_read(code, first_lily, puzzle) and not can_read("{code}00", first_lily, puzzle)
  for at in 0..code.size {
    expect not can_read(code[..at], first_lily, puzzle)
    for digit in "0123456789abcdef!é".chars {
      changed = "{code[..at]}{digit}{code[at + 1..]}"
      expect can_read(changed, first_lily, puzzle) == (changed == code)
    }
  }
}

test "a code can't be read for another lily, even one of the same shape" {
  puzzle = puzzle_for(:gentle, 1)
  other = each(LilyId { number: 2 }, LilyId { level: :deep })
  expect not can_read(code_for(first_lily, puzzle.pinholes, sample(puzzle)), other, puzzle)
}

test "a table that the page would refuse can't be read, though its checksum is right" {
  puzzle = puzzle_for(:gentle, 1)
  no_i_on_top = Strike { spot: puzzle.pinholes[0].spot, layer: 0, petal: 8 }
  (marks, strikes, is_allowed) = each<(Text, List<Strike>, Bool)>(
    ("HI IJ", [], true),
    ("HI IJ JH", [], false),
    ("IJ JI", [], false),
    ("JI", [no_i_on_top], true),
    ("IJ", [no_i_on_top], false),
  )

  written = pairs(marks).map(it => Place.mark(it)) + strikes.map(it => Place.strike(it))
  var bytes = packed(places_on(puzzle.lily, puzzle.pinholes).map(place => written.has(place)))
  bytes.put_be32(crc.crc32(0, concat(["gentle 1", bytes])))
  expect can_read(codec.hex(bytes), first_lily, puzzle) == is_allowed
}

// No lily has more places than one with every petal at full reach, and a pinhole in every square.
test "the longest code leaves plenty of room for the site's address" {
  everywhere = spots.map(spot => Pinhole { spot, facts: [] })
  expect code_for(first_lily, everywhere, Sheet.of(even_lily(3), Work {})).size == 138
}
