// A table as the text that goes in a link. Nothing here is given the answer.
//
// There's a bit for each square of the table, and then one for each petal in each layer of each
// side view. Those bytes and a checksum are written in hex, which no chat mistakes for markup.
// People keep their links, so this mustn't change.
import codec
import crc

import ./facts { Pinhole }
import ./journal { LilyId }
import ./lily { Lily, Pair, Petal, Spot }
import ./pencil { stays_worked_out }
import ./sheet { Sheet, same_work_same_table }
import ./strikes { Strike }
import ./work { Work }

// Somewhere on the page that the player can write.
type Place = mark(Pair) | strike(Strike)

fn places_on(lily: Lily, pinholes: [Pinhole]) -> List<Place> {
  claim every pair: Pair {
    result.has(:mark(pair)) == lily.overlaps(pair.upper, pair.lower)
  }

  claim every strike: Strike {
    result.has(:strike(strike)) == strike.is_in_a_side_view(lily, pinholes)
  }

  marks = lily.pairs().flat_map(pair => [Place.mark(pair), Place.mark(pair.flipped())])
  prove every pair: Pair {
    if lily.overlaps(pair.upper, pair.lower) {
      (lily.pairs().has(pair) or lily.pairs().has(pair.flipped())) and marks.has(:mark(pair))
    }
  }

  marks + pinholes.flat_map(pinhole => places_at(pinhole.spot, lily.petals_at(pinhole.spot)))
}

fn places_at(spot: Spot, pierced: [Petal]) -> List<Place> {
  claim every place: Place {
    result.has(place)
      == (place is :strike(it)
        and it.spot == spot
        and it.layer < pierced.size
        and pierced.has(it.petal))
  }

  var places = List<Place>()
  for layer in 0..pierced.size {
    for petal in pierced { places.push(:strike(Strike { spot, layer, petal })) }
  }

  places
}

fn Place.is_written_on(self, sheet: Sheet) -> Bool {
  match self {
    :mark(pair) => sheet.work.marks.has(pair)
    :strike(strike) => sheet.work.strikes.has(strike)
  }
}

fn is_set(bytes: [u8], at: Size) -> Bool {
  at / 8 < bytes.size and ((bytes[at / 8] >> (at % 8)) & 1) == 1
}

fn packed(bits: [Bool]) -> List<u8> {
  claim bits.size <= result.size * 8 and every at, bit in bits { is_set(result, at) == bit }

  var bytes = List.filled(bits.size.ceil_div(8), u8(0))
  for at, bit in bits {
    if bit { bytes[at / 8] |= u8(1) << (at % 8) }
  }

  bytes
}

spec fn are_bits_of(bytes: [u8], sheet: Sheet, pinholes: [Pinhole]) -> Bool {
  every at, place in places_on(sheet.lily, pinholes) {
    is_set(bytes, at) == place.is_written_on(sheet)
  }
}

pub fn code_for(id: LilyId, pinholes: [Pinhole], sheet: Sheet) -> Text {
  claim codec.from_hex(result) is some(bytes) and are_bits_of(bytes, sheet, pinholes)

  var bytes = packed(places_on(sheet.lily, pinholes).map(place => place.is_written_on(sheet)))
  bytes.put_be32(crc.crc32(crc.crc32(0, "{id.level.name} {id.number}"), bytes))
  codec.hex(bytes)
}

// A table is read whole or not at all.
pub fn sheet_from(code: Str, id: LilyId, lily: Lily, pinholes: [Pinhole]) -> Sheet? {
  claim if result is some(opened) {
    opened.lily == lily
      and is_on_the_page(opened, pinholes)
      and code_for(id, pinholes, opened) == code
  }

  sheet = Sheet.of(lily, written_in(try codec.from_hex(code), lily, pinholes))

  // Writing it again checks the length and the checksum, and that the sheet left nothing out.
  if code_for(id, pinholes, sheet) == code { sheet } else { none }
}

fn written_in(bytes: [u8], lily: Lily, pinholes: [Pinhole]) -> Work {
  claim every mark in result.marks { lily.overlaps(mark.upper, mark.lower) }
  claim every strike in result.strikes { strike.is_in_a_side_view(lily, pinholes) }
  claim every sent: Sheet {
    if sent.lily == lily and is_on_the_page(sent, pinholes) and are_bits_of(bytes, sent, pinholes) {
      (every mark: Pair { result.marks.has(mark) == sent.work.marks.has(mark) })
        and every strike: Strike { result.strikes.has(strike) == sent.work.strikes.has(strike) }
    }
  }

  places = places_on(lily, pinholes)
  var marks = List<Pair>(), strikes = List<Strike>()
  for at, place in places {
    invariant every pair: Pair {
      marks.has(pair) == any i in 0..at { places[i] == :mark(pair) and is_set(bytes, i) }
    }

    invariant every strike: Strike {
      strikes.has(strike) == any i in 0..at { places[i] == :strike(strike) and is_set(bytes, i) }
    }

    if not is_set(bytes, at) { continue }
    match place {
      :mark(pair) => marks.push(pair)
      :strike(strike) => strikes.push(strike)
    }
  }

  Work { marks, strikes }
}

// Whether each mark has a square, and each strike is in a side view.
spec fn is_on_the_page(sheet: Sheet, pinholes: [Pinhole]) -> Bool {
  sheet.work.marks.all(mark => sheet.lily.overlaps(mark.upper, mark.lower))
    and sheet.work.strikes.all(strike => strike.is_in_a_side_view(sheet.lily, pinholes))
}

spec fn have_same_work(a: Sheet, b: Sheet) -> Bool {
  a.lily == b.lily
    and (every mark: Pair { a.work.marks.has(mark) == b.work.marks.has(mark) })
    and every strike: Strike { a.work.strikes.has(strike) == b.work.strikes.has(strike) }
}

// A code tells which marks and strikes there are and nothing more, not even their order.
pub proof fn same_work_same_code(id: LilyId, pinholes: [Pinhole], a: Sheet, b: Sheet) {
  require have_same_work(a, b)
  claim code_for(id, pinholes, a) == code_for(id, pinholes, b)
}

// Any table that's sent can be read, and opens with the same marks, strikes and pencil.
pub proof fn opens_as_sent(id: LilyId, pinholes: [Pinhole], sent: Sheet) {
  require is_on_the_page(sent, pinholes)
  claim sheet_from(code_for(id, pinholes, sent), id, sent.lily, pinholes) is some(opened)
    and have_same_work(opened, sent)
    and every pair: Pair { opened.order.has(pair) == sent.order.has(pair) }

  if codec.from_hex(code_for(id, pinholes, sent)) is some(bytes) {
    prove are_bits_of(bytes, sent, pinholes)
    work = written_in(bytes, sent.lily, pinholes)

    // The bits give back the same work, though perhaps in another order.
    prove every mark: Pair { work.marks.has(mark) == sent.work.marks.has(mark) }
      and every strike: Strike { work.strikes.has(strike) == sent.work.strikes.has(strike) }

    // The table that was sent allows all of it, so the new sheet leaves nothing out.
    stays_worked_out(sent.order, sent.lily, sent.work.strikes, work.strikes)
    prove work.marks.all(mark => sent.order.has(mark))
    sheet = Sheet.of(sent.lily, work)
    same_work_same_code(id, pinholes, sheet, sent)
    same_work_same_table(sheet, sent)
  }
}
