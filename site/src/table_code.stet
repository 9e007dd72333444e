// A table as the text that goes in a link. Nothing here is given the answer.
//
// There's a bit for each square of the table, and then one for each petal in each layer of each
// side view. Those bytes and a checksum are written in hex, which no chat mistakes for markup.
// People keep their links, so this mustn't change.
import codec
import crc

import ./facts { Pinhole }
import ./journal { LilyId }
import ./lily { Lily, Pair, Petal, Spot }
import ./sheet { Sheet }
import ./strikes { Strike }

// Somewhere on the page that the player can write.
type Place = mark(Pair) | strike(Strike)

fn places_on(lily: Lily, pinholes: [Pinhole]) -> List<Place> {
  marks = lily.pairs().flat_map(pair => [Place.mark(pair), Place.mark(pair.flipped())])
  marks + pinholes.flat_map(pinhole => side_view(pinhole.spot, lily.petals_at(pinhole.spot)))
}

fn side_view(spot: Spot, pierced: [Petal]) -> List<Place> {
  layers = List.filled_by(pierced.size, layer => Size(layer))
  layers.flat_map(layer => pierced.map(petal => Place.strike(Strike { spot, layer, petal })))
}

fn Place.is_written_on(self, sheet: Sheet) -> Bool {
  match self {
    :mark(pair) => sheet.marks.has(pair)
    :strike(strike) => sheet.strikes.has(strike)
  }
}

fn is_set(bytes: [u8], at: Size) -> Bool {
  at / 8 < bytes.size and ((bytes[at / 8] >> (at % 8)) & 1) == 1
}

fn packed(bits: [Bool]) -> List<u8> {
  var bytes = List.filled(bits.size.ceil_div(8), u8(0))
  for at, bit in bits {
    if bit { bytes[at / 8] |= u8(1) << (at % 8) }
  }

  bytes
}

pub fn code_for(id: LilyId, pinholes: [Pinhole], sheet: Sheet) -> Text {
  var bytes = packed(places_on(sheet.lily, pinholes).map(place => place.is_written_on(sheet)))
  bytes.put_be32(crc.crc32(crc.crc32(0, "{id.level.name} {id.number}"), bytes))
  codec.hex(bytes)
}

// A table is read whole or not at all.
pub fn sheet_from(code: Str, id: LilyId, lily: Lily, pinholes: [Pinhole]) -> Sheet? {
  bytes = try codec.from_hex(code)
  var marks = List<Pair>(), strikes = List<Strike>()
  for at, place in places_on(lily, pinholes) {
    if not is_set(bytes, at) { continue }
    match place {
      :mark(pair) => marks.push(pair)
      :strike(strike) => strikes.push(strike)
    }
  }

  // Writing it again checks the length and the checksum, and that the sheet left nothing out.
  sheet = Sheet.of(lily, marks, strikes)
  if code_for(id, pinholes, sheet) == code { sheet } else { none }
}
