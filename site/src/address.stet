// How an address names a lily, and perhaps a table. table_code.stet has the table's code.
import router

import ./journal { LilyId }
import ./setter { Level, Number }

// A bare address has no level, lily or table, so it isn't a link to a lily at all.
pub type Address = bare | no_lily | lily(LilyId, code: Text?)

// What the page was opened with. It's read just once, since the address soon loses its table.
pub var on_arrival = read_address()

fn read_address() -> Address {
  (level, number, code) = (router.query("level"), router.query("lily"), router.query("table"))
  if level is none and number is none and code is none { return :bare }
  if lily_named(level, number) is some(id) { :lily(id, code) } else { :no_lily }
}

fn lily_named(level: Text?, number: Text?) -> LilyId? {
  LilyId { level: try Level.from_name(try level), number: try Number.of(try (try number).to_int()) }
}

pub fn plain_query(id: LilyId) -> Href { "?level={id.level.name}&lily={id.number}" }

pub fn query_with_table(id: LilyId, code: Str) -> Text { "{plain_query(id)}&table={code}" }
