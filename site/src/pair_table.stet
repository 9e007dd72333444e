// The table of which petal lies over which. Each square says how its row's petal lies to its
// column's.
import extra/data_table/cells { Cell }

import ./attention
import ./chip { Chip }
import ./game
import ./lily { Pair, letter, petal_count, petals }
import ./moves
import ./water

table Relation | symbol: Str {
  blank        | ""
  over         | "▲"
  under        | "▼"
}

pub view PairTable() {
  // Tab stops at one square, and the arrow keys reach the rest. A and B overlap in every lily.
  var cursor = Pair { upper: 0, lower: 1 }

  <table aria-label="Which petal lies over which">
    <thead>
      <tr>
        <td></td>
        for column in petals {
          <th scope="col" class.lit={attention.lit.has(column)}><Chip petal={column}/></th>
        }
      </tr>
    </thead>
    <tbody>
      for upper in petals {
        <tr>
          <th scope="row" class.lit={attention.lit.has(upper)}><Chip petal={upper}/></th>
          for lower in petals {
            pair = Pair { upper, lower }
            <td class.diagonal={upper == lower}>
              if game.lily.overlaps(upper, lower) {
                <Square pair={pair} is_cursor={pair == @cursor} on.visit={@cursor = pair}/>
              }
            </td>
          }
        </tr>
      }
    </tbody>
  </table>
}

view Square(pair: Pair, is_cursor: Bool, on.visit) {
  live relation = relation_for(pair)
  live is_inked = game.sheet.work.marks.has(pair) or game.sheet.work.marks.has(pair.flipped())
  live is_penciled = @relation != :blank and not @is_inked

  <button
    id="square-{pair.upper}-{pair.lower}"
    class="plain square {@relation.name}"
    class.penciled={@is_penciled}
    class.pierced={attention.stack.has(pair.upper) and attention.stack.has(pair.lower)}
    class.snagged={water.snagged.has(pair.upper) and water.snagged.has(pair.lower)}
    tabindex={if is_cursor { 0 } else { -1 }}
    aria-label="{letter(pair.upper)} over {letter(pair.lower)}"
    aria-pressed={@relation == :over}
    aria-description={if @is_penciled { "{@relation.name}, in pencil" } else { "{@relation.name}" }}
    on.click={moves.toggle_mark(pair)}
    on.pointerenter={attention.point_at([pair.upper, pair.lower])}
    on.pointerleave={attention.point_at([])}
    on.focus={
      on.visit()
      attention.point_at([pair.upper, pair.lower])
    }
    on.blur={attention.point_at([])}
    on.keydown={move_focus(pair, event)}
  >
    {@relation.symbol}
  </button>
}

fn relation_for(pair: Pair) -> Relation {
  if game.sheet.order.has(pair) { return :over }
  if game.sheet.order.has(pair.flipped()) { :under } else { :blank }
}

// An arrow key goes to the next square that can be marked, if there's one that way.
fn move_focus(from: Pair, event: KeyEvent) {
  if not event.key.starts_with("Arrow") or event.alt or event.meta { return }
  move = cells.move_for(event.key, false, false) else return
  event.prevent_default()
  var cell = Cell { line: from.upper, column: from.lower }
  for _ in petals {
    cell = cell.after(move, Cell { line: petal_count - 1, column: petal_count - 1 }, 1)
    if game.lily.overlaps(cell.line, cell.column) {
      Window.focus("square-{cell.line}-{cell.column}")
      return
    }
  }
}
