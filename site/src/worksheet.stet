// The table, with its buttons and its note.
import icons { Icon }

import ./copy_link { CopyLink }
import ./game
import ./hinting
import ./moves
import ./note { Note }
import ./pair_table { PairTable }
import ./picker
import ./water

pub view Worksheet() {
  <section class="worksheet" aria-label="Your table">
    <header class="row">
      <h2>"Which lies over which?"</h2>
      <span class="progress muted end">"{game.filled_count} of {game.pair_count} pairs"</span>
    </header>
    <PairTable key={game.lily}/>
    // Below these buttons, a tooltip would hide a refusal.
    <div class="row tools">
      <button
        class="ghost icon"
        aria-label="Undo"
        data-tip="Undo"
        data-tip-side="top"
        disabled={not moves.history.can_undo()}
        on.click={moves.step_back()}
      >
        <Icon name={icons.undo_2}/>
      </button>
      <button
        class="ghost icon"
        aria-label="Redo"
        data-tip="Redo"
        data-tip-side="top"
        disabled={not moves.history.can_redo()}
        on.click={moves.step_forward()}
      >
        <Icon name={icons.redo_2}/>
      </button>
      <button
        class="ghost icon"
        aria-label="Clear the table"
        data-tip="Clear the table"
        data-tip-side="top"
        disabled={game.is_blank}
        on.click={moves.clear()}
      >
        <Icon name={icons.eraser}/>
      </button>
      <CopyLink/>
      if not water.is_in_bloom {
        <button class="ghost" on.click={hinting.ask()}><Icon name={icons.lightbulb}/>"Hint"</button>
      }
      <div class="row end">
        <FloatButton/>
        if water.is_in_bloom {
          <button class="primary" on.click={picker.skip_by(1)}>"Try another"</button>
        }
      </div>
    </div>
    <Note/>
  </section>
}

view FloatButton() {
  // A second press does nothing while the lily is opening, so a double click doesn't fold it up.
  live has_finished = water.is_afloat and not water.launch.running

  fn press() {
    if @has_finished {
      water.fold_up()
    } else {
      water.launch()
      Window.scroll_into_view("pond")
    }
  }

  <button class.primary={not water.is_afloat} disabled={not game.is_complete} on.click={press()}>
    if @has_finished {
      "Fold it up"
    } else if water.is_afloat {
      "Floating…"
    } else {
      "Float the lily"
    }
  </button>
}
