// The table, with its buttons and the line that says how it's going.
import icons { Icon }

import ./game
import ./pair_table { PairTable }
import ./wording { chained }

pub view Worksheet() {
  <section aria-label="Your table">
    <header class="row">
      <h2>"Which lies over which?"</h2>
      <span class="progress muted end">"{game.filled_count} of {game.pair_count} pairs"</span>
    </header>
    <PairTable key={game.lily}/>
    <div class="row tools">
      <button
        class="ghost icon"
        aria-label="Undo"
        data-tip="Undo"
        disabled={not game.history.can_undo()}
        on.click={game.step_back()}
      >
        <Icon name={icons.undo_2}/>
      </button>
      <button
        class="ghost icon"
        aria-label="Redo"
        data-tip="Redo"
        disabled={not game.history.can_redo()}
        on.click={game.step_forward()}
      >
        <Icon name={icons.redo_2}/>
      </button>
      <button
        class="ghost icon"
        aria-label="Clear the table"
        data-tip="Clear the table"
        disabled={game.sheet.marks.is_empty()}
        on.click={game.clear()}
      >
        <Icon name={icons.eraser}/>
      </button>
    </div>
    <div class="note" class.trouble={game.notice is some(:refused(_))} role="status"><Note/></div>
  </section>
}

view Note() {
  match game.notice {
    some(:refused(circle)) => <p>
      "That would make a circle: {chained(circle.petals)}. Erase one of those marks first."
    </p>
    none if game.is_complete => <p>"Every pair is filled in. Float the lily to check them."</p>
    none => <p>
      "Press a square when its row’s petal lies over (▲) its column’s. Press again to erase. Whatever follows from your marks is penciled in for you."
    </p>
  }
}
