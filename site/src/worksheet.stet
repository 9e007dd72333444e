// The table, with its buttons and the line that says how it's going.
import icons { Icon }

import ./attention
import ./copy_link { CopyLink }
import ./game
import ./hint_note { Explanation, HintNote, NothingToHint }
import ./lily { letter }
import ./pair_table { PairTable }
import ./picker
import ./wording { listed }

pub view Worksheet() {
  <section class="worksheet" aria-label="Your table">
    <header class="row">
      <h2>"Which lies over which?"</h2>
      <span class="progress muted end">"{game.filled_count} of {game.pair_count} pairs"</span>
    </header>
    <PairTable key={game.lily}/>
    // Below these buttons, a tooltip would hide a refusal.
    <div class="row tools">
      <button
        class="ghost icon"
        aria-label="Undo"
        data-tip="Undo"
        data-tip-side="top"
        disabled={not game.history.can_undo()}
        on.click={game.step_back()}
      >
        <Icon name={icons.undo_2}/>
      </button>
      <button
        class="ghost icon"
        aria-label="Redo"
        data-tip="Redo"
        data-tip-side="top"
        disabled={not game.history.can_redo()}
        on.click={game.step_forward()}
      >
        <Icon name={icons.redo_2}/>
      </button>
      <button
        class="ghost icon"
        aria-label="Clear the table"
        data-tip="Clear the table"
        data-tip-side="top"
        disabled={game.is_blank}
        on.click={game.clear()}
      >
        <Icon name={icons.eraser}/>
      </button>
      <CopyLink/>
      if not game.is_in_bloom {
        <button class="ghost" on.click={show_hint()}><Icon name={icons.lightbulb}/>"Hint"</button>
      }
      <div class="row end">
        <FloatButton/>
        if game.is_in_bloom {
          <button class="primary" on.click={picker.skip_by(1)}>"Try another"</button>
        }
      </div>
    </div>
    <Note/>
  </section>
}

view FloatButton() {
  // A second press does nothing while the lily is opening, so a double click doesn't fold it up.
  live has_finished = game.is_afloat and not game.launch.running

  fn press() {
    if @has_finished {
      game.fold_up()
    } else {
      game.launch()
      Window.scroll_into_view("pond")
    }
  }

  <button class.primary={not game.is_afloat} disabled={not game.is_complete} on.click={press()}>
    if @has_finished {
      "Fold it up"
    } else if game.is_afloat {
      "Floating…"
    } else {
      "Float the lily"
    }
  </button>
}

view Note() {
  // Only a refused mark keeps the note on the screen, since the side view repeats a refused strike.
  <div
    class="note"
    class.trouble={game.notice is some(:refused(_) | :snagged(_))}
    class.refusal={game.notice is some(:refused(refused)) and refused.attempt == :mark}
    role="status"
  >
    <NoteWords/>
  </div>
}

view NoteWords() {
  match game.notice {
    some(:refused(refused)) => <p>{refused.words()}</p>
    some(:hinted(hint)) => <HintNote hint={hint}/>
    some(:explained(lead)) => <Explanation lead={lead}/>
    some(:nothing_to_hint) => <NothingToHint/>
    some(:floating) => <p>"The paper is taking up water…"</p>
    some(:snagged(pair)) => <p>
      <b>"{letter(pair.lower)} tried to rise, but it’s caught under {letter(pair.upper)}."</b>
      " Mend the table, and float it again."
    </p>
    some(:bloomed) => {
      waves = game.opened_waves.map(wave => listed(wave))
      <p><b>"{waves[0]} opened first."</b>" Then came {waves[1..].join("; then ")}."</p>
    }
    none if game.is_complete => <p>"Every pair is filled in. Float the lily to check them."</p>
    none => <p>
      "Press a square when its row’s petal lies over (▲) its column’s. Press again to erase. Whatever follows from your marks and strikes is penciled in for you."
    </p>
  }
}

pub fn show_hint() {
  game.ask_for_hint()
  if game.notice is some(:hinted(:lead(lead))) { attention.choose(lead.pinhole) }
  if game.notice is some(:hinted(:wrong_strike(strike))) {
    attention.choose(game.pinhole_at(strike.spot))
  }
}
