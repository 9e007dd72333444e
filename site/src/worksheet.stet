// The table, with its buttons and the line that says how it's going.
import icons { Icon }

import ./attention
import ./copy_link { CopyLink }
import ./game
import ./hints { Hint }
import ./lily { letter }
import ./pair_table { PairTable }
import ./picker
import ./wording { chained, layer_name, listed, no_stack, reasoning }

pub view Worksheet() {
  live is_mark_refused = game.notice is some(:refused(_) | :mark_refused(_))

  <section class="worksheet" aria-label="Your table">
    <header class="row">
      <h2>"Which lies over which?"</h2>
      <span class="progress muted end">"{game.filled_count} of {game.pair_count} pairs"</span>
    </header>
    <PairTable key={game.lily}/>
    // Below these buttons, a tooltip would hide a refusal.
    <div class="row tools">
      <button
        class="ghost icon"
        aria-label="Undo"
        data-tip="Undo"
        data-tip-side="top"
        disabled={not game.history.can_undo()}
        on.click={game.step_back()}
      >
        <Icon name={icons.undo_2}/>
      </button>
      <button
        class="ghost icon"
        aria-label="Redo"
        data-tip="Redo"
        data-tip-side="top"
        disabled={not game.history.can_redo()}
        on.click={game.step_forward()}
      >
        <Icon name={icons.redo_2}/>
      </button>
      <button
        class="ghost icon"
        aria-label="Clear the table"
        data-tip="Clear the table"
        data-tip-side="top"
        disabled={game.is_blank}
        on.click={game.clear()}
      >
        <Icon name={icons.eraser}/>
      </button>
      <CopyLink/>
      if not game.is_in_bloom {
        <button class="ghost" on.click={show_hint()}><Icon name={icons.lightbulb}/>"Hint"</button>
      }
      <div class="row end">
        <FloatButton/>
        if game.is_in_bloom {
          <button class="primary" on.click={picker.skip_by(1)}>"Try another"</button>
        }
      </div>
    </div>
    <div
      class="note"
      class.trouble={@is_mark_refused or game.notice is some(:strike_refused(_, _) | :snagged(_))}
      class.refusal={@is_mark_refused}
      role="status"
    >
      <Note/>
    </div>
  </section>
}

view FloatButton() {
  // A second press does nothing while the lily is opening, so a double click doesn't fold it up.
  live has_finished = game.is_afloat and not game.launch.running

  fn press() {
    if @has_finished {
      game.fold_up()
    } else {
      game.launch()
      Window.scroll_into_view("pond")
    }
  }

  <button class.primary={not game.is_afloat} disabled={not game.is_complete} on.click={press()}>
    if @has_finished {
      "Fold it up"
    } else if game.is_afloat {
      "Floating…"
    } else {
      "Float the lily"
    }
  </button>
}

view Note() {
  match game.notice {
    some(:refused(circle)) => <p>
      "That would make a circle: {chained(circle.petals)}. Erase one of those marks first."
    </p>
    some(:mark_refused(stuck) | :strike_refused(stuck, _)) => <p>
      {no_stack(game.pinhole_at(stuck.spot))}
    </p>
    some(:hinted(hint)) => <HintNote hint={hint}/>
    some(:explained(lead)) => <p>{reasoning(lead, game.strike_count(lead.pinhole) > 0)}</p>
    some(:nothing_to_hint) => <p>"There’s nothing left to find. Float the lily!"</p>
    some(:floating) => <p>"The paper is taking up water…"</p>
    some(:snagged(pair)) => <p>
      <b>"{letter(pair.lower)} tried to rise, but it’s caught under {letter(pair.upper)}."</b>
      " Mend the table, and float it again."
    </p>
    some(:bloomed) => {
      waves = game.opened_waves.map(wave => listed(wave))
      <p><b>"{waves[0]} opened first."</b>" Then came {waves[1..].join("; then ")}."</p>
    }
    none if game.is_complete => <p>"Every pair is filled in. Float the lily to check them."</p>
    none => <p>
      "Press a square when its row’s petal lies over (▲) its column’s. Press again to erase. Whatever follows from your marks and strikes is penciled in for you."
    </p>
  }
}

// A hint first says where to look, and gives the answer only if it's asked to.
view HintNote(hint: Hint) {
  match hint {
    :mistake(pair) => <p>
      "Look again at {chained([pair.upper, pair.lower])}. That mark is wrong."
    </p>
    :wrong_strike(strike) => {
      layer = layer_name(strike.layer, game.lily.petals_at(strike.spot).size)
      <p>
        "Look again at pinhole {game.pinhole_at(strike.spot) + 1}. You’ve struck {letter(strike.petal)} from the {layer} layer, and that strike is wrong."
      </p>
    }
    :lead(lead) => {
      given = if game.strike_count(lead.pinhole) > 0 { "its strikes and " } else { "" }
      <p>
        "Pinhole {lead.pinhole + 1} settles {listed([lead.pair.upper, lead.pair.lower].sorted())}, given {given}what’s in your table. "
        <button class="link" on.click={game.follow(lead)}>"Show me how"</button>
      </p>
    }
  }
}

pub fn show_hint() {
  game.ask_for_hint()
  if game.notice is some(:hinted(:lead(lead))) { attention.choose(lead.pinhole) }
  if game.notice is some(:hinted(:wrong_strike(strike))) {
    attention.choose(game.pinhole_at(strike.spot))
  }
}
