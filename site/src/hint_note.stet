// All that a hint says.
import ./game
import ./hinting
import ./hints { Hint, Lead }
import ./lily { letter }
import ./wording { chained, layer_name, listed }

const max_stacks_shown = 6

// A hint first says where to look, and gives the answer only if it's asked to.
pub view HintNote(hint: Hint) {
  match hint {
    :mistake(pair) => <p>
      "Look again at {chained([pair.upper, pair.lower])}. That mark is wrong."
    </p>
    :wrong_strike(strike) => {
      layer = layer_name(strike.layer, game.lily.petals_at(strike.spot).size)
      <p>
        "Look again at pinhole {game.pinhole_at(strike.spot) + 1}. You’ve struck {letter(strike.petal)} from the {layer} layer, and that strike is wrong."
      </p>
    }
    :lead(lead) => {
      given = if game.strike_count(lead.pinhole) > 0 { "its strikes and " } else { "" }
      <p>
        "Pinhole {lead.pinhole + 1} settles {listed([lead.pair.upper, lead.pair.lower].sorted())}, given {given}what’s in your table. "
        <button class="link" on.click={hinting.follow(lead)}>"Show me how"</button>
      </p>
    }
  }
}

pub view Explanation(lead: Lead) {
  <p>{reasoning(lead, game.strike_count(lead.pinhole) > 0)}</p>
}

pub view NothingToHint() {
  <p>"There’s nothing left to find. Float the lily!"</p>
}

fn reasoning(lead: Lead, has_strikes: Bool) -> Text {
  shown_count = min(lead.stacks.size, max_stacks_shown)
  stacks =
    lead.stacks[..shown_count].map(stack => stack.map(it => "{letter(it)}").join("")).join(", ")
  more = if lead.stacks.size > shown_count {
    " and {lead.stacks.size - shown_count} more"
  } else {
    ""
  }

  yours = if has_strikes { ", its strikes and your table" } else { " and your table" }
  opening = "From the top down, pinhole {lead.pinhole + 1}{yours} allow only {stacks}{more}."
  outcome = "{letter(lead.pair.upper)} lies over {letter(lead.pair.lower)}."
  if lead.stacks.size == 1 { "{opening} So {outcome}" } else { "{opening} In each, {outcome}" }
}
