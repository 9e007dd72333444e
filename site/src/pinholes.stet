// The list of pinholes, and a close look at the one that's chosen.
import icons { Icon }

import ./attention
import ./chip { Chip }
import ./facts { Pinhole, colors_of }
import ./game
import ./layers { Layers }
import ./wording { no_stack, sentence }

pub view PinholeList() {
  <section class="pinholes" aria-label="Pinholes">
    <h2>"Pinholes"</h2>
    <ol>
      for at, pinhole in game.pinholes key at {
        <li><Card index={at} pinhole={pinhole}/></li>
      }
    </ol>
  </section>
}

view Card(index: Size, pinhole: Pinhole) {
  live standing = game.sheet.standing(pinhole)
  live strike_count = game.strike_count(index)

  <button
    class="plain pinhole {@standing.name}"
    aria-pressed={index == attention.pinhole_index}
    on.click={attention.choose(index)}
  >
    <span class="ordinal">"{index + 1}"</span>
    <span class="report">
      <Facts pinhole={pinhole}/>
      <span class="pierced-petals">
        <span class="chips">
          for petal in game.lily.petals_at(pinhole.spot) { <Chip petal={petal}/> }
        </span>
        if @strike_count > 0 {
          <small class="strike-count">{@strike_count.with_noun("strike", "strikes")}</small>
        }
      </span>
    </span>
    match @standing {
      :open => <span></span>
      :met => <span class="verdict" role="img" aria-label="Your table fits this">
        <Icon name={icons.check}/>
      </span>
      :broken => <span
        class="verdict"
        role="img"
        aria-label={
          if @strike_count > 0 {
            "Your table and strikes break this"
          } else {
            "Your table breaks this"
          }
        }
      >
        <Icon name={icons.x}/>
      </span>
    }
  </button>
}

view Facts(pinhole: Pinhole) {
  colors = colors_of(game.lily, game.lily.petals_at(pinhole.spot))

  <span class="facts">{pinhole.facts.map(fact => sentence(fact, colors)).join(" ")}</span>
}

pub view CloseUp() {
  live is_broken = game.sheet.standing(attention.pinhole) == :broken
  live has_strikes = game.strike_count(attention.pinhole_index) > 0

  <div class="close-up" class.broken={@is_broken}>
    <header>
      <button class="ghost icon" aria-label="Previous pinhole" on.click={attention.step(-1)}>
        <Icon name={icons.chevron_left}/>
      </button>
      <p aria-live="polite">
        <b>"Pinhole {attention.pinhole_index + 1}. "</b><Facts pinhole={attention.pinhole}/>
      </p>
      <button class="ghost icon" aria-label="Next pinhole" on.click={attention.step(1)}>
        <Icon name={icons.chevron_right}/>
      </button>
    </header>
    <Layers/>
    // The note says this too, and announces it, but may be out of sight from here.
    if game.notice is some(:strike_refused(stuck, tried_at))
        and tried_at == attention.pinhole.spot {
      <small class="caption refusal">{no_stack(game.pinhole_at(stuck.spot))}</small>
    } else {
      <small class="muted caption">
        if @is_broken and @has_strikes {
          "Your table and strikes go against this pinhole."
        } else if @is_broken {
          "Your table goes against this pinhole."
        } else if @has_strikes {
          "Side view: what your table and strikes allow in each layer."
        } else {
          "Side view: what your table allows in each layer."
        }
      </small>
    }
  </div>
}
