// The list of pinholes, and a close look at the one that's chosen.
import icons { Icon }

import ./attention
import ./chip { Chip }
import ./facts { Pinhole, colors_of }
import ./game
import ./wording { layer_name, sentence }

pub view PinholeList() {
  <section class="pinholes" aria-label="Pinholes">
    <h2>"Pinholes"</h2>
    <ol>
      for at, pinhole in game.pinholes key at {
        <li><Card index={at} pinhole={pinhole}/></li>
      }
    </ol>
  </section>
}

view Card(index: Size, pinhole: Pinhole) {
  live standing = game.sheet.standing(pinhole)

  <button
    class="plain pinhole {@standing.name}"
    aria-pressed={index == attention.pinhole_index}
    on.click={attention.choose(index)}
  >
    <span class="ordinal">"{index + 1}"</span>
    <span class="report">
      <Facts pinhole={pinhole}/>
      <span class="chips">
        for petal in game.lily.petals_at(pinhole.spot) { <Chip petal={petal}/> }
      </span>
    </span>
    match @standing {
      :open => <span></span>
      :met => <span class="verdict" role="img" aria-label="Your table fits this">
        <Icon name={icons.check}/>
      </span>
      :broken => <span class="verdict" role="img" aria-label="Your table breaks this">
        <Icon name={icons.x}/>
      </span>
    }
  </button>
}

view Facts(pinhole: Pinhole) {
  colors = colors_of(game.lily, game.lily.petals_at(pinhole.spot))

  <span class="facts">{pinhole.facts.map(fact => sentence(fact, colors)).join(" ")}</span>
}

pub view CloseUp() {
  live layers = game.sheet.layers(attention.pinhole.spot)
  live is_broken = game.sheet.standing(attention.pinhole) == :broken

  <div class="close-up" class.broken={@is_broken}>
    <header>
      <button class="ghost icon" aria-label="Previous pinhole" on.click={attention.step(-1)}>
        <Icon name={icons.chevron_left}/>
      </button>
      <p aria-live="polite">
        <b>"Pinhole {attention.pinhole_index + 1}. "</b><Facts pinhole={attention.pinhole}/>
      </p>
      <button class="ghost icon" aria-label="Next pinhole" on.click={attention.step(1)}>
        <Icon name={icons.chevron_right}/>
      </button>
    </header>
    for at, candidates in @layers key at {
      <div class="layer">
        <small class="muted">{layer_name(at, @layers.size)}</small>
        if candidates is [petal] {
          <span class="chips leaf known paper-{game.lily.colors[petal].name}">
            <Chip petal={petal}/>
          </span>
        } else {
          <span class="chips leaf">
            for petal in candidates { <Chip petal={petal}/> }
          </span>
        }
      </div>
    }
    <small class="muted caption">
      if @is_broken {
        "Your table goes against this pinhole."
      } else {
        "Side view: what your table allows in each layer."
      }
    </small>
  </div>
}
