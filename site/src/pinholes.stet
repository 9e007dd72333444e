// The list of pinholes.
import icons { Icon }

import ./attention
import ./chip { Chip }
import ./facts { Pinhole, colors_of }
import ./game
import ./wording { sentence }

pub view PinholeList() {
  <section class="pinholes" aria-label="Pinholes">
    <h2>"Pinholes"</h2>
    <ol>
      for at, pinhole in game.pinholes key at {
        <li><Card index={at} pinhole={pinhole}/></li>
      }
    </ol>
  </section>
}

view Card(index: Size, pinhole: Pinhole) {
  live standing = game.sheet.standing(pinhole)
  live strike_count = game.strike_count(index)

  <button
    class="plain pinhole {@standing.name}"
    aria-pressed={index == attention.pinhole_index}
    on.click={attention.choose(index)}
  >
    <span class="ordinal">"{index + 1}"</span>
    <span class="report">
      <Facts pinhole={pinhole}/>
      <span class="pierced-petals">
        <span class="chips">
          for petal in game.lily.petals_at(pinhole.spot) { <Chip petal={petal}/> }
        </span>
        if @strike_count > 0 {
          <small class="strike-count">{@strike_count.with_noun("strike", "strikes")}</small>
        }
      </span>
    </span>
    match @standing {
      :open => <span></span>
      :met => <span class="verdict" role="img" aria-label="Your table fits this">
        <Icon name={icons.check}/>
      </span>
      :broken => <span
        class="verdict"
        role="img"
        aria-label={
          if @strike_count > 0 {
            "Your table and strikes break this"
          } else {
            "Your table breaks this"
          }
        }
      >
        <Icon name={icons.x}/>
      </span>
    }
  </button>
}

pub view Facts(pinhole: Pinhole) {
  colors = colors_of(game.lily, game.lily.petals_at(pinhole.spot))

  <span class="facts">{pinhole.facts.map(fact => sentence(fact, colors)).join(" ")}</span>
}
