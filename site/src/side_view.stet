// The chosen pinhole from the side, where petals are struck and put.
import icons { Icon }

import ./attention
import ./chip { Chip }
import ./game
import ./lily { Petal, letter }
import ./moves
import ./notice
import ./pinholes { Facts }
import ./strikes { Strike }
import ./wording { layer_name }

// What pressing a petal does, unless it's struck.
table Tool | title: Str {
  strike   | "Strike"
  put      | "Put"
}

var tool = Tool.strike

// Tab stops at one petal, and the arrow keys reach the rest.
var visited: (Size, Petal) = (0, 0)

live possible = game.sheet.layers(attention.pinhole.spot)

// Each layer's petals, with the struck ones.
live shown: List<List<Petal>> = List.filled_by(
  @possible.size,
  at => attention.stack.filter(petal => {
    @possible[at].has(petal) or game.sheet.work.strikes.has(place_of(at, petal))
  }),
)

live cursor = nearest(@visited.0, @visited.1)

pub fn switch_tool() {
  @tool = if @tool == :strike { :put } else { :strike }
}

pub view SideView() {
  live is_broken = game.sheet.standing(attention.pinhole) == :broken
  live has_strikes = game.strike_count(attention.pinhole_index) > 0

  <div class="side-view" class.broken={@is_broken}>
    <header>
      <button class="ghost icon" aria-label="Previous pinhole" on.click={attention.step(-1)}>
        <Icon name={icons.chevron_left}/>
      </button>
      <p aria-live="polite">
        <b>"Pinhole {attention.pinhole_index + 1}. "</b><Facts pinhole={attention.pinhole}/>
      </p>
      <button class="ghost icon" aria-label="Next pinhole" on.click={attention.step(1)}>
        <Icon name={icons.chevron_right}/>
      </button>
    </header>
    <ToolChoice/>
    <Layers/>
    // The note says this too, and announces it, but may be out of sight from here.
    if notice.refused is some(refused) and refused.attempt == :strike(attention.pinhole.spot) {
      <small class="caption refusal">{refused.words()}</small>
    } else {
      <small class="muted caption">
        if @is_broken and @has_strikes {
          "Your table and strikes go against this pinhole."
        } else if @is_broken {
          "Your table goes against this pinhole."
        } else if @has_strikes {
          "Side view: what your table and strikes allow in each layer."
        } else {
          "Side view: what your table allows in each layer."
        }
      </small>
    }
  </div>
}

view ToolChoice() {
  <div class="row tools">
    <small class="muted">"Press a petal to"</small>
    <div class="segmented" role="group" aria-label="What pressing a petal does">
      for choice in Tool.all {
        <button aria-pressed={choice == @tool} on.click={@tool = choice}>{choice.title}</button>
      }
    </div>
  </div>
}

view Layers() {
  // A petal can go when its strike is taken back, and then the focus falls to this.
  <div
    class="layers"
    role="group"
    aria-label="Side view"
    tabindex="-1"
    on.keydown={move_focus(event)}
  >
    for at, candidates in @possible key at {
      paper = if candidates is [petal] { game.lily.colors[petal].name } else { "unknown" }
      <div class="layer">
        <small class="muted">{layer_name(at, @possible.size)}</small>
        // Each petal keeps its column, so that none moves under a finger when another goes.
        <span class="leaf paper-{paper}" class.known={candidates.size == 1}>
          for petal in attention.stack {
            if @shown[at].has(petal) {
              <Candidate place={place_of(at, petal)}/>
            } else {
              <span></span>
            }
          }
        </span>
      </div>
    }
  </div>
}

// A petal in a layer. `place` is the strike that would rule it out.
view Candidate(place: Strike) {
  live is_struck = game.sheet.work.strikes.has(place)

  <button
    id="layer-{place.layer}-{place.petal}"
    class="plain candidate"
    class.struck={@is_struck}
    tabindex={if @cursor == (place.layer, place.petal) { 0 } else { -1 }}
    aria-label={label(place, @is_struck)}
    on.focus={@visited = (place.layer, place.petal)}
    on.click={
      if @tool == :put and not @is_struck {
        moves.put(place.spot, place.layer, place.petal)
      } else {
        moves.toggle_strike(place)
      }
    }
  >
    <span><Chip petal={place.petal}/></span>
  </button>
}

fn place_of(layer: Size, petal: Petal) -> Strike {
  Strike { spot: attention.pinhole.spot, layer, petal }
}

fn label(place: Strike, is_struck: Bool) -> Text {
  petal = "{game.lily.colors[place.petal].name} {letter(place.petal)}"
  layer = "the {layer_name(place.layer, attention.stack.size)} layer"
  if is_struck { return "Take back the strike on {petal} in {layer}" }
  if @tool == :put { "Put {petal} in {layer}" } else { "Strike {petal} from {layer}" }
}

// The place that has a petal, and is nearest to this one.
fn nearest(layer: Int, petal: Petal) -> (Size, Petal) {
  at = layer.clamp(0, @shown.size - 1)
  closest = @shown[at].min_by(it => (column(it) - column(petal)).abs())
  (at, closest else panic("a pinhole always has a stack left"))
}

fn column(petal: Petal) -> Int { attention.stack.count(other => other < petal) }

fn move_focus(event: KeyEvent) {
  if event.alt or event.meta { return }
  (layer, petal) = @cursor
  (to_layer, to_petal) = match event.key {
    "ArrowUp" => nearest(layer - 1, petal)
    "ArrowDown" => nearest(layer + 1, petal)
    "ArrowLeft" => (layer, @shown[layer].last_where(it => it < petal) else petal)
    "ArrowRight" => (layer, @shown[layer].first_where(it => it > petal) else petal)
    else => return
  }

  event.prevent_default()
  Window.focus("layer-{to_layer}-{to_petal}")
}
