// The layers of the side view, where petals are struck and put.
import ./attention
import ./chip { Chip }
import ./game
import ./lily { letter }
import ./strikes { Strike }
import ./wording { layer_name }

// What pressing a petal does, unless it's struck.
table Tool | title: Str {
  strike   | "Strike"
  put      | "Put"
}

var tool = Tool.strike

live possible = game.sheet.layers(attention.pinhole.spot)

pub view Layers() {
  <div class="row tools">
    <small class="muted">"Press a petal to"</small>
    <div class="segmented" role="group" aria-label="What pressing a petal does">
      for choice in Tool.all {
        <button aria-pressed={choice == @tool} on.click={@tool = choice}>{choice.title}</button>
      }
    </div>
  </div>
  <div class="layers" role="group" aria-label="Side view">
    for at, candidates in @possible key at {
      paper = if candidates is [petal] { game.lily.colors[petal].name } else { "unknown" }
      <div class="layer">
        <small class="muted">{layer_name(at, @possible.size)}</small>
        // Each petal keeps its column, so that none moves under a finger when another goes.
        <span class="leaf paper-{paper}" class.known={candidates.size == 1}>
          for petal in attention.stack {
            place = Strike { spot: attention.pinhole.spot, layer: at, petal }
            if candidates.has(petal) or game.sheet.strikes.has(place) {
              <Candidate place={place}/>
            } else {
              <span></span>
            }
          }
        </span>
      </div>
    }
  </div>
}

// A petal in a layer. `place` is the strike that would rule it out.
view Candidate(place: Strike) {
  live is_struck = game.sheet.strikes.has(place)

  <button
    id="layer-{place.layer}-{place.petal}"
    class="plain candidate"
    class.struck={@is_struck}
    aria-label={label(place, @is_struck)}
    on.click={
      if @tool == :put and not @is_struck {
        game.put(place.spot, place.layer, place.petal)
      } else {
        game.toggle_strike(place)
      }
    }
  >
    <span><Chip petal={place.petal}/></span>
  </button>
}

fn label(place: Strike, is_struck: Bool) -> Text {
  petal = "{game.lily.colors[place.petal].name} {letter(place.petal)}"
  layer = "the {layer_name(place.layer, attention.stack.size)} layer"
  if is_struck { return "Take back the strike on {petal} in {layer}" }
  if @tool == :put { "Put {petal} in {layer}" } else { "Strike {petal} from {layer}" }
}
