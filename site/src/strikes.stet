// What the player can write in the side view: that a petal isn't in some layer at a pinhole.
import json { Json }

import ./facts { Pinhole }
import ./lily { Lily, Petal, Spot }
import ./stacking { Stacking }

// A pinhole is known by its square. Layers are counted from 0 at the top.
pub data Strike { spot: Spot, layer: Size, petal: Petal }
pub Strike is Json

// Whether the petal really is in that layer.
pub fn Strike.is_wrong(self, lily: Lily, stacking: Stacking) -> Bool {
  stacking.stack_at(lily, @spot).get(@layer) == @petal
}

pub fn Strike.is_in_a_side_view(self, lily: Lily, pinholes: [Pinhole]) -> Bool {
  pierced = lily.petals_at(@spot)
  pinholes.any(pinhole => pinhole.spot == @spot) and pierced.has(@petal) and @layer < pierced.size
}

// Whether a stack at this spot has a petal in a layer that it's struck from there.
pub fn is_struck(stack: [Petal], spot: Spot, strikes: [Strike]) -> Bool {
  claim result == any at, petal in stack { strikes.has(Strike { spot, layer: at, petal }) }

  strikes.any(strike => strike.spot == spot and stack.get(strike.layer) == strike.petal)
}

// To put a petal in a layer is to strike all the others from it.
pub fn strikes_to_put(lily: Lily, spot: Spot, layer: Size, petal: Petal) -> List<Strike> {
  claim every strike: Strike {
    result.has(strike)
      == (strike.spot == spot
        and strike.layer == layer
        and strike.petal != petal
        and lily.covers(strike.petal, spot))
  }

  others = lily.petals_at(spot).filter(other => other != petal)
  others.map(other => Strike { spot, layer, petal: other })
}
