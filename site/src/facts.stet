// What a pinhole can report. It sees only colors, and never which petal is which.
import ./lily { Color, Lily, Petal, Spot }
import ./stacking { Stacking }

// Layers are counted from 0 at the top.
pub type Fact =
  | layer_is(Size, Color)
  | layer_is_not(Size, Color)
  | touching(Color, Color)
  | apart(Color, Color)
  | all_above(Color, Color)

pub data Pinhole { spot: Spot, facts: List<Fact> }

// What each fact's sentence says, in terms of the places of the layers.
pub spec fn Fact.is_true_in(self, layers: [Color]) -> Bool {
  match self {
    :layer_is(at, color) => at < layers.size and layers[at] == color
    :layer_is_not(at, color) => at >= layers.size or layers[at] != color
    :touching(a, b) => lies_right_on(layers, a, b) or lies_right_on(layers, b, a)
    :apart(a, b) => not lies_right_on(layers, a, b) and not lies_right_on(layers, b, a)
    :all_above(upper, lower) => every i, first in layers {
      every j, second in layers {
        if first == upper and second == lower { i < j }
      }
    }
  }
}

spec fn lies_right_on(layers: [Color], upper: Color, lower: Color) -> Bool {
  any at in 1..layers.size { layers[at - 1] == upper and layers[at] == lower }
}

// `layers` runs from the top down.
pub fn Fact.holds(self, layers: [Color]) -> Bool {
  claim result == @is_true_in(layers)

  match self {
    :layer_is(at, color) => layers.get(at) == color
    :layer_is_not(at, color) => layers.get(at) != color
    :touching(a, b) => are_touching(layers, a, b)
    :apart(a, b) => not are_touching(layers, a, b)
    :all_above(upper, lower) => not layers[(layers.find(lower) else layers.size)..].has(upper)
  }
}

fn are_touching(layers: [Color], a: Color, b: Color) -> Bool {
  for at in 1..layers.size {
    if layers[at - 1] == a and layers[at] == b { return true }
    if layers[at - 1] == b and layers[at] == a { return true }
  }

  false
}

pub fn colors_of(lily: Lily, stack: [Petal]) -> List<Color> {
  claim result.size == stack.size and every at, petal in stack { result[at] == lily.colors[petal] }

  stack.map(petal => lily.colors[petal])
}

pub fn Pinhole.allows(self, lily: Lily, stack: [Petal]) -> Bool {
  claim result == every fact in @facts { fact.is_true_in(colors_of(lily, stack)) }

  layers = colors_of(lily, stack)
  @facts.all(fact => fact.holds(layers))
}

pub fn Pinhole.is_true_of(self, lily: Lily, stacking: Stacking) -> Bool {
  @allows(lily, stacking.stack_at(lily, @spot))
}
