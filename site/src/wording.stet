// Puts facts and petals into words.
import ./facts { Fact }
import ./lily { Color, Petal, letter }

pub fn layer_name(at: Size, layer_count: Size) -> Text {
  match at {
    0 => "top"
    _ if at == layer_count - 1 => "bottom"
    1 => "second"
    2 => "third"
    3 => "fourth"
    else => "{at + 1}th"
  }
}

// `colors` has those of the petals under the pinhole, in any order.
pub fn sentence(fact: Fact, colors: [Color]) -> Text {
  match fact {
    :layer_is(at, color) => "The {layer_name(at, colors.size)} layer is {color.name}."
    :layer_is_not(at, color) => "The {layer_name(at, colors.size)} layer isn’t {color.name}."
    :touching(a, b) if a == b => "Two {a.name} petals touch."
    :touching(a, b) => "A {a.name} petal touches a {b.name} one."
    :apart(a, b) if a == b => "No two {a.name} petals touch."
    :apart(a, b) => "No {a.name} petal touches a {b.name} one."
    :all_above(upper, lower) => "All the {upper.name} is above all the {lower.name}."
  }
}

// Gives "A", "A and B" or "A, B and C".
pub fn listed(petals: [Petal]) -> Text {
  var text = ""
  for at, petal in petals {
    if at > 0 {
      text.add(if at == petals.size - 1 { " and " } else { ", " })
    }

    text.add(letter(petal))
  }

  text
}

pub fn chained(petals: [Petal]) -> Text { petals.map(petal => "{letter(petal)}").join(" over ") }
