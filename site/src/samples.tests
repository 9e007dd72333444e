// Helpers that let tests name petals by their letters.
import ./lily { Color, Lily, Pair, Petal, Reach, letter }

pub fn named(letters: Str) -> List<Petal> {
  letters.bytes.map(byte => Petal.of(Int(byte) - 'A') else panic("not a petal"))
}

pub fn spelled(stack: [Petal]) -> Text { stack.map(petal => "{letter(petal)}").join("") }

// "AB" is A over B.
pub fn pair(letters: Str) -> Pair { Pair { upper: named(letters)[0], lower: named(letters)[1] } }

// A, D, G and J are pink, B, E, H and K are white, and C, F, I and L are gold.
pub fn even_lily(reach: Reach) -> Lily {
  var colors = [Color.pink; 12]
  for petal in 0..12 { colors[petal] = Color.all[petal % 3] }
  Lily { colors, reaches: [reach; 12] }
}

// "AB CD" is A over B, and C over D.
pub fn pairs(words: Str) -> List<Pair> { words.words().list().map(word => pair(word)) }
