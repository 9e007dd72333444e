// The shape of a lily, which is all that a player can see of it: a dozen petals round a square
// grid, each with a color, and a reach over the grid when it's folded in.
import json { Json }

pub const petal_count = 12
pub const grid_size = 4

// Petals are counted clockwise from the top left, three to a side.
pub type Petal = Int where 0 <= it < petal_count
pub type Line = Int where 0 <= it < grid_size

// How many squares a petal reaches in from its fold. Every petal is two squares wide.
pub type Reach = Int where 1 <= it <= 3
pub type Color = pink | white | gold

pub data Spot { row: Line, column: Line }
pub Spot is Json

// One petal lying over another, directly or with others between them.
pub data Pair { upper: Petal, lower: Petal }
pub Pair is Json

pub data Lily { colors: [Color; petal_count], reaches: [Reach; petal_count] }

pub const petals: List<Petal> = [0, 1, 2, 3, 4, 5, 6, 7, 8, 9, 10, 11]
const lines: List<Line> = [0, 1, 2, 3]

// Every square of the grid, in reading order.
pub const spots: List<Spot> = lines.flat_map(row => lines.map(column => Spot { row, column }))

pub fn letter(petal: Petal) -> Str { "ABCDEFGHIJKL"[petal..petal + 1] }

// The side that a petal is folded from, in quarter turns clockwise from the top.
pub fn side(petal: Petal) -> Int { petal / 3 }

// How many squares along its side a petal begins.
pub fn offset(petal: Petal) -> Int { petal % 3 }

pub fn Pair.flipped(self) -> Pair { Pair { upper: @lower, lower: @upper } }

pub fn Lily.covers(self, petal: Petal, spot: Spot) -> Bool {
  last = grid_size - 1
  (along, inward) = match side(petal) {
    0 => (spot.column, spot.row)
    1 => (spot.row, last - spot.column)
    2 => (last - spot.column, last - spot.row)
    else => (last - spot.row, spot.column)
  }

  offset(petal) <= along <= offset(petal) + 1 and inward < @reaches[petal]
}

// The petals that cover a spot, in the order of their letters.
pub fn Lily.petals_at(self, spot: Spot) -> List<Petal> {
  claim every petal in 0..petal_count { result.has(petal) == @covers(petal, spot) }
  claim every j in 0..result.size {
    every i in 0..j { result[i] < result[j] }
  }

  petals.filter(petal => @covers(petal, spot))
}

pub fn Lily.overlaps(self, a: Petal, b: Petal) -> Bool {
  claim result == (a != b and any spot: Spot { @covers(a, spot) and @covers(b, spot) })

  a != b and spots.any(spot => @covers(a, spot) and @covers(b, spot))
}

// Each two petals that overlap, once, with the earlier letter as `upper`.
pub fn Lily.pairs(self) -> List<Pair> {
  claim every pair: Pair {
    result.has(pair) == (pair.upper < pair.lower and @overlaps(pair.upper, pair.lower))
  }

  all = petals.flat_map(upper => petals.map(lower => Pair { upper, lower }))
  prove every pair: Pair {
    petals[pair.upper] == pair.upper and petals[pair.lower] == pair.lower and all.has(pair)
  }

  all.filter(pair => pair.upper < pair.lower and @overlaps(pair.upper, pair.lower))
}
