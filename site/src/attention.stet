// What the player is looking at, which every part of the page lights up.
import ./game
import ./lily { Petal, petal_count }

var chosen: Size = 0
pub var pointed: List<Petal> = []

pub live pinhole_index = @chosen % game.pinholes.size
pub live pinhole = game.pinholes[@pinhole_index]
pub live stack = game.lily.petals_at(@pinhole.spot)
pub live lit = if @pointed.is_empty() { @stack } else { @pointed }

pub fn choose(index: Size) {
  @chosen = index
  @pointed = []
}

pub fn step(distance: Int) {
  choose((@pinhole_index + distance).floor_mod(game.pinholes.size))
}

pub fn point_at(petals: List<Petal>) { @pointed = petals }

// Goes round the flower one petal at a time, starting between L and A.
pub fn step_petal(distance: Int) {
  next = if @pointed is [petal] { petal + distance } else { min(distance, 0) }
  point_at([next.floor_mod(petal_count)])
}
