// What the player is looking at, which every part of the page lights up.
import ./game
import ./lily { Petal }

var chosen: Size = 0
pub var pointed: List<Petal> = []

pub live pinhole_index = @chosen % game.puzzle.pinholes.size
pub live pinhole = game.puzzle.pinholes[@pinhole_index]
pub live stack = game.lily.petals_at(@pinhole.spot)
pub live lit = if @pointed.is_empty() { @stack } else { @pointed }

pub fn choose(index: Size) {
  @chosen = index
  @pointed = []
}

pub fn step(distance: Int) {
  choose((@pinhole_index + distance).floor_mod(game.puzzle.pinholes.size))
}

pub fn point_at(petals: List<Petal>) { @pointed = petals }
