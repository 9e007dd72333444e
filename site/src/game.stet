// The lily that's being played, and what the player has done to it.
import ./setter { puzzle_for }

pub live puzzle = puzzle_for(:gentle, 1)
pub live lily = @puzzle.lily
