import ./game
import ./lily { Petal, letter }

// A petal's letter on its color. Each color has its own shape too.
pub view Chip(petal: Petal) {
  color = game.lily.colors[petal]

  <span class="petal-chip paper-{color.name}" role="img" aria-label="{color.name} {letter(petal)}">
    {letter(petal)}
  </span>
}
