// The parts of the lily that show only as it opens.
import ./game
import ./lily { Petal, letter, petals }
import ./water

// Wet paper relaxes, so the open petals fan out evenly. Those that open later land on top.
pub view OpenPetals() {
  for at, wave in water.opened_waves key at {
    for petal in wave { <OpenPetal petal={petal}/> }
  }
}

view OpenPetal(petal: Petal) {
  // B is in the middle of the top side.
  angle = (petal - 1) * 30
  tip = -390 - game.lily.reaches[petal] * 55
  half = "M0 -130H70C150 -250 100 {tip + 110} 0 {tip}"

  <g class="open-petal paper-{game.lily.colors[petal].name}" transform="rotate({angle})">
    <g class="unfurling">
      <path class="blade" d="{half}C-100 {tip + 110} -150 -250 -70 -130Z"/>
      <path class="crease" d="{half}Z"/>
      <text transform="translate(0 {tip + 105}) rotate({-angle})">{letter(petal)}</text>
    </g>
  </g>
}

pub view Heart() {
  <g class="heart">
    for petal in petals {
      <g transform="rotate({petal * 30})">
        <path class="outer" transform="rotate(15)" d="M0 -60Q48 -130 0 -188Q-48 -130 0 -60Z"/>
        <path d="M0 -50Q36 -105 0 -152Q-36 -105 0 -50Z"/>
      </g>
    }
    <circle r="72"/>
    <circle class="seed" r="9"/>
    for turn in 0..6 {
      <circle class="seed" cy="-40" r="9" transform="rotate({turn * 60})"/>
    }
  </g>
}
