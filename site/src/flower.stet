// The lily from above. A square of its grid is 100 units wide, and the origin is at its center.
import ./attention
import ./bloom { Heart, OpenPetals }
import ./game
import ./lily { Line, Petal, letter, offset, petals, side, spots }
import ./water

pub view Flower() {
  // The petals are drawn in the player's order. The true one would give the answer away. Only a
  // pair that has snagged is shown as it really lies, in front of the rest.
  live others = game.sheet.order.bottom_up().filter(petal => not water.snagged.has(petal))
  live bottom_up = @others + water.snagged.reversed()

  <g class="flower" class.afloat={water.is_afloat} class.blooming={water.is_in_bloom}>
    <OpenPetals/>
    <rect class="base" x="-200" y="-200" width="400" height="400"/>
    for petal in @bottom_up {
      <Hinge petal={petal}>
        <path
          class="folded paper-{game.lily.colors[petal].name}"
          class.lit={attention.lit.has(petal)}
          class.risen={water.opened_waves.any(wave => wave.has(petal))}
          class.snagged={water.snagged.has(petal)}
          data-petal={letter(petal)}
          d={outline(petal)}
        />
      </Hinge>
    }
    if water.is_in_bloom { <Heart/> }
    for petal in water.snagged { <Label petal={petal}/> }
    <Markings/>
  </g>
}

view Markings() {
  <g class="markings">
    <path
      class="squares"
      d="M-100 -200V200M0 -200V200M100 -200V200M-200 -100H200M-200 0H200M-200 100H200"
    />
    if attention.pointed is [a, b] {
      for at, spot in spots key at {
        if game.lily.covers(a, spot) and game.lily.covers(b, spot) {
          <rect
            class="shared"
            x={center(spot.column) - 50}
            y={center(spot.row) - 50}
            width="100"
            height="100"
          />
        }
      }
    }
    for petal in attention.lit {
      <Hinge petal={petal}>
        <path
          class="reach paper-{game.lily.colors[petal].name}"
          data-petal={letter(petal)}
          d={outline(petal)}
        />
      </Hinge>
    }
    for petal in petals { <Label petal={petal}/> }
    for at, pinhole in game.pinholes key at {
      <g
        class="pin"
        role="presentation"
        class.chosen={at == attention.pinhole_index}
        transform="translate({center(pinhole.spot.column)} {center(pinhole.spot.row)})"
        on.click={attention.choose(at)}
      >
        <circle class="target" r="48"/>
        <circle class="hole" r="16"/>
        <text>"{at + 1}"</text>
      </g>
    }
  </g>
}

view Label(petal: Petal) {
  <Hinge petal={petal}>
    <g
      class="label paper-{game.lily.colors[petal].name}"
      role="presentation"
      class.lit={attention.lit.has(petal)}
      on.pointerenter={attention.point_at([petal])}
      on.pointerleave={attention.point_at([])}
      on.click={attention.point_at([petal])}
    >
      <path d="M-40 0C-40 -30 -16 -40 0 -54C16 -40 40 -30 40 0Z"/>
      <text transform="translate(0 -21) rotate({side(petal) * -90})">{letter(petal)}</text>
    </g>
  </Hinge>
}

// Puts the origin at the middle of a petal's fold, with y running in toward the center.
view Hinge(petal: Petal, children: view()) {
  <g transform="rotate({side(petal) * 90}) translate({offset(petal) * 100 - 100} -200)">
    children()
  </g>
}

fn center(line: Line) -> Int { line * 100 - 150 }

// A petal stays inside its squares and covers the middle of each, so two are drawn overlapping just
// when they share a square.
fn outline(petal: Petal) -> Text {
  tip = game.lily.reaches[petal] * 100 - 2
  shoulder = max(0, tip - 130)
  left = "M-96 0V{shoulder}C-96 {tip - 20} -42 {tip - 26} 0 {tip}"
  "{left}C42 {tip - 26} 96 {tip - 20} 96 {shoulder}V0Z"
}
