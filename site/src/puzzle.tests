import ./lily { spots }
import ./samples { even_lily }

const ring = even_lily(1)
const by_letter = Stacking { depths: [0; 12] }

// A pinhole in each of the ring's twelve stacks, which gives the color on top.
fn tops(stacking: Stacking) -> List<Pinhole> {
  spots.filter_map(spot => {
    top = try stacking.stack_at(ring, spot).first()
    some(Pinhole { spot, facts: [:layer_is(0, ring.colors[top])] })
  })
}

test "a pinhole is left out if the earlier ones have settled its pair" {
  all = tops(by_letter)
  expect Puzzle.set(ring, by_letter, all)?.pinholes == all

  // The first is where A meets L, and A over L follows from A over B over C, and so on.
  expect Puzzle.set(ring, by_letter, all.reversed())?.pinholes == all[1..].reversed()
}

test "there's no puzzle if a pair is left open" {
  expect Puzzle.set(ring, by_letter, tops(by_letter)[..11]) is none
}

test "there's no puzzle if a pinhole lies" {
  var other = by_letter
  other.depths[0] = 1
  expect Puzzle.set(ring, by_letter, tops(other)) is none
}
