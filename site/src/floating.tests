import ./lily { Lily }
import ./samples { even_lily, pair, pairs, spelled }
import ./sheet { Sheet }
import ./stacking { Stacking }
import ./work { Work }

// Round the ring, A and G are the highest petals, and D and J the lowest.
const answer = Stacking { depths: [0, 1, 2, 3, 2, 1, 0, 1, 2, 3, 2, 1] }

fn floated(marks: Str) -> Opening {
  float(answer.pairs(even_lily(1)), Sheet.of(even_lily(1), Work { marks: pairs(marks) }).order)
}

test "a right table opens layer by layer" {
  opening = floated("AB BC CD ED FE GF GH HI IJ KJ LK AL")
  expect opening.waves.map(wave => spelled(wave)) == ["AG", "BFHL", "CEIK", "DJ"]
  expect opening.snag is none
}

test "a wrong table opens as far as its mistake" {
  opening = floated("AB BC DC ED FE GF GH HI IJ KJ LK AL")
  expect opening.waves.map(wave => spelled(wave)) == ["AG", "BFHL", "EIK"]
  expect opening.snag == pair("CD")
}

test "each petal opens once, as soon as nothing lies on it" (lily: Lily, stacking: Stacking) {
  marks = stacking.pairs(lily)
  waves = float(marks, Sheet.of(lily, Work { marks }).order).waves
  expect waves.flat_map(wave => wave).sorted() == petals
  for at, wave in waves {
    for petal in wave {
      covering = petals.filter(it => lily.overlaps(it, petal) and stacking.is_over(it, petal))
      last_covered = waves.find_last_where(earlier => earlier.any(it => covering.has(it)))
      expect at == (last_covered.map(it => it + 1) else 0)
    }
  }
}
