// The lily on the water, opening wave by wave. This can read the answer, so it has no views.
import ./floating { float }
import ./game
import ./lily { Pair, Petal, petal_count }
import ./notice
import ./saving

const soaking_time = 1500ms
const wave_time = 1s

pub type Stage = folded | floating | snagged(Pair) | bloomed

pub var stage = Stage.folded
pub var opened_waves: List<List<Petal>> = []

pub live is_afloat = @stage != :folded
pub live is_in_bloom = @stage == :bloomed
pub live snagged: List<Petal> = if @stage is :snagged(it) { [it.upper, it.lower] } else { [] }

// A lily is in bloom only while all its petals are open and the table is right, and its petals are
// open only while it's on the water.
tested claim if @is_in_bloom {
  @opened_waves.sum(wave => wave.size) == petal_count
    and game.puzzle.answer.pairs(game.lily).all(pair => game.sheet.order.has(pair))
}

tested claim @is_afloat or @opened_waves.is_empty()

// The note has room for one thing at a time.
tested claim not @is_afloat or notice.current is none

pub action launch() {
  skip if running

  if not game.is_complete { return }
  opening = float(game.puzzle.answer.pairs(game.lily), game.sheet.order)
  notice.clear()
  @stage = :floating
  await sleep(soaking_time)
  for wave in opening.waves {
    @opened_waves.push(wave)
    await sleep(wave_time)
  }

  if opening.snag is some(pair) { @stage = :snagged(pair) } else { bloom() }
}

fn bloom() {
  // This comes first, since saving folds the lily up if another tab has changed its table.
  @stage = :bloomed
  saving.save_bloom()
}

pub fn fold_up() {
  launch.stop()
  @stage = :folded
  @opened_waves = []
}
