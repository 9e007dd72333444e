// The lily that's being played, and what the player has done to it.
import extra/undo

import ./floating { float }
import ./lily { Pair, Petal }
import ./setter { puzzle_for }
import ./sheet { Circle, Sheet }

const soaking_time = 1500ms
const wave_time = 1s

// What the page has to say about the player's last move.
pub type Notice = refused(Circle) | floating | snagged(Pair) | bloomed

var marks: List<Pair> = []
pub var history = undo.History<List<Pair>>.new()
pub var notice: Notice? = none
pub var opened_waves: List<List<Petal>> = []

pub live puzzle = puzzle_for(:gentle, 1)
pub live lily = @puzzle.lily
pub live sheet = Sheet.of(@marks)
pub live pair_count = @lily.pairs().size
pub live filled_count = @pair_count - @sheet.order.open_pairs(@lily).size
pub live is_complete = @filled_count == @pair_count
pub live is_afloat = @notice is some(:floating | :snagged(_) | :bloomed)
pub live is_in_bloom = @notice is some(:bloomed)

pub live snagged: List<Petal> = if @notice is some(:snagged(pair)) {
  [pair.upper, pair.lower]
} else {
  []
}

pub fn toggle(pair: Pair) {
  if @sheet.marks.has(pair) { write(@sheet.without(pair).marks) } else { ink(pair) }
}

pub fn ink(pair: Pair) {
  inked = @sheet.inked(pair) catch circle {
    fold_up()
    @notice = :refused(circle)
    return
  }

  write(inked.marks)
}

pub fn clear() { write([]) }

pub fn step_back() {
  var restored = copy @sheet.marks
  if @history.undo(edit restored) { set_marks(restored) }
}

pub fn step_forward() {
  var restored = copy @sheet.marks
  if @history.redo(edit restored) { set_marks(restored) }
}

fn write(new_marks: List<Pair>) {
  @history.record(@sheet.marks)
  set_marks(new_marks)
}

fn set_marks(new_marks: List<Pair>) {
  @marks = new_marks
  fold_up()
}

pub action launch() {
  skip if running

  if not @is_complete { return }
  opening = float(@puzzle.answer.pairs(@lily), @sheet.order)
  @notice = :floating
  await sleep(soaking_time)
  for wave in opening.waves {
    @opened_waves.push(wave)
    await sleep(wave_time)
  }

  @notice = if opening.snag is some(pair) { :snagged(pair) } else { :bloomed }
}

pub fn fold_up() {
  launch.stop()
  @opened_waves = []
  @notice = none
}
