// The lily that's being played, and what the player has done to it.
import extra/undo

import ./lily { Pair }
import ./setter { puzzle_for }
import ./sheet { Circle, Sheet }

// What the page has to say about the player's last move.
pub type Notice = refused(Circle)

var marks: List<Pair> = []
pub var history = undo.History<List<Pair>>.new()
pub var notice: Notice? = none

pub live puzzle = puzzle_for(:gentle, 1)
pub live lily = @puzzle.lily
pub live sheet = Sheet.of(@marks)
pub live pair_count = @lily.pairs().size
pub live filled_count = @pair_count - @sheet.order.open_pairs(@lily).size
pub live is_complete = @filled_count == @pair_count

pub fn toggle(pair: Pair) {
  if @sheet.marks.has(pair) { write(@sheet.without(pair).marks) } else { ink(pair) }
}

pub fn ink(pair: Pair) {
  inked = @sheet.inked(pair) catch circle {
    @notice = :refused(circle)
    return
  }

  write(inked.marks)
}

pub fn clear() { write([]) }

pub fn step_back() {
  var restored = copy @sheet.marks
  if @history.undo(edit restored) { set_marks(restored) }
}

pub fn step_forward() {
  var restored = copy @sheet.marks
  if @history.redo(edit restored) { set_marks(restored) }
}

fn write(new_marks: List<Pair>) {
  @history.record(@sheet.marks)
  set_marks(new_marks)
}

fn set_marks(new_marks: List<Pair>) {
  @marks = new_marks
  @notice = none
}
