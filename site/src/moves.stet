// The player's moves, and undoing them.
import extra/undo

import ./game
import ./lily { Pair, Petal, Spot }
import ./links
import ./notice
import ./pencil { NoStack }
import ./refusal { Reason, Refusal }
import ./saving
import ./sheet { Circle }
import ./strikes { Strike, strikes_to_put }
import ./water
import ./work { Work }

pub var history = undo.History<Work>.new()

pub fn toggle_mark(pair: Pair) {
  if game.sheet.work.marks.has(pair) {
    write_with_undo(game.sheet.without(pair).work)
  } else {
    ink(pair)
  }
}

pub fn ink(pair: Pair) {
  inked = game.sheet.inked(pair) catch failure {
    reason: Reason = match failure {
      Circle(circle) => :circle(circle)
      NoStack(stuck) => :no_stack(stuck)
    }

    return refuse(Refusal { attempt: :mark, reason })
  }

  write_with_undo(inked.work)
}

pub fn toggle_strike(strike: Strike) {
  if game.sheet.work.strikes.has(strike) {
    write_with_undo(game.sheet.without_strike(strike).work)
  } else {
    add_strikes(strike.spot, [strike])
  }
}

pub fn put(spot: Spot, layer: Size, petal: Petal) {
  add_strikes(spot, strikes_to_put(game.lily, spot, layer, petal))
}

fn add_strikes(spot: Spot, added: [Strike]) {
  struck = game.sheet.struck(added) catch stuck {
    return refuse(Refusal { attempt: :strike(spot), reason: :no_stack(stuck) })
  }

  // Putting a petal where it's been put already isn't a move.
  if struck.work.strikes != game.sheet.work.strikes { write_with_undo(struck.work) }
}

fn refuse(refused: Refusal) {
  water.fold_up()
  notice.show(:refused(refused))
}

pub fn clear() { write_with_undo(Work {}) }

pub fn step_back() {
  var restored = copy game.sheet.work
  if @history.undo(edit restored) { write_without_undo(restored) }
}

pub fn step_forward() {
  var restored = copy game.sheet.work
  if @history.redo(edit restored) { write_without_undo(restored) }
}

pub fn write_with_undo(work: Work) {
  @history.record(game.sheet.work)
  write_without_undo(work)
}

pub fn write_without_undo(work: Work) {
  saving.save_work(work)
  leave_old_table()
}

// The table has changed by no move of this tab's: it's another lily's, or another tab wrote it.
pub fn start_afresh() {
  @history.clear()
  leave_old_table()
}

// Each of these was about the table as it stood, so none outlasts a change.
fn leave_old_table() {
  links.drop_question()
  water.fold_up()
  notice.clear()
}
