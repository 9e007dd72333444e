// Asking for a hint, and following it. This can read the answer, so it has no views.
import ./attention
import ./game
import ./hints { Lead, next_hint }
import ./moves
import ./notice
import ./water

pub fn ask() {
  water.fold_up()
  hint = next_hint(game.puzzle, game.sheet) else return notice.show(:nothing_to_hint)
  notice.show(:hinted(hint))
  match hint {
    :lead(lead) => attention.choose(lead.pinhole)
    :wrong_strike(strike) => attention.choose(game.pinhole_at(strike.spot))
    :mistake(_) => {}
  }
}

pub fn follow(lead: Lead) {
  moves.ink(lead.pair)
  if game.sheet.work.marks.has(lead.pair) { notice.show(:explained(lead)) }
}
