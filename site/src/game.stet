// The lily that's being played, and what the player has done to it.
import extra/undo

import ./floating { float }
import ./hints { Hint, Lead, next_hint }
import ./lily { Pair, Petal, Spot, petal_count }
import ./links
import ./pencil { NoStack }
import ./refusal { Reason, Refusal }
import ./saving
import ./setter { puzzle_for }
import ./sheet { Circle, Sheet }
import ./strikes { Strike, strikes_to_put }
import ./work { Work }

const soaking_time = 1500ms
const wave_time = 1s

// What the page has to say about the player's last move.
pub type Notice =
  | refused(Refusal)
  | hinted(Hint)
  | explained(Lead)
  | nothing_to_hint
  | floating
  | snagged(Pair)
  | bloomed

pub var history = undo.History<Work>.new()
pub var notice: Notice? = none
pub var opened_waves: List<List<Petal>> = []

// The puzzle has the answer in it, so the views get only the parts that a player may see.
live puzzle = puzzle_for(saving.id.level, saving.id.number)
pub live lily = @puzzle.lily
pub live pinholes = @puzzle.pinholes

// A mark or a strike that was saved with no place on the page couldn't be taken back.
pub live sheet = Sheet.of(@lily, Work {
  marks: saving.entry.marks.filter(it => @lily.overlaps(it.upper, it.lower)),
  strikes: saving.entry.strikes.filter(it => it.is_in_a_side_view(@lily, @pinholes)),
})

pub live pair_count = @lily.pairs().size
pub live filled_count = filled_on(@sheet)
pub live is_blank = @sheet.work.is_blank()
pub live is_complete = @filled_count == @pair_count
pub live is_afloat = @notice is some(:floating | :snagged(_) | :bloomed)
pub live is_in_bloom = @notice is some(:bloomed)

pub live snagged: List<Petal> = if @notice is some(:snagged(pair)) {
  [pair.upper, pair.lower]
} else {
  []
}

// A lily is in bloom only while all its petals are open and the table is right, and its petals are
// open only while it's on the water.
tested claim if @is_in_bloom {
  @opened_waves.sum(wave => wave.size) == petal_count
    and @puzzle.answer.pairs(@lily).all(pair => @sheet.order.has(pair))
}

tested claim @is_afloat or @opened_waves.is_empty()

pub fn filled_on(written: Sheet) -> Int { @pair_count - written.order.open_pairs(@lily).size }

// Strikes are only ever at a pinhole's square, and so are the refusals and hints about them.
pub fn pinhole_at(spot: Spot) -> Size {
  @pinholes.find_where(pinhole => pinhole.spot == spot) else panic("no pinhole is there")
}

pub fn strike_count(pinhole: Size) -> Int {
  @sheet.work.strikes.count(strike => strike.spot == @pinholes[pinhole].spot)
}

pub fn start_afresh() {
  @history.clear()
  links.drop_question()
  fold_up()
}

pub fn toggle(pair: Pair) {
  if @sheet.work.marks.has(pair) { write_with_undo(@sheet.without(pair).work) } else { ink(pair) }
}

pub fn ink(pair: Pair) {
  inked = @sheet.inked(pair) catch failure {
    reason: Reason = match failure {
      Circle(circle) => :circle(circle)
      NoStack(stuck) => :no_stack(stuck)
    }

    return refuse(Refusal { attempt: :mark, reason })
  }

  write_with_undo(inked.work)
}

pub fn toggle_strike(strike: Strike) {
  if @sheet.work.strikes.has(strike) {
    write_with_undo(@sheet.without_strike(strike).work)
  } else {
    add_strikes(strike.spot, [strike])
  }
}

pub fn put(spot: Spot, layer: Size, petal: Petal) {
  add_strikes(spot, strikes_to_put(@lily, spot, layer, petal))
}

fn add_strikes(spot: Spot, added: [Strike]) {
  struck = @sheet.struck(added) catch stuck {
    return refuse(Refusal { attempt: :strike(spot), reason: :no_stack(stuck) })
  }

  // Putting a petal where it's been put already isn't a move.
  if struck.work.strikes != @sheet.work.strikes { write_with_undo(struck.work) }
}

fn refuse(refused: Refusal) {
  fold_up()
  @notice = :refused(refused)
}

pub fn clear() { write_with_undo(Work {}) }

pub fn step_back() {
  var restored = copy @sheet.work
  if @history.undo(edit restored) { write_without_undo(restored) }
}

pub fn step_forward() {
  var restored = copy @sheet.work
  if @history.redo(edit restored) { write_without_undo(restored) }
}

pub fn write_with_undo(work: Work) {
  @history.record(@sheet.work)
  write_without_undo(work)
}

pub fn write_without_undo(work: Work) {
  saving.save_work(work)
  links.drop_question()
  fold_up()
}

pub action launch() {
  skip if running

  if not @is_complete { return }
  opening = float(@puzzle.answer.pairs(@lily), @sheet.order)
  @notice = :floating
  await sleep(soaking_time)
  for wave in opening.waves {
    @opened_waves.push(wave)
    await sleep(wave_time)
  }

  if opening.snag is some(pair) { @notice = :snagged(pair) } else { bloom() }
}

fn bloom() {
  // This comes first, since saving folds the lily up if another tab has changed its table.
  @notice = :bloomed
  saving.save_bloom()
}

pub fn fold_up() {
  launch.stop()
  @opened_waves = []
  @notice = none
}

pub fn ask_for_hint() {
  fold_up()
  @notice = if next_hint(@puzzle, @sheet) is some(hint) { :hinted(hint) } else { :nothing_to_hint }
}

pub fn follow(lead: Lead) {
  ink(lead.pair)
  if @sheet.work.marks.has(lead.pair) { @notice = :explained(lead) }
}
