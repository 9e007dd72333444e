// The lily that's being played, and its table as it stands. All of it follows from what saving.stet
// holds, and moves.stet is what changes the table.
import ./lily { Spot }
import ./saving
import ./setter { puzzle_for }
import ./sheet { Sheet }
import ./work { Work }

// The puzzle has the answer in it, so package.stet lets only the float and the hints read it. The
// views get the parts that a player may see.
pub live puzzle = puzzle_for(saving.id.level, saving.id.number)
pub live lily = @puzzle.lily
pub live pinholes = @puzzle.pinholes

// A mark or a strike that was saved with no place on the page couldn't be taken back.
pub live sheet = Sheet.of(@lily, Work {
  marks: saving.entry.marks.filter(it => @lily.overlaps(it.upper, it.lower)),
  strikes: saving.entry.strikes.filter(it => it.is_in_a_side_view(@lily, @pinholes)),
})

pub live pair_count = @lily.pairs().size
pub live filled_count = filled_on(@sheet)
pub live is_blank = @sheet.work.is_blank()
pub live is_complete = @filled_count == @pair_count

pub fn filled_on(written: Sheet) -> Int { @pair_count - written.order.open_pairs(@lily).size }

// Strikes are only ever at a pinhole's square, and so are the refusals and hints about them.
pub fn pinhole_at(spot: Spot) -> Size {
  @pinholes.find_where(pinhole => pinhole.spot == spot) else panic("no pinhole is there")
}

pub fn strike_count(pinhole: Size) -> Int {
  @sheet.work.strikes.count(strike => strike.spot == @pinholes[pinhole].spot)
}
