// All that the player has written about one lily. This is what a move changes, and what Undo, a
// saved table and a link each hold. The pencil isn't part of it, since a Sheet works that out.
import ./lily { Lily, Pair }
import ./stacking { Stacking }
import ./strikes { Strike }

pub data Work { marks: List<Pair> = [], strikes: List<Strike> = [] }

pub fn Work.is_blank(self) -> Bool { @marks.is_empty() and @strikes.is_empty() }

// Whether a lily that's folded this way has all of these marks, and goes against no strike.
pub spec fn Work.is_right(self, lily: Lily, stacking: Stacking) -> Bool {
  @marks.all(mark => stacking.has(mark)) and not @strikes.any(it => it.is_wrong(lily, stacking))
}
