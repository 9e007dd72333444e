// Which lily is open, and keeping its table in the browser's storage, which other tabs share.
import storage

import ./address
import ./journal { Entry, Journal, LilyId }
import ./moves
import ./work { Work }

live slot = storage.slot("journal", Journal {}, shows_notice: false, on.outside_change: catch_up())
pub live journal = @slot.value
pub live has_failed = @slot.has_failed

// Whether the latest move was left out, because another tab had changed the table first.
pub var is_move_dropped = false

pub var id = if address.on_arrival is :lily(linked, _) { linked } else { @journal.latest() }
pub live entry = @journal.entry(@id)

// The saved work that Undo, the note, the float and a link's question are about.
var seen_work = @entry.work()

pub fn open(chosen: LilyId) {
  // The lily that's being left isn't in the journal yet if a link opened it.
  left = replace(edit @id, chosen)
  @slot.change(it => {
    it.record(it.entry(left))
    it.record(it.entry(chosen))
  })

  @is_move_dropped = false
  take_up_saved_work()
}

// Another tab has saved something, which matters only if it has changed this lily's work.
fn catch_up() {
  if @entry.work() != @seen_work { take_up_saved_work() }
}

fn take_up_saved_work() {
  @seen_work = @entry.work()
  moves.start_afresh()
}

pub fn save_work(work: Work) {
  (current, seen) = (@id, @seen_work)
  @slot.change(it => it.replace_work(current, seen, work))
  @seen_work = @entry.work()
  @is_move_dropped = @seen_work != work
}

pub fn save_bloom() {
  current = @id
  @slot.change(it => it.record(Entry { ..it.entry(current), has_bloomed: true }))
}
