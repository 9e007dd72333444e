// What the browser remembers: a table for each lily that's been started, and which have bloomed.
import json { Json }

import ./lily { Pair }
import ./setter { Level, Number }
import ./strikes { Strike }
import ./work { Work }

pub data LilyId { level: Level = :gentle, number: Number = 1 }

// One lily as it's saved. Browsers already hold this form, so its Work is two fields here.
pub data Entry {
  id: LilyId,
  marks: List<Pair> = [],
  strikes: List<Strike> = [],
  has_bloomed: Bool = false,
}

// The lily that was played most recently is last.
pub data Journal { entries: List<Entry> = [] }

pub LilyId is Json
pub Entry is Json
pub Journal is Json

pub fn Entry.work(self) -> Work { Work { marks: @marks, strikes: @strikes } }

spec fn Entry.is_played(self) -> Bool { @has_bloomed or @marks.size > 0 or @strikes.size > 0 }

pub fn Journal.entry(self, id: LilyId) -> Entry {
  claim result.id == id

  @entries.first_where(entry => entry.id == id) else Entry { id }
}

pub fn Journal.record(edit self, entry: Entry) {
  claim @entry(entry.id) == entry and @latest() == entry.id
  claim every other in @entries {
    other == entry or (other.id != entry.id and old @entries.has(other))
  }

  // Each level keeps its place.
  claim every level: Level {
    @latest_at(level) == if level == entry.id.level { entry.id } else { old @latest_at(level) }
  }

  // Playing one lily never loses the work on another.
  claim every other in old @entries {
    if other.id != entry.id and other.is_played() { @entries.has(other) }
  }

  // A blank entry only marks its level's place, so it goes once that place moves.
  @entries.retain(other => {
    other.id.level != entry.id.level or (other.id != entry.id and other != Entry { id: other.id })
  })

  @entries.push(entry)
}

// `seen` is what the player was looking at. If another tab has changed it since, this does nothing,
// so that its work isn't lost.
pub fn Journal.replace_work(edit self, id: LilyId, seen: Work, work: Work) {
  spec before = old @entry(id)
  spec is_as_seen = before.marks == seen.marks and before.strikes == seen.strikes
  claim if not is_as_seen { identical(self, old self) }
  claim if is_as_seen {
    @entry(id).marks == work.marks and @entry(id).strikes == work.strikes
  }

  claim @entry(id).has_bloomed == before.has_bloomed
  claim every level: Level {
    if level != id.level { @latest_at(level) == old @latest_at(level) }
  }

  claim every other in old @entries {
    if other.id != id and other.is_played() { @entries.has(other) }
  }

  current = @entry(id)
  if current.work() == seen {
    @record(Entry { ..current, marks: work.marks, strikes: work.strikes })
  }
}

pub fn Journal.latest(self) -> LilyId { @entries.last()?.id else LilyId {} }

// Where to carry on at a level.
pub fn Journal.latest_at(self, level: Level) -> LilyId {
  @entries.last_where(entry => entry.id.level == level)?.id else LilyId { level }
}

pub fn Journal.bloom_count(self, level: Level) -> Int {
  @entries.count(entry => entry.id.level == level and entry.has_bloomed)
}
