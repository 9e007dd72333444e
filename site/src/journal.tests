import ./samples { pairs }

test "a level carries on from the lily that was played there last" {
  var journal = Journal {}
  expect journal.latest() == LilyId { level: :gentle, number: 1 }
  journal.record(Entry { id: LilyId { level: :deep, number: 7 }, has_bloomed: true })
  journal.record(Entry { id: LilyId { level: :deep, number: 3 }, marks: pairs("AB") })
  journal.record(Entry { id: LilyId { level: :gentle, number: 7 }, has_bloomed: true })
  expect Level.all.map(level => journal.latest_at(level).number) == [7, 1, 3]
  expect Level.all.map(level => journal.bloom_count(level)) == [1, 0, 1]
  expect journal.entry(LilyId { level: :gentle, number: 3 }).marks == []
}

test "leafing through lilies without playing them doesn't fill the journal" {
  var journal = Journal {}
  for number in 1..=50 { journal.record(journal.entry(LilyId { number })) }
  expect journal.entries.size == 1 and journal.latest().number == 50
  for number in 1..=50 {
    for level in Level.all { journal.record(journal.entry(LilyId { level, number })) }
  }

  expect journal.entries.size == 3
}
