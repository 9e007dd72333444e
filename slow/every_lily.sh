#!/bin/sh
# Makes all 29,997 lilies, which takes about five minutes, so the gate leaves it out. Run it after
# any change to the setter or the solver.
#
# `stet test` runs every .tests file in the project, so these tests are written into a copy of it.
set -eu
cd "$(dirname "$0")/.."
copy=$(mktemp -d)
trap 'rm -rf "$copy"' EXIT
cp -R package.stet saved site "$copy"
cd "$copy"

cat > site/src/every_lily.tests <<'END'
import ./fingerprint { fingerprint }
import ./levels { expect_to_suit }
import ./setter { Level, puzzle_for }

fn checked_fingerprint(level: Level) -> Text {
  puzzles = List.filled_by(9999, at => puzzle_for(level, at + 1))
  for puzzle in puzzles { expect_to_suit(level, puzzle) }
  fingerprint(puzzles)
}

test "every Gentle lily suits its level, and stays the same" {
  set_time_limit(30m)
  expect checked_fingerprint(:gentle) == "01b3439b062f14eb"
}

test "every Tricky lily suits its level, and stays the same" {
  set_time_limit(30m)
  expect checked_fingerprint(:tricky) == "03a8b070222f5149"
}

test "every Deep lily suits its level, and stays the same" {
  set_time_limit(30m)
  expect checked_fingerprint(:deep) == "276d92fdba60cad9"
}
END

stet test --optimized site/src/every_lily.tests
