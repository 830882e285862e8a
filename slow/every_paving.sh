#!/bin/sh
# Checks that the search misses no paving that four choices can make, in any walls and from either
# start, or that five can in The Cloister. Run it from the project's top. It takes some minutes, so
# its test is added to a copy of the project, where the gate won't find it.
set -e
copy=$(mktemp -d)
trap 'rm -rf "$copy"' EXIT
git ls-files | tar -cf - -T - | tar -xf - -C "$copy"
cd "$copy"

cat >> site/src/rules/search.tests <<'END'

test "exhaustively" {
  set_time_limit(10m)
  (walls, start) = (Walls.all[each(0..9)], each(Shape.kite, Shape.dart))
  expect_no_paving_to_be_missed(walls, start, if walls == :cloister { 5 } else { 4 })
}
END
stet test --optimized site/src/rules/search.tests --only exhaustively
