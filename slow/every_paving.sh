#!/bin/sh
# Checks that the search misses no paving that four choices can make, in any walls and from either
# start, or that five can in The Cloister. Run it from the project's top. It takes some minutes.
set -e
check() {
  stet eval --for 2h site/src/rules/search.tests "expect_no_paving_to_be_missed($1)"
}

for walls in gate star clover twins great kite rose cloister plaza; do
  check "Walls.$walls, Shape.kite, 4"
  check "Walls.$walls, Shape.dart, 4"
done
check "Walls.cloister, Shape.kite, 5"
