// Which tiles may lie in one paving.
import ../geometry/point { Heading, Point, turned }
import ./tile { Corner, CornerIndex, Shape, Side, Tile, spoke }

part proofs/matching

// There are just seven ways to close a corner with every arc joined. Each is listed clockwise,
// with the name that Conway gave it.
const figures: List<List<Corner>> = [
  [:kite_tip, :kite_tip, :kite_tip, :kite_tip, :kite_tip],        // sun
  [:dart_tip, :dart_tip, :dart_tip, :dart_tip, :dart_tip],        // star
  [:dart_notch, :kite_left, :kite_right],                         // ace
  [:dart_right, :kite_tail, :kite_tail, :dart_left],              // deuce
  [:dart_right, :kite_tail, :dart_left, :kite_tip, :kite_tip],    // jack
  [:dart_tip, :kite_right, :kite_left, :kite_right, :kite_left],  // queen
  [:dart_tip, :dart_tip, :dart_tip, :kite_right, :kite_left],     // king
]

// `meetings[a][b][turns]` is whether some figure has corner b that many turns on from corner a.
const meetings = list_meetings()

fn list_meetings() -> [[[Bool; 10]; 8]; 8] {
  var found = [[[false; 10]; 8]; 8]
  for figure in figures {
    for start, first in figure {
      var turns = first.angle
      for step in 1..figure.size {
        second = figure[(start + step) % figure.size]
        found[Int(first)][Int(second)][turns] = true
        turns += second.angle
      }
    }
  }

  found
}

// Tiles can only touch if their centers are within 2. The rest of this is slack for rounding.
fn are_far_apart(one: Point, other: Point) -> Bool {
  squared = one.squared_distance_to(other)  // `spokes_are_in_reach` isn't proved without this name.
  squared > 2.01 * 2.01
}

// Two tiles agree if they don't touch, or if they share corners and each of those can still be
// closed. That rules out overlaps and broken arcs, and also gaps at a corner that nothing fills.
pub fn agree(one: Tile, other: Tile) -> Bool {
  are_far_apart(one.center, other.center) or agree_nearby(one, other)
}

// The claims' word for tiles that don't agree. It has an answer even where `agree` would overflow.
pub spec fn clash(one: Tile, other: Tile) -> Bool {
  opaque

  not (agree(one, other) returns _ and agree(one, other))
}

fn agree_nearby(one: Tile, other: Tile) -> Bool {
  (ours, theirs) = (one.corners(), other.corners())
  var shares_a_corner = false
  for i in 0..4 {
    for j in 0..4 {
      if ours[i] != theirs[j] { continue }
      if not can_meet(one, i, other, j) { return false }
      shares_a_corner = true
    }
  }

  shares_a_corner or not one.halves().any(half => other.touches(half))
}

fn can_meet(one: Tile, i: CornerIndex, other: Tile, j: CornerIndex) -> Bool {
  (ours, theirs) = (one.shape.corner(i), other.shape.corner(j))
  turns = turned(other.heading, theirs.side_turns - one.heading - ours.side_turns)
  meetings[Int(ours)][Int(theirs)][turns]
}

// Where tiles that agree share a corner, the angles that they fill there don't overlap.
pub proof fn corners_never_overlap(one: Tile, i: CornerIndex, other: Tile, j: CornerIndex) {
  require agree(one, other) and one.corner(i) == other.corner(j)

  spec turns = turned(other.side(j).heading, -one.side(i).heading)
  claim one.shape.corner(i).angle <= turns <= 10 - other.shape.corner(j).angle

  shared_corners_can_meet(one, i, other, j)
}

// Where they run together from a corner, they share that whole side, and their arcs join on it.
pub proof fn arcs_always_join(one: Tile, i: CornerIndex, other: Tile, j: CornerIndex) {
  spec (ours, theirs) = (one.side(i), other.side(j))

  require agree(one, other) and theirs.heading == turned(ours.heading, 5)
  require ours.start == theirs.end() or ours.end() == theirs.start

  claim theirs == ours.mate()

  if ours.start == theirs.end() {
    sides_from_a_corner_are_mates(one, i, other, j)
  } else {
    sides_from_a_corner_are_mates(other, j, one, i)
  }
}

// So no side is covered twice, and no tile is laid twice.
pub proof fn tiles_with_the_same_side_clash(one: Tile, other: Tile, side: Side) {
  claim if one.has_side(side) and other.has_side(side) { clash(one, other) }

  if one.has_side(side) and other.has_side(side) and not clash(one, other) {
    if (one.sides().find(side), other.sides().find(side)) is (some(i), some(j)) {
      prove one.side(i) == side and other.side(j) == side
      corners_never_overlap(one, i, other, j)
    }
  }
}
