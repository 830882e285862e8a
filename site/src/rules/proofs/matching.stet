// The steps from `agree` to what it means at a shared corner.
part of matching

proof fn shared_corners_can_meet(one: Tile, i: CornerIndex, other: Tile, j: CornerIndex) {
  require agree(one, other) and one.corner(i) == other.corner(j)
  claim can_meet(one, i, other, j)

  spokes_are_in_reach(spoke_number(one, i), spoke_number(other, j))
}

// The prover works floats out case by case, so this numbers the 21 steps from a center to a corner.
type SpokeNumber = Int where 0 <= it <= 20

spec fn numbered_spoke(number: SpokeNumber) -> Point {
  if number < 10 { return point.short_step(number) }
  if number < 20 { spoke(:kite, number - 10, 2) } else { point.origin }
}

spec fn spoke_number(one: Tile, index: CornerIndex) -> SpokeNumber {
  claim numbered_spoke(result) == spoke(one.shape, one.heading, index)

  match index {
    0 => turned(one.heading, 5)
    1 => turned(one.heading, -2)
    2 => if one.shape == :kite { 10 + one.heading } else { 20 }
    else => turned(one.heading, 2)
  }
}

proof fn spokes_are_in_reach(ours: SpokeNumber, theirs: SpokeNumber) {
  spec is_in_reach = not are_far_apart(numbered_spoke(theirs), numbered_spoke(ours))
  claim is_in_reach

  // All 441 cases at once are too many for one search.
  prove if ours < 7 { is_in_reach } by { cases ours, theirs }
  prove if 7 <= ours < 14 { is_in_reach } by { cases ours, theirs }
  prove if 14 <= ours { is_in_reach } by { cases ours, theirs }
}

proof fn sides_from_a_corner_are_mates(one: Tile, i: CornerIndex, other: Tile, j: CornerIndex) {
  spec (ours, theirs) = (one.side(i), other.side(j))

  require not clash(one, other) or not clash(other, one)
  require ours.start == theirs.end() and theirs.heading == turned(ours.heading, 5)

  claim theirs == ours.mate()

  tile.neighbors_meet_exactly(other, j, :kite)
  if not clash(one, other) {
    shared_corners_can_meet(one, i, other, (j + 1) % 4)
  } else {
    // The corners can meet the other way round, and so they can this way.
    shared_corners_can_meet(other, (j + 1) % 4, one, i)
    meeting_is_mutual(other, (j + 1) % 4, one, i)
  }

  figures_match_their_sides(one, i, other, j)
  prove ours == theirs.mate()
  tile.mates_are_mutual(theirs)
}

proof fn figures_match_their_sides(one: Tile, i: CornerIndex, other: Tile, j: CornerIndex) {
  spec (ours, theirs) = (one.shape.corner(i), other.shape.corner(j))

  require can_meet(one, i, other, (j + 1) % 4)
  require turned(other.heading, theirs.side_turns) == turned(one.heading, ours.side_turns + 5)

  claim theirs.has_long_side == ours.has_long_side and theirs.is_marked != ours.is_marked
}

proof fn meeting_is_mutual(one: Tile, i: CornerIndex, other: Tile, j: CornerIndex) {
  require can_meet(one, i, other, j)
  claim can_meet(other, j, one, i)

  (ours, theirs) = (one.shape.corner(i), other.shape.corner(j))
  turns = turned(other.heading, theirs.side_turns - one.heading - ours.side_turns)
  prove turned(one.heading, ours.side_turns - other.heading - theirs.side_turns)
    == turned(0, -turns)
  meetings_are_listed_both_ways(ours, theirs, turns)
}

proof fn meetings_are_listed_both_ways(ours: Corner, theirs: Corner, turns: Heading) {
  claim if meetings[Int(ours)][Int(theirs)][turns] {
    meetings[Int(theirs)][Int(ours)][turned(0, -turns)]
  }
}
