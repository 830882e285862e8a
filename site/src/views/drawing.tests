import ../rules/model

test "the arcs are painted where the model of the rules has them" (shape: Shape) {
  ends = model.arc_ends(upright(shape)).map(pair)
  expect tip_arc(shape).starts_with("M{ends[0]}A") and tip_arc(shape).ends_with(" {ends[1]}")
  expect tail_arc(shape).starts_with("M{ends[3]}A") and tail_arc(shape).ends_with(" {ends[2]}")
}

expect outlines([upright(:kite)]) == "M0.000 1.000L-0.951 -0.309L0.000 -0.618L0.951 -0.309Z"
expect placement(Tile(:dart, Point(2, 0, 1, 0), 3)) == "translate(0.951 -2.309) rotate(108)"
