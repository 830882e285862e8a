import math { tau }

const phi = 1.618033988749895

// The angle inside a tile at one of its corners, in degrees, measured from the drawing.
fn degrees_at(tile: Tile, index: CornerIndex) -> F64 {
  here = tile.corner(index).spot()
  next = tile.corner((index + 1) % 4).spot() - here
  previous = tile.corner((index + 3) % 4).spot() - here
  degrees = ((previous.y.atan2(previous.x) - next.y.atan2(next.x)) * 360.0 / tau).round()
  if degrees < 0.0 { degrees + 360.0 } else { degrees }
}

test "the tiles have Penrose's angles" (heading: Heading) {
  kite = Tile(:kite, Point(3, -1, 4, 1), heading)
  dart = Tile(:dart, Point(3, -1, 4, 1), heading)
  expect [0, 1, 2, 3].map(index => degrees_at(kite, index)) == [72.0, 72.0, 144.0, 72.0]
  expect [0, 1, 2, 3].map(index => degrees_at(dart, index)) == [72.0, 36.0, 216.0, 36.0]
}

test "the table of corners describes the tiles" (
  shape: Shape,
  heading: Heading,
  index: CornerIndex,
) {
  tile = Tile(shape, Point(3, -1, 4, 1), heading)
  expect degrees_at(tile, index) == 36.0 * F64(shape.corner(index).angle)

  length = tile.corner(index).spot().distance_to(tile.corner((index + 1) % 4).spot())
  expect (length - [phi, 1.0, 1.0, phi][index]).abs() < 1e-9
  expect tile.corner(index).spot().distance_to(tile.center.spot()) < 1.0 + 1e-9
}
