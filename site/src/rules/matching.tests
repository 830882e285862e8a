import ../geometry/point { Heading, Point, origin }
import ./model
import ./tile { Shape }

test "matching the arcs leaves seven ways to close a corner" {
  // The sun and the star have two orientations each, and the other five figures have ten.
  expect model.rings.size == 2 * 2 + 5 * 10
  expect figures.all(figure => figure.sum(corner => corner.angle) == 10)
}

test "a kite can't sit in a dart's notch, to make the rhombus that would repeat" {
  dart = Tile(:dart, origin, 0)
  kite = Tile(:kite, Point(0, 0, 1, -1), 5)
  expect kite.corners().count(corner => dart.corners().has(corner)) == 3
  expect not agree(dart, kite)
}

test "nearby tiles agree just when the model says so" {
  first = Tile(each(Shape.kite, Shape.dart), Point(2, -1, 0, 3), each(0, 3))

  // These are the tiles at its corners, and at the corners of its possible neighbors.
  var corners = Set.of(first.corners())
  for side in first.sides() {
    for shape in Shape.all {
      for corner in side.mate().tile(shape).corners() { corners.add(corner) }
    }
  }

  for corner in corners {
    for second in model.tiles_at(corner) {
      expect agree(first, second) == model.is_legal([first], second)
      expect agree(first, second) == agree(second, first)
    }
  }
}

fn expect_closable(begun: [Tile], spares: [Tile]) {
  expect not model.ways_to_close(begun, origin).is_empty()
  for i, next in spares {
    expect_closable(begun + [next], spares[i + 1..].filter(it => agree(it, next)))
  }
}

// This is why it's enough to compare tiles two at a time.
test "any tiles at a corner that agree in pairs can be closed into a ring" {
  expect_closable([], model.tiles_at(origin))
}

// Where two ends of a paving meet, their tiles can lie at any offset, with no corner in common.
test "tiles that are out of step agree just when the model says so" {
  first = Tile(each(Shape.kite, Shape.dart), origin, 0)
  for center in model.points_within(2.3) {
    for shape in Shape.all {
      for heading in 0..10 {
        second = Tile(shape, center, heading)
        expect agree(first, second) == model.is_legal([first], second)
      }
    }
  }
}

test "rounding doesn't let tiles overlap far from the origin" (shape: Shape, heading: Heading) {
  far = Point(18_014_398_509_481_986, 0, 0, 0)
  first = Tile(shape, origin, heading)
  for second in model.tiles_at(first.corner(0)) {
    moved = Tile { ..second, center: second.center.plus(far) }
    expect agree(Tile(shape, far, heading), moved) == agree(first, second)
  }
}
