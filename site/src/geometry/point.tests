import math { tau }

const phi = 1.618033988749895

fn direction(heading: Int) -> Spot {
  angle = F64(heading) * tau / 10.0
  Spot { x: angle.sin(), y: -angle.cos() }
}

test "steps have the right length and direction" (heading: Heading) {
  expect short_step(heading).spot().distance_to(direction(heading)) < 1e-12
  expect long_step(heading).spot().distance_to(direction(heading) * phi) < 1e-12
}

test "a walk that's repeated in five directions closes exactly" (walk: List<(Heading, Bool)>) {
  var place = origin
  for fifth in 0..5 {
    for (heading, is_long) in walk {
      way = turned(heading, 2 * fifth)
      place = place.plus(if is_long { long_step(way) } else { short_step(way) })
    }
  }

  expect place == origin
}

test "offsets agree with trigonometry" (a: i8, b: i8, c: i8, d: i8) {
  spot = Point(a, b, c, d).spot()
  for heading, offset in Point(a, b, c, d).offsets() {
    along = direction(heading)
    exact = (F64(offset.ones) + F64(offset.phis) * phi) * sin_36
    expect (exact - (along.x * spot.y - along.y * spot.x)).abs() < 1e-9
  }
}

test "a squared distance agrees with the drawing" (from: [i8; 4], to: [i8; 4]) {
  one = Point(from[0], from[1], from[2], from[3])
  other = Point(to[0], to[1], to[2], to[3])
  expect (one.squared_distance_to(other).sqrt() - one.spot().distance_to(other.spot())).abs() < 1e-9
}

test "any spot on a board has a point within a third of a short side, with small numbers" {
  for across in -150..=150 {
    for down in -150..=150 {
      spot = Spot { x: F64(across) * 0.137, y: F64(down) * 0.131 }
      found = spot.nearby_point()
      expect found.spot().distance_to(spot) < 0.33
      expect [found.a, found.b, found.c, found.d].all(number => number.abs() < 30)
    }
  }

  expect Spot { x: 0.0, y: -5.0 }.nearby_point() == Point(5, 0, 0, 0)
}
