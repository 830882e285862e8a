import ./point { Heading, long_step, origin, short_step, turned }

// A slice of a decagon, with its point at the origin.
fn slice(heading: Heading) -> Convex {
  Convex([origin, long_step(heading), long_step(turned(heading, 1))])
}

test "slices of a decagon all touch, and none enters another" (one: Heading, other: Heading) {
  expect slice(one).touches(slice(other))
  expect slice(one).enters(slice(other)) == (one == other)
}

test "a segment can cross a shape, run along it or miss it" (heading: Heading) {
  crossing = Convex([long_step(turned(heading, -1)), long_step(turned(heading, 2))])
  expect crossing.enters(slice(heading))

  along = Convex([short_step(heading), short_step(heading).scaled(3)])
  expect along.touches(slice(heading)) and not along.enters(slice(heading))

  beyond = Convex([short_step(heading).scaled(2), short_step(heading).scaled(3)])
  expect not beyond.touches(slice(heading))
}
