// Exact points. Every corner of the paving is a whole number of steps from the origin.
import json { Json }
import ./golden { Golden }

// One of ten directions, in turns of 36° clockwise from the top of the page.
pub type Heading = Int where 0 <= it < 10

pub fn turned(heading: Heading, turns: Int) -> Heading { (heading + turns).floor_mod(10) }

// The point that's `a` unit steps along heading 0, `b` along 1, `c` along 2 and `d` along 3. The
// other six steps are sums of those four, and a point has just one such spelling, so `==` says
// whether two corners are in the same place.
pub data Point { a: Int = 0, b: Int = 0, c: Int = 0, d: Int = 0 }
Point is Json

pub const origin = Point {}

pub fn Point.new(a: Int, b: Int, c: Int, d: Int) -> Point { Point { a, b, c, d } }

pub fn Point.plus(self, other: Point) -> Point {
  Point(@a + other.a, @b + other.b, @c + other.c, @d + other.d)
}

pub fn Point.minus(self, other: Point) -> Point {
  Point(@a - other.a, @b - other.b, @c - other.c, @d - other.d)
}

pub fn Point.scaled(self, factor: Int) -> Point {
  Point(@a * factor, @b * factor, @c * factor, @d * factor)
}

// A step of length 1, which is a tile's short side.
pub table short_step(heading: Heading) -> Point {
  0    => Point(1, 0, 0, 0)
  1    => Point(0, 1, 0, 0)
  2    => Point(0, 0, 1, 0)
  3    => Point(0, 0, 0, 1)
  4    => Point(-1, 1, -1, 1)
  5    => Point(-1, 0, 0, 0)
  6    => Point(0, -1, 0, 0)
  7    => Point(0, 0, -1, 0)
  8    => Point(0, 0, 0, -1)
  else => Point(1, -1, 1, -1)
}

// A step of length φ, which is a tile's long side.
pub fn long_step(heading: Heading) -> Point {
  short_step(turned(heading, -1)).plus(short_step(turned(heading, 1)))
}

// How far the point is to the right of the line that runs through the origin along each of the
// headings 0 to 4, in units of sin 36°.
pub fn Point.offsets(self) -> [Golden; 5] {
  [
    Golden { ones: @b, phis: @c + @d },
    Golden { ones: @c - @a, phis: @d },
    Golden { ones: @d - @b, phis: -@a },
    Golden { ones: -@c, phis: -@a - @b },
    Golden { ones: -@a - @d, phis: -@b - @c },
  ]
}

// A rounded place on the page, where y grows downward. No tile's corner is ever made from one.
pub data Spot { x: F64, y: F64 }
pub Spot is vector

const cos_36 = 0.8090169943749475
const sin_36 = 0.5877852522924731
const cos_72 = 0.30901699437494745
const sin_72 = 0.9510565162951535

pub fn Point.spot(self) -> Spot {
  Spot {
    x: F64(@b) * sin_36 + F64(@c + @d) * sin_72,
    y: F64(@d - @c) * cos_72 - F64(@b) * cos_36 - F64(@a),
  }
}

// Points lie as close together as you like, so this picks from those that have small numbers. One
// is always within a third of a short side.
pub fn Spot.nearby_point(self) -> Point {
  var options = List<Point>()
  for b in [0, 1, -1] {
    column = whole((@x - F64(b) * sin_36) / sin_72)
    for lean in [0, 1, -1] {
      c = column / 2 + lean
      level = Point(0, b, c, column - c)
      options.push(Point { ..level, a: whole(level.spot().y - @y) })
    }
  }

  options.min_by(option => option.spot().distance_to(self)) else panic("there are nine")
}

fn whole(number: F64) -> Int { number.round().to_int() else panic("it's on the board") }

// This subtracts before it rounds, so it's as accurate far from the origin as near it. A rush calls
// it for most pairs of tiles, and is slower if it goes through `minus` and `spot`.
pub fn Point.squared_distance_to(self, other: Point) -> F64 {
  squared_length(F64(other.a - @a), F64(other.b - @b), F64(other.c - @c), F64(other.d - @d))
}

fn squared_length(a: F64, b: F64, c: F64, d: F64) -> F64 {
  across = b * sin_36 + (c + d) * sin_72
  down = (d - c) * cos_72 - b * cos_36 - a
  across * across + down * down
}

pub fn Spot.distance_to(self, other: Spot) -> F64 {
  (across, down) = (other.x - @x, other.y - @y)
  (across * across + down * down).sqrt()
}
