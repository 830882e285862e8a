// The kite and the dart.
import json { Json }
import ../geometry/convex { Convex }
import ../geometry/point { Heading, Point, Spot, long_step, short_step, turned }

pub type Shape = kite | dart
Shape is Json

pub table Shape.other(self) -> Shape {
  :kite => :dart
  :dart => :kite
}

// The corners of each tile, clockwise from its tip. `angle` is in turns of 36°. The side that
// leaves a corner runs `side_turns` from the tile's heading. Every side has one marked end, and the
// painted arc crosses it farther from that end than from the other.
pub table Corner | angle: Int | side_turns: Int | has_long_side: Bool | is_marked: Bool {
  kite_tip       | 2          | -1              | true                | true
  kite_left      | 2          | 2               | false               | false
  kite_tail      | 4          | 3               | false               | true
  kite_right     | 2          | 6               | true                | false
  dart_tip       | 2          | -1              | true                | false
  dart_left      | 1          | 3               | false               | true
  dart_notch     | 6          | 2               | false               | false
  dart_right     | 1          | 6               | true                | true
}

pub type CornerIndex = Int where 0 <= it < 4

pub table Shape.corner(self, index: CornerIndex) -> Corner {
  :kite | 0 => :kite_tip
  :kite | 1 => :kite_left
  :kite | 2 => :kite_tail
  :kite | _ => :kite_right
  :dart | 0 => :dart_tip
  :dart | 1 => :dart_left
  :dart | 2 => :dart_notch
  :dart | _ => :dart_right
}

// A tile fits in a circle of radius 1 about its center, and its heading runs from its tip through
// that center.
pub data Tile { shape: Shape, center: Point, heading: Heading }
Tile is Json

pub fn Tile.new(shape: Shape, center: Point, heading: Heading) -> Tile {
  Tile { shape, center, heading }
}

pub fn Tile.corner(self, index: CornerIndex) -> Point {
  @center.plus(spoke(@shape, @heading, index))
}

pub fn Tile.corners(self) -> [Point; 4] { [@corner(0), @corner(1), @corner(2), @corner(3)] }

// The step from a tile's center to one of its corners.
pub table spoke(shape: Shape, heading: Heading, index: CornerIndex) -> Point {
  _     | _ | 0 => short_step(turned(heading, 5))
  _     | _ | 1 => short_step(turned(heading, -2))
  :kite | _ | 2 => long_step(heading).minus(short_step(heading))
  :dart | _ | 2 => point.origin
  _     | _ | _ => short_step(turned(heading, 2))
}

// A dart isn't convex, but the triangles on each side of a tile's axis are.
pub fn Tile.halves(self) -> [Convex; 2] {
  [tip, left, tail, right] = @corners()
  [Convex([tip, left, tail]), Convex([tip, tail, right])]
}

pub fn Tile.touches(self, shape: Convex) -> Bool { @halves().any(half => half.touches(shape)) }

// A spot that's well inside the tile, which a dart's center isn't.
pub fn Tile.middle(self) -> Spot { (@corner(0).spot() + @corner(2).spot() * 2.0) / 3.0 }

// This is rounded, so it's only for finding what's under a pointer.
pub fn Tile.covers(self, spot: Spot) -> Bool {
  [first, second, third, fourth] = @sides().map(side => side.faces(spot)) else panic("four sides")
  first and fourth and if @shape == :kite { second and third } else { second or third }
}

fn Side.faces(self, spot: Spot) -> Bool {
  (along, away) = (@end().spot() - @start.spot(), spot - @start.spot())
  along.x * away.y >= along.y * away.x
}

// One side of a tile, which has that tile on its right.
pub data Side { start: Point, heading: Heading, is_long: Bool, starts_marked: Bool }

pub fn Tile.side(self, index: CornerIndex) -> Side {
  corner = @shape.corner(index)
  Side {
    start: @corner(index),
    heading: turned(@heading, corner.side_turns),
    is_long: corner.has_long_side,
    starts_marked: corner.is_marked,
  }
}

pub fn Tile.sides(self) -> [Side; 4] { [@side(0), @side(1), @side(2), @side(3)] }

pub fn Side.end(self) -> Point {
  @start.plus(if @is_long { long_step(@heading) } else { short_step(@heading) })
}

// These are in an order that's the same for a side and its mate.
pub fn Side.ends(self) -> [Point; 2] {
  if @heading < 5 { [@start, @end()] } else { [@end(), @start] }
}

// The side that a neighbor needs, to lie against this one with their arcs joined.
pub fn Side.mate(self) -> Side {
  Side {
    start: @end(),
    heading: turned(@heading, 5),
    is_long: @is_long,
    starts_marked: not @starts_marked,
  }
}

// The one tile of this shape that has this side.
pub fn Side.tile(self, shape: Shape) -> Tile {
  index = side_index(@is_long, @starts_marked == shape.corner(0).is_marked)
  heading = turned(@heading, -shape.corner(index).side_turns)
  Tile(shape, @start.minus(spoke(shape, heading, index)), heading)
}

table side_index(is_long: Bool, starts_like_the_tip: Bool) -> CornerIndex {
  true  | true  => 0
  false | false => 1
  false | true  => 2
  true  | false => 3
}

pub spec fn Tile.has_side(self, side: Side) -> Bool {
  opaque
  @sides() returns _ and @sides().has(side)
}

// Whether this tile is on the left of the side, with its arc in the same place.
pub spec fn Tile.lies_against(self, side: Side) -> Bool {
  side.mate() returns _ and @has_side(side.mate())
}

// This is `has_side` again, as `a_side_gives_its_tile` shows, but worked out from the side.
pub spec fn Side.gives(self, tile: Tile) -> Bool {
  opaque

  @tile(tile.shape) returns _ and @tile(tile.shape) == tile
}

pub spec fn Side.has_mate_in(self, sides: [Side]) -> Bool {
  @mate() returns _ and sides.has(@mate())
}

// No gap creeps in: a tile's sides close up, and a neighbor shares both ends of a side exactly.
pub proof fn neighbors_meet_exactly(tile: Tile, index: CornerIndex, shape: Shape) {
  spec mate = tile.side(index).mate()
  claim mate.start == tile.corner((index + 1) % 4) and mate.end() == tile.corner(index)
  claim mate.tile(shape).sides().has(mate)
}

// So the kite and the dart that `Side.tile` gives are all the choices that a side has.
pub proof fn no_other_tile_has_the_side(tile: Tile, index: CornerIndex) {
  claim tile.side(index).tile(tile.shape) == tile
}

pub proof fn mates_are_mutual(side: Side) {
  claim side.mate().end() == side.start and side.mate().mate() == side
}

pub proof fn a_side_has_one_mate(side: Side) {
  require side.mate() returns _
  claim every other: Side {
    (other.mate() returns _ and other.mate() == side) == (other == side.mate())
  } by {
    mates_are_mutual(side)
    if other.mate() returns _ { mates_are_mutual(other) }
  }
}

pub proof fn no_tile_lies_against_itself(tile: Tile, side: Side) {
  claim not (tile.has_side(side) and tile.lies_against(side))
}

pub proof fn a_side_gives_its_tile(tile: Tile, side: Side) {
  require tile.sides() returns _
  claim tile.has_side(side) == side.gives(tile)

  if tile.sides().find(side) is some(index) {
    prove tile.side(index) == side
    no_other_tile_has_the_side(tile, index)
  }
}
