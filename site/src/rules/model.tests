// A slow, plain account of the rules, for tests to compare with. It measures the drawing with
// floats, and knows nothing of the seven figures, the bands or the marked corners.
import ../geometry/point { Point, Spot, origin }
import ./tile { Shape, Side, Tile }

const phi = 1.618033988749895
const hair = 1e-7

fn outline(tile: Tile) -> List<Spot> { tile.corners().map(corner => corner.spot()) }

fn triangles(tile: Tile) -> List<List<Spot>> {
  spots = outline(tile)
  [[spots[0], spots[1], spots[2]], [spots[0], spots[2], spots[3]]]
}

fn has_dividing_side(triangle: [Spot], other: [Spot]) -> Bool {
  [0, 1, 2].any(i => {
    from = triangle[i]
    along = triangle[(i + 1) % 3] - from
    other.all(spot => along.x * (spot.y - from.y) - along.y * (spot.x - from.x) < hair)
  })
}

fn overlap(one: Tile, other: Tile) -> Bool {
  triangles(one).any(a => {
    triangles(other).any(b => not has_dividing_side(a, b) and not has_dividing_side(b, a))
  })
}

fn is_midway(spot: Spot, from: Spot, to: Spot) -> Bool {
  (before, after) = (from.distance_to(spot), spot.distance_to(to))
  before > hair and after > hair and before + after < from.distance_to(to) + hair
}

// Where the arcs cross a tile's sides, by the radii in Martin Gardner's column of January 1977.
pub fn arc_ends(tile: Tile) -> List<Spot> {
  spots = outline(tile)
  radii = if tile.shape == :kite { [1.0, 1.0 / phi] } else { [1.0 / phi, 1.0 / (phi * phi)] }
  [(0, 1), (0, 3), (2, 1), (2, 3)].map(((from, to)) => {
    spots[from] + (spots[to] - spots[from]) * (radii[from / 2] / spots[from].distance_to(spots[to]))
  })
}

// Whether a corner or an arc of `other` ends on a side of `one` where that has no arc to join it.
fn is_jarred(one: Tile, other: Tile) -> Bool {
  spots = outline(one)
  (outline(other) + arc_ends(other)).any(spot => {
    is_on_a_side = [0, 1, 2, 3].any(i => is_midway(spot, spots[i], spots[(i + 1) % 4]))
    is_joined =
      not outline(other).has(spot) and arc_ends(one).any(it => it.distance_to(spot) < hair)
    is_on_a_side and not is_joined
  })
}

// Penrose's own rule: tiles don't overlap, and they lie side to side with their arcs joined.
pub fn arcs_match(one: Tile, other: Tile) -> Bool {
  if one.center.spot().distance_to(other.center.spot()) > 4.0 { return true }
  not overlap(one, other) and not is_jarred(one, other) and not is_jarred(other, one)
}

// A dense scatter of points around the origin.
pub fn points_within(radius: F64) -> List<Point> {
  digits = List.filled_by(7.pow(4), n => Point(n % 7, n / 7 % 7, n / 49 % 7, n / 343))
  points = digits.map(point => point.minus(Point(3, 3, 3, 3)))
  points.filter(point => point.spot().distance_to(origin.spot()) < radius)
}

// All 80 ways to put a corner of a tile at this point.
pub fn tiles_at(corner: Point) -> List<Tile> {
  var tiles = List<Tile>()
  for shape in Shape.all {
    for heading in 0..10 {
      for spoke in Tile(shape, origin, heading).corners() {
        tiles.push(Tile(shape, corner.minus(spoke), heading))
      }
    }
  }

  tiles
}

pub fn degrees_filled(tiles: [Tile], corner: Point) -> Int {
  tiles.sum(tile => {
    index = tile.corners().find(corner) else return 0
    if tile.shape == :kite { [72, 72, 144, 72][index] } else { [72, 36, 216, 36][index] }
  })
}

// Every ring of tiles that closes a corner at the origin, found by trying them all.
pub const rings = rings_from([], tiles_at(origin))

fn rings_from(begun: [Tile], spares: [Tile]) -> List<List<Tile>> {
  if degrees_filled(begun, origin) == 360 { return [begun] }

  var found = List<List<Tile>>()
  for i, next in spares {
    found.append(rings_from(begun + [next], spares[i + 1..].filter(it => arcs_match(it, next))))
  }

  found
}

// The rings that could close this corner, given the tiles that are at it already.
pub fn ways_to_close(tiles: [Tile], corner: Point) -> List<List<Tile>> {
  present = tiles.filter(tile => tile.corners().has(corner))
  moved = present.map(tile => Tile { ..tile, center: tile.center.minus(corner) })
  fitting = rings.filter(ring => moved.all(tile => ring.has(tile)))
  fitting.map(ring => ring.map(tile => Tile { ..tile, center: tile.center.plus(corner) }))
}

// A tile is legal if it matches every other, and each of its corners can still be closed.
pub fn is_legal(tiles: [Tile], tile: Tile) -> Bool {
  near = tiles.filter(other => other.center.spot().distance_to(tile.center.spot()) < 4.0)
  near.all(other => arcs_match(other, tile))
    and tile.corners().all(corner => not ways_to_close(near + [tile], corner).is_empty())
}

// This is positive if the spot is on the inner side of a clockwise outline's edge.
fn depth(corners: [Spot], edge: Int, spot: Spot) -> F64 {
  (from, to) = (corners[edge], corners[(edge + 1) % corners.size])
  (along, away) = (to - from, spot - from)
  (along.x * away.y - along.y * away.x) / from.distance_to(to)
}

pub fn encloses(corners: [Spot], spot: Spot) -> Bool {
  for edge in 0..corners.size {
    if depth(corners, edge, spot) < 0.0 { return false }
  }

  true
}

pub fn covers(tile: Tile, spot: Spot) -> Bool {
  tile.center.spot().distance_to(spot) < 2.0 and triangles(tile).any(it => encloses(it, spot))
}

// Whether a tile has any point in common with a convex outline.
pub fn touches(tile: Tile, corners: [Spot]) -> Bool {
  triangles(tile)
    .any(it => not is_beyond_an_edge(it, corners) and not is_beyond_an_edge(corners, it))
}

fn is_beyond_an_edge(spots: [Spot], corners: [Spot]) -> Bool {
  for edge in 0..corners.size {
    if spots.all(spot => depth(corners, edge, spot) < -hair) { return true }
  }

  false
}

// How far along a line, from 0 to 1, it comes into a convex room and leaves it again.
fn stretch_in(room: [Point], from: Spot, to: Spot) -> (F64, F64)? {
  corners = room.map(corner => corner.spot())
  var comes = 0.0, leaves = 1.0
  for edge in 0..corners.size {
    (first, last) = (depth(corners, edge, from), depth(corners, edge, to))
    if first < 0.0 and last < 0.0 { return none }
    if first < 0.0 { comes = max(comes, first / (first - last)) }
    if last < 0.0 { leaves = min(leaves, first / (first - last)) }
  }

  (comes, leaves)
}

// A side is inside the walls if some stretch of it has floor on both hands. Those may be in
// different rooms, so a side that runs along a seam counts.
fn is_inside(rooms: [List<Point>], side: Side) -> Bool {
  (from, to) = (side.start.spot(), side.end().spot())
  nudge = Spot { x: from.y - to.y, y: to.x - from.x } * hair
  left = rooms.filter_map(room => stretch_in(room, from - nudge, to - nudge))
  right = rooms.filter_map(room => stretch_in(room, from + nudge, to + nudge))
  left.any(one => right.any(other => min(one.1, other.1) - max(one.0, other.0) > 100.0 * hair))
}

// The sides inside the walls that have a tile on just one hand, from the oldest tile's on.
pub fn bare_sides(rooms: [List<Point>], tiles: [Tile]) -> List<Side> {
  sides = tiles.flat_map(tile => tile.sides())
  ends = Set.of(sides.map(side => (side.start, side.end())))
  sides.filter(side => not ends.has((side.end(), side.start)) and is_inside(rooms, side))
}

// The legal tiles, out of all that could be put along a bare side with the arcs matched or not.
pub fn fits_along(tiles: [Tile], bare: Side) -> List<Tile> {
  tiles_at(bare.start).filter(tile => {
    tile.sides().any(side => side.start == bare.end() and side.end() == bare.start)
      and is_legal(tiles, tile)
  })
}
