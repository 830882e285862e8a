// Turns exact shapes into SVG. A tile's short side is one unit long.
import ../geometry/point { Point, Spot, origin }
import ../rules/tile { Shape, Tile }

const phi = 1.618033988749895

fn pair(spot: Spot) -> Text { "{spot.x.to_fixed(3)} {spot.y.to_fixed(3)}" }

pub fn outline(corners: [Point]) -> Text {
  "M{corners.map(corner => pair(corner.spot())).join("L")}Z"
}

pub fn outlines(tiles: [Tile]) -> Text { tiles.map(tile => outline(tile.corners())).join("") }

pub fn floor_plan(rooms: [List<Point>]) -> Text { rooms.map(room => outline(room)).join("") }

pub fn moved_to(spot: Spot) -> Text { "translate({pair(spot)})" }

// Puts a drawing of `upright(tile.shape)` where the tile lies.
pub fn placement(tile: Tile) -> Text {
  "{moved_to(tile.center.spot())} rotate({36 * tile.heading})"
}

pub fn upright(shape: Shape) -> Tile { Tile(shape, origin, 0) }

// The arc about a tile's tip, which crosses its long sides.
pub fn tip_arc(shape: Shape) -> Text {
  [tip, left, _, right] = upright(shape).corners()
  arc(tip, left, right, if shape == :kite { 1.0 } else { 1.0 / phi })
}

// The arc about a kite's tail or a dart's notch, which crosses its short sides.
pub fn tail_arc(shape: Shape) -> Text {
  [_, left, tail, right] = upright(shape).corners()
  match shape {
    :kite => arc(tail, right, left, 1.0 / phi)
    :dart => arc(tail, right, left, 1.0 - 1.0 / phi, is_large: true)
  }
}

// It goes clockwise about `corner`, from the side that leads to `first` to the one for `last`.
fn arc(corner: Point, first: Point, last: Point, radius: F64, is_large: Bool = false) -> Text {
  (from, to) = (toward(corner, first, radius), toward(corner, last, radius))
  size = radius.to_fixed(3)
  "M{pair(from)}A{size} {size} 0 {if is_large { 1 } else { 0 }} 1 {pair(to)}"
}

fn toward(from: Point, to: Point, distance: F64) -> Spot {
  (start, end) = (from.spot(), to.spot())
  start + (end - start) * (distance / start.distance_to(end))
}

// The rectangle that shows a whole courtyard, with room for its wall.
pub data Frame { left: F64, top: F64, width: F64, height: F64 }

pub fn Frame.around(rooms: [List<Point>]) -> Frame {
  margin = 1.1
  var left = 0.0, right = 0.0, top = 0.0, bottom = 0.0
  for room in rooms {
    for corner in room {
      spot = corner.spot()
      left = min(left, spot.x - margin)
      right = max(right, spot.x + margin)
      top = min(top, spot.y - margin)
      bottom = max(bottom, spot.y + margin)
    }
  }

  Frame { left, top, width: right - left, height: bottom - top }
}

pub fn Frame.view_box(self) -> Text {
  [@left, @top, @width, @height].map(number => number.to_fixed(3)).join(" ")
}
