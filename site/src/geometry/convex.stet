// Whether two shapes touch, worked out exactly.
//
// Every side of a tile, a wall or a fountain's basin runs along one of five lines. A convex shape
// with such sides is what five bands have in common, one along each line, and two of those shapes
// are apart just when one pair of their bands is.
import ./golden { Golden }
import ./point { Point }

type Band { low: Golden, high: Golden }

pub type Convex { bands: List<Band> }

// The smallest such shape that holds these corners. Two corners make a line segment.
pub fn Convex.new(corners: [Point]) -> Convex {
  require not corners.is_empty()

  var bands = corners[0].offsets().map(offset => Band { low: offset, high: offset })
  for corner in corners[1..] {
    for line, offset in corner.offsets() {
      if offset.is_below(bands[line].low) { bands[line].low = offset }
      if bands[line].high.is_below(offset) { bands[line].high = offset }
    }
  }

  Convex { bands }
}

// Whether they have any point in common, even if it's only on their outlines.
pub fn Convex.touches(self, other: Convex) -> Bool {
  for line, band in @bands {
    facing = other.bands[line]
    if band.high.is_below(facing.low) or facing.high.is_below(band.low) { return false }
  }

  true
}

// Whether one reaches past the other's outline.
pub fn Convex.enters(self, other: Convex) -> Bool {
  for line, band in @bands {
    facing = other.bands[line]
    if not (facing.low.is_below(band.high) and band.low.is_below(facing.high)) { return false }
  }

  true
}
