// A bare side at the edge of the paving, and the two tiles that could go there.
import ./matching { agree, clash }
import ./tile { Shape, Side, Tile }

// `blocker` is the position in the paving of a tile that rules this one out, if any does.
pub data Candidate { tile: Tile, blocker: Size? }

pub spec fn Candidate.is_right_about(self, tiles: [Tile]) -> Bool {
  match @blocker {
    none => every laid in tiles { not clash(laid, @tile) }
    some(at) => at < tiles.size and clash(tiles[at], @tile)
  }
}

pub fn Candidate.new(tile: Tile, tiles: [Tile]) -> Candidate {
  claim result.tile == tile and result.is_right_about(tiles)

  // The newest tiles are the likeliest to be in the way.
  for at in reverse 0..tiles.size {
    if not agree(tiles[at], tile) { return Candidate { tile, blocker: at } }
  }

  Candidate { tile, blocker: none }
}

fn Candidate.after(self, earlier: [Tile], laid: Tile) -> Candidate {
  proved require @is_right_about(earlier)
  claim result.tile == @tile and result.is_right_about(earlier + [laid])

  if @blocker is not none or agree(laid, @tile) { return self }
  Candidate { tile: @tile, blocker: earlier.size }
}

// `side` is the side that a tile needs to have, to go here.
pub data Opening { side: Side, kite: Candidate, dart: Candidate }

pub spec fn Opening.is_right_about(self, tiles: [Tile]) -> Bool {
  opaque
  @side.tile(:kite) returns _
    and @kite.tile == @side.tile(:kite)
    and @kite.tile.shape == :kite
    and @kite.is_right_about(tiles)
    and @side.tile(:dart) returns _
    and @dart.tile == @side.tile(:dart)
    and @dart.tile.shape == :dart
    and @dart.is_right_about(tiles)
}

pub fn Opening.new(side: Side, tiles: [Tile]) -> Opening {
  claim result.side == side and result.is_right_about(tiles)

  Opening {
    side,
    kite: Candidate(side.tile(:kite), tiles),
    dart: Candidate(side.tile(:dart), tiles),
  }
}

// What becomes of the opening when a tile is laid after the `earlier` ones.
pub fn Opening.after(self, earlier: [Tile], laid: Tile) -> Opening {
  proved require @is_right_about(earlier)
  claim result.side == @side and result.is_right_about(earlier + [laid])

  Opening { side: @side, kite: @kite.after(earlier, laid), dart: @dart.after(earlier, laid) }
}

pub fn Opening.legal(self, shape: Shape) -> Tile? {
  candidate = if shape == :kite { @kite } else { @dart }
  if candidate.blocker is none { candidate.tile } else { none }
}

pub fn Opening.is_dead_end(self) -> Bool { @kite.blocker is not none and @dart.blocker is not none }

// Why a tile had to be laid: `side` needed one, and the tile at `blocker` ruled out the other
// shape.
pub data Reason { side: Side, blocker: Size }

pub fn Opening.forced(self) -> (Tile, Reason)? {
  match (@kite.blocker, @dart.blocker) {
    (none, some(blocker)) => (@kite.tile, Reason { side: @side, blocker })
    (some(blocker), none) => (@dart.tile, Reason { side: @side, blocker })
    else => none
  }
}

pub spec fn is_listed(openings: [Opening], side: Side) -> Bool {
  any opening in openings { opening.side == side }
}

// The openings that a tile doesn't fill, as they are once it's been laid.
pub fn still_open(openings: [Opening], earlier: [Tile], laid: Tile) -> List<Opening> {
  proved require every opening in openings { opening.is_right_about(earlier) }
  claim every kept in result { kept.is_right_about(earlier + [laid]) }
  claim every side: Side {
    is_listed(result, side) == (is_listed(openings, side) and not laid.has_side(side))
  }

  sides = laid.sides()
  var open = List<Opening>()
  for opening in openings {
    if not sides.has(opening.side) { open.push(opening.after(earlier, laid)) }
  }

  open
}

pub fn open_beside(edit openings: List<Opening>, bare: [Side], tiles: [Tile]) {
  proved require every opening in openings { opening.is_right_about(tiles) }
  claim every opening in openings { opening.is_right_about(tiles) }
  claim every side: Side {
    is_listed(openings, side) == (is_listed(old openings, side) or side.has_mate_in(bare))
  }

  for at, own in bare {
    invariant every side: Side {
      is_listed(openings, side) == (is_listed(old openings, side) or side.has_mate_in(bare[..at]))
    }

    openings.push(Opening(own.mate(), tiles))
    proof tile.a_side_has_one_mate(own)
  }
}
