// The tiles on the ground, and the rush of forced tiles that follows each choice.
import ../geometry/convex { Convex }
import ./matching { clash }
import ./opening { Candidate, Opening, Reason }
import ./tile { Shape, Side, Tile }

pub type Paving {
  rooms: List<Convex>,  // Tiles are laid against the sides that enter one of these.
  pub readonly tiles: List<Tile> = [],  // These are in the order that they were laid.
  pub readonly reasons: List<Reason?> = [],  // A tile has one if it was laid automatically.
  pub readonly openings: List<Opening> = [],
}
  claim all_agree(@tiles)
  claim @reasons.size == @tiles.size
  // Each automatic tile was forced by one that had been laid before it.
  claim every at in 0..@tiles.size {
    if @reasons[at] is some(reason) {
      reason.blocker < at and is_forced(@tiles, @tiles[at], reason)
    }
  }
  claim every opening in @openings { opening.is_right_about(@tiles) }

spec fn all_agree(tiles: [Tile]) -> Bool {
  every later in 0..tiles.size {
    every earlier in 0..later { not clash(tiles[earlier], tiles[later]) }
  }
}

// A tile is forced if the other shape, at the same side, is ruled out by a tile that's there.
spec fn is_forced(tiles: [Tile], tile: Tile, reason: Reason) -> Bool {
  tile == reason.side.tile(tile.shape)
    and reason.blocker < tiles.size
    and clash(tiles[reason.blocker], reason.side.tile(tile.shape.other()))
}

spec fn is_legal(tiles: [Tile], tile: Tile) -> Bool {
  every laid in tiles { not clash(laid, tile) }
}

// No opening has just one legal tile.
spec fn Paving.is_settled(self) -> Bool {
  every opening in @openings {
    is_legal(@tiles, opening.side.tile(:kite)) == is_legal(@tiles, opening.side.tile(:dart))
  }
}

pub fn Paving.new(take rooms: List<Convex>) -> Paving { Paving { rooms } }

pub fn Paving.laid_by_hand(self) -> Int { @reasons.count(reason => reason is none) }

// Lays a tile and all that it forces. Returns false if the tile isn't legal.
pub fn Paving.place(edit self, tile: Tile) -> Bool {
  claim result == is_legal(old @tiles, tile)
  claim if not result { identical(self, old self) }
  claim if result {
    @tiles.size > old @tiles.size and @tiles[old @tiles.size] == tile
  }

  claim every at in 0..old @tiles.size { @tiles[at] == (old @tiles)[at] }

  // Every tile after that first one is forced, and the rush doesn't stop early.
  claim if result { @laid_by_hand() == old @laid_by_hand() + 1 }
  claim if result { @is_settled() }

  if Candidate(tile, @tiles).blocker is not none { return false }
  @lay(tile, none)
  while @next_forced() is some((forced, reason)) { @lay(forced, reason) }

  true
}

// The oldest opening goes first, so a rush spreads outward from its choice.
fn Paving.next_forced(self) -> (Tile, Reason)? {
  claim if result is some((tile, reason)) {
    is_legal(@tiles, tile) and is_forced(@tiles, tile, reason)
  }

  claim if result is none { @is_settled() }

  opening = try @openings.first_where(it => it.forced() is not none)
  opening.forced()
}

fn Paving.lay(edit self, tile: Tile, reason: Reason?) {
  proved require is_legal(@tiles, tile)
  proved require if reason is some(given) { is_forced(@tiles, tile, given) }
  claim @tiles == old @tiles + [tile] and @reasons == old @reasons + [reason]

  sides = tile.sides()
  bare = sides.filter(side => @needs_neighbor(side))
  var openings = List<Opening>()
  for opening in @openings {
    invariant every kept in openings { kept.is_right_about(@tiles + [tile]) }

    if not sides.has(opening.side) { openings.push(opening.after(@tiles, tile)) }
  }

  @tiles.push(tile)
  @reasons.push(reason)
  for side in bare {
    invariant every kept in openings { kept.is_right_about(@tiles) }

    openings.push(Opening(side.mate(), @tiles))
  }

  @openings = openings
}

// A new tile's side needs no neighbor if it fills an opening, or if it's under the wall.
fn Paving.needs_neighbor(self, side: Side) -> Bool {
  if @openings.any(opening => opening.side == side) { return false }
  line = Convex([side.start, side.end()])
  @rooms.any(room => line.enters(room))
}

// The legal places for a tile of this shape at the edge of the paving, each listed once.
pub fn Paving.places(self, shape: Shape) -> List<Tile> {
  var found = List<Tile>()
  for opening in @openings {
    if opening.legal(shape) is some(tile) and not found.has(tile) { found.push(tile) }
  }

  found
}

// The sides where neither tile is legal. Matching the arcs doesn't always avoid these.
pub fn Paving.dead_ends(self) -> List<Side> {
  @openings.filter(opening => opening.is_dead_end()).map(opening => opening.side)
}
