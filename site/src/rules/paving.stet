// The tiles on the ground, and the rush of forced tiles that follows each choice.
import ../geometry/convex { Convex }
import ../geometry/point { Point }
import ./matching { clash }
import ./opening { Candidate, Opening, Reason, is_listed, open_beside, still_open }
import ./tile { Shape, Side, Tile, mates_are_mutual }

part proofs/paving

pub type Paving {
  pub readonly rooms: List<Convex>,  // Tiles are laid against the sides that enter one of these.
  pub readonly tiles: List<Tile> = [],  // These are in the order that they were laid.
  pub readonly reasons: List<Reason?> = [],  // A tile has one if it was laid automatically.
  pub readonly openings: List<Opening> = [],
}
  claim all_agree(@tiles)
  claim @reasons.size == @tiles.size
  claim all_forced(@rooms, @tiles, @reasons)
  claim every opening in @openings { opening.is_right_about(@tiles) }
  // The openings are the bare sides, with none missing and none left over.
  claim every side: Side {
    is_listed(@openings, side) == is_wanted(@rooms, @tiles, side)
  }

// Whether a tile that had this side would cover a bare one: the side is inside the walls, a tile
// lies against it, and no tile has it yet.
spec fn is_wanted(rooms: [Convex], tiles: [Tile], side: Side) -> Bool {
  opaque

  (any tile in tiles { tile.lies_against(side) })
    and (every tile in tiles { not tile.has_side(side) })
    and is_inside(rooms, side.ends())
}

spec fn is_inside(rooms: [Convex], ends: [Point; 2]) -> Bool {
  opaque

  enters_a_room(rooms, ends) returns _ and enters_a_room(rooms, ends)
}

spec fn all_agree(tiles: [Tile]) -> Bool {
  every later in 0..tiles.size {
    every earlier in 0..later { not clash(tiles[earlier], tiles[later]) }
  }
}

// Each automatic tile was forced by the tiles that had been laid before it.
spec fn all_forced(rooms: [Convex], tiles: [Tile], reasons: [Reason?]) -> Bool {
  require reasons.size == tiles.size

  every at in 0..tiles.size {
    if reasons[at] is some(reason) { is_forced(rooms, tiles[..at], tiles[at], reason) }
  }
}

// A tile is forced if it fills a bare side, where a tile that's there rules out the other shape.
spec fn is_forced(rooms: [Convex], tiles: [Tile], tile: Tile, reason: Reason) -> Bool {
  opaque

  is_wanted(rooms, tiles, reason.side)
    and tile == reason.side.tile(tile.shape)
    and reason.blocker < tiles.size
    and clash(tiles[reason.blocker], reason.side.tile(tile.shape.other()))
}

spec fn is_legal(tiles: [Tile], tile: Tile) -> Bool {
  every laid in tiles { not clash(laid, tile) }
}

// A tile that had this side would cover a bare one.
pub spec fn Paving.wants(self, side: Side) -> Bool { is_wanted(@rooms, @tiles, side) }

pub spec fn Paving.allows(self, tile: Tile) -> Bool { is_legal(@tiles, tile) }

// The tile of this shape that has this side is legal.
pub spec fn Paving.fits(self, side: Side, shape: Shape) -> Bool {
  opaque

  side.tile(shape) returns _ and @allows(side.tile(shape))
}

// The tile is legal, and lies against a bare side.
pub spec fn Paving.has_place_for(self, tile: Tile) -> Bool {
  opaque

  @allows(tile) and any side: Side { @wants(side) and side.gives(tile) }
}

pub spec fn Paving.is_dead_end(self, side: Side) -> Bool {
  opaque

  @wants(side) and not @fits(side, :kite) and not @fits(side, :dart)
}

// No bare side has just one legal tile.
pub spec fn Paving.is_settled(self) -> Bool {
  opaque

  every side: Side {
    if @wants(side) { @fits(side, :kite) == @fits(side, :dart) }
  }
}

// This is the earlier paving, then the tile, and after that only forced tiles.
pub spec fn Paving.follows(self, earlier: Paving, tile: Tile) -> Bool {
  at = earlier.tiles.size
  @rooms == earlier.rooms
    and @tiles.size > at
    and @tiles[..at] == earlier.tiles
    and @reasons[..at] == earlier.reasons
    and @tiles[at] == tile
    and @reasons[at] is none
    and every later in at + 1..@reasons.size { @reasons[later] is not none }
}

pub fn Paving.new(take rooms: List<Convex>) -> Paving { Paving { rooms } }

pub fn Paving.laid_by_hand(self) -> Int { @reasons.count(reason => reason is none) }

// Lays a tile and all that it forces. Returns false if the tile isn't legal.
pub fn Paving.place(edit self, tile: Tile) -> Bool {
  claim result == (old self).allows(tile)
  claim if result { @follows(old self, tile) } else { identical(self, old self) }
  claim if result { @laid_by_hand() == old @laid_by_hand() + 1 }

  // The rush doesn't stop early.
  claim if result { @is_settled() }

  if Candidate(tile, @tiles).blocker is not none { return false }
  @lay(tile, none)
  while @next_forced() is some((forced, reason)) { @lay(forced, reason) }

  true
}

// The oldest opening goes first, so a rush spreads outward from its choice.
fn Paving.next_forced(self) -> (Tile, Reason)? {
  claim if result is some((tile, reason)) {
    is_legal(@tiles, tile) and is_forced(@rooms, @tiles, tile, reason)
  }

  claim if result is none { @is_settled() }

  proof blockers_say_what_fits(self)
  opening = try @openings.first_where(it => it.forced() is not none)
  opening.forced()
}

fn Paving.lay(edit self, tile: Tile, reason: Reason?) {
  proved require is_legal(@tiles, tile)
  proved require if reason is some(given) { is_forced(@rooms, @tiles, tile, given) }
  claim @tiles == old @tiles + [tile] and @reasons == old @reasons + [reason]

  bare = @bare_sides_of(tile)
  var openings = still_open(@openings, @tiles, tile)
  proof what_a_tile_leaves_bare(self, tile, openings, bare)
  proof earlier_reasons_still_hold(self, tile, reason)

  @tiles.push(tile)
  @reasons.push(reason)
  open_beside(edit openings, bare, @tiles)
  @openings = openings
}

fn Paving.bare_sides_of(self, tile: Tile) -> List<Side> {
  claim @leaves_bare(tile, result)

  tile.sides().filter(side => @needs_neighbor(side))
}

// A new tile's side needs no neighbor if it fills an opening, or if it's under the wall.
fn Paving.needs_neighbor(self, side: Side) -> Bool {
  claim result == (not is_listed(@openings, side) and is_inside(@rooms, side.ends()))

  not @openings.any(opening => opening.side == side) and enters_a_room(@rooms, side.ends())
}

fn enters_a_room(rooms: [Convex], ends: [Point; 2]) -> Bool {
  line = Convex(ends)
  rooms.any(room => line.enters(room))
}

// The legal places for a tile of this shape at the edge of the paving, each listed once.
pub fn Paving.places(self, shape: Shape) -> List<Tile> {
  claim every tile: Tile {
    result.has(tile) == (tile.shape == shape and @has_place_for(tile))
  }

  var found = List<Tile>()
  for at, opening in @openings {
    invariant every tile: Tile { found.has(tile) == is_offered(@openings[..at], shape, tile) }

    if opening.legal(shape) is some(tile) and not found.has(tile) { found.push(tile) }
  }

  prove every tile: Tile {
    is_offered(@openings, shape, tile) == (tile.shape == shape and @has_place_for(tile))
  } by {
    openings_offer_every_place(self, shape, tile)
  }

  found
}

// The sides where neither tile is legal. Matching the arcs doesn't always avoid these.
pub fn Paving.dead_ends(self) -> List<Side> {
  claim every side: Side { result.has(side) == @is_dead_end(side) }

  proof blockers_say_what_fits(self)
  @openings.filter(opening => opening.is_dead_end()).map(opening => opening.side)
}
