// Why a paving's claims still hold after one more tile, and what its openings say about it.
part of paving

spec fn Paving.leaves_bare(self, laid: Tile, bare: [Side]) -> Bool {
  every side: Side {
    bare.has(side)
      == (laid.has_side(side) and not is_listed(@openings, side) and is_inside(@rooms, side.ends()))
  }
}

proof fn what_a_tile_leaves_bare(paving: Paving, laid: Tile, kept: [Opening], bare: [Side]) {
  require is_legal(paving.tiles, laid) and paving.leaves_bare(laid, bare)
  require every side: Side {
    is_listed(kept, side) == (is_listed(paving.openings, side) and not laid.has_side(side))
  }

  claim every side: Side {
    is_wanted(paving.rooms, paving.tiles + [laid], side)
      == (is_listed(kept, side) or side.has_mate_in(bare))
  } by {
    what_becomes_of_a_side(paving.rooms, paving.tiles, laid, side)
  }
}

proof fn what_becomes_of_a_side(rooms: [Convex], tiles: [Tile], laid: Tile, side: Side) {
  require is_legal(tiles, laid)
  claim is_wanted(rooms, tiles + [laid], side)
    == ((is_wanted(rooms, tiles, side) and not laid.has_side(side))
      or (laid.lies_against(side)
        and is_inside(rooms, side.ends())
        and not is_wanted(rooms, tiles, side.mate())))

  if laid.lies_against(side) {
    mates_are_mutual(side)
    tile.no_tile_lies_against_itself(laid, side)
    prove side.mate().ends() == side.ends()
    prove every earlier in tiles { not earlier.has_side(side.mate()) } by {
      matching.tiles_with_the_same_side_clash(earlier, laid, side.mate())
    }
  }
}

proof fn earlier_reasons_still_hold(paving: Paving, laid: Tile, reason: Reason?) {
  require if reason is some(given) { is_forced(paving.rooms, paving.tiles, laid, given) }
  claim all_forced(paving.rooms, paving.tiles + [laid], paving.reasons + [reason])

  prove every at in 0..=paving.tiles.size { (paving.tiles + [laid])[..at] == paving.tiles[..at] }
}

proof fn blockers_say_what_fits(paving: Paving) {
  claim every opening in paving.openings {
    (opening.kite.blocker is none) == paving.fits(opening.side, :kite)
      and (opening.dart.blocker is none) == paving.fits(opening.side, :dart)
  } by {
    blockers_are_right(paving, opening)
  }
}

proof fn blockers_are_right(paving: Paving, opening: Opening) {
  require opening.is_right_about(paving.tiles)
  claim (opening.kite.blocker is none) == paving.fits(opening.side, :kite)
  claim (opening.dart.blocker is none) == paving.fits(opening.side, :dart)
}

spec fn is_offered(openings: [Opening], shape: Shape, tile: Tile) -> Bool {
  any opening in openings { opening.legal(shape) == tile }
}

proof fn what_an_opening_offers(paving: Paving, opening: Opening, shape: Shape, held: Tile) {
  require opening.is_right_about(paving.tiles)
  claim (opening.legal(shape) == held)
    == (held.shape == shape and paving.allows(held) and opening.side.gives(held))
}

proof fn openings_offer_every_place(paving: Paving, shape: Shape, held: Tile) {
  claim is_offered(paving.openings, shape, held)
    == (held.shape == shape and paving.has_place_for(held))

  prove every opening in paving.openings {
    (opening.legal(shape) == held)
      == (held.shape == shape and paving.allows(held) and opening.side.gives(held))
  } by {
    what_an_opening_offers(paving, opening, shape, held)
  }
}
