// A fountain, and whether the paving has reached it.
import ../geometry/convex { Convex }
import ../geometry/point { Point, Spot }
import ./courtyard { basin }
import ./tile { Tile }

// `reached_at` is the position in the paving of the first tile that touched its basin.
pub data Fountain { place: Point, reached_at: Size? = none }

pub spec fn Fountain.is_right_about(self, tiles: [Tile]) -> Bool {
  opaque

  match @reached_at {
    none => not is_reached(@place, tiles)
    some(at) =>
      at < tiles.size and reaches(tiles[at], @place) and not is_reached(@place, tiles[..at])
  }
}

pub spec fn is_reached(fountain: Point, tiles: [Tile]) -> Bool {
  any tile in tiles { reaches(tile, fountain) }
}

spec fn reaches(tile: Tile, fountain: Point) -> Bool {
  opaque

  Basin(fountain) returns _
    and Basin(fountain).touches(tile) returns _
    and Basin(fountain).touches(tile)
}

pub fn mark_reached(edit fountains: List<Fountain>, tiles: [Tile]) {
  proved require every fountain in fountains {
    fountain.reached_at is none or fountain.is_right_about(tiles)
  }

  claim every fountain in fountains { fountain.is_right_about(tiles) }
  claim fountains.map(it => it.place) == old fountains.map(it => it.place)

  for edit fountain in fountains {
    if fountain.reached_at is none { fountain = Fountain(fountain.place, tiles) }
  }
}

fn Fountain.new(place: Point, tiles: [Tile]) -> Fountain {
  claim result.place == place and result.is_right_about(tiles)

  water = Basin(place)
  Fountain { place, reached_at: tiles.find_where(tile => water.touches(tile)) }
}

type Basin { middle: Spot, rim: Convex }

fn Basin.new(fountain: Point) -> Basin {
  Basin { middle: fountain.spot(), rim: Convex(basin(fountain)) }
}

// A tile and a basin each have a radius of 1, so most tiles are too far away to need a look.
fn Basin.touches(self, tile: Tile) -> Bool {
  tile.center.spot().distance_to(@middle) < 2.01 and tile.touches(@rim)
}
