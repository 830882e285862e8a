// The plan of a courtyard: its walls, its fountains and the tiles that it starts with.
import ../geometry/convex { Convex }
import ../geometry/point { Heading, Point, short_step, turned }
import ./opening { Reason }
import ./paving { Paving }
import ./tile { Shape, Tile }

pub data Courtyard {
  key id: Text,  // Progress is saved under this. A design's draft isn't saved, and leaves it empty.
  name: Text,
  advice: Text,

  // The ground is made of convex rooms, whose sides run the way that tiles' sides do. Rooms that
  // are joined have to overlap.
  rooms: List<List<Point>>,
  first_tiles: List<Tile>,
  fountains: List<Point>,
  allowance: Size?,   // This is none if there's no limit on choices.
  route: List<Tile>,  // These choices win, and no fewer can. Their number is the par.
}

pub fn Courtyard.par(self) -> Size { @route.size }

pub spec fn Courtyard.is_plan_of(self, paving: Paving) -> Bool {
  paving.rooms == @rooms.map(room => Convex(room))
}

pub fn Courtyard.first_paving(self) -> Paving {
  claim result.is_settled() and @is_plan_of(result)
  claim every tile in @first_tiles { result.tiles.has(tile) }

  var paving = Paving(@rooms.map(room => Convex(room)))
  for tile in @first_tiles {
    if not paving.tiles.has(tile) and not paving.place(tile) { panic("the first tiles clash") }
  }

  paving
}

// Why the tile at this position had to be laid. The first tiles are given together, so none of them
// has a reason, even if the paving laid it because of the others.
pub fn Courtyard.reason_for(self, paving: Paving, at: Size) -> Reason? {
  if @first_tiles.has(paving.tiles[at]) { none } else { paving.reasons[at] }
}

pub fn decagon(center: Point, radius: Int) -> List<Point> {
  List.filled_by(10, heading => center.plus(short_step(heading).scaled(radius)))
}

// A fountain is reached once a tile touches this.
pub fn basin(fountain: Point) -> List<Point> { decagon(fountain, 1) }

// Five tiles with their tips together, which is a sun of kites or a star of darts.
pub fn rosette(shape: Shape, middle: Point, first: Heading = 0) -> List<Tile> {
  List.filled_by(5, fifth => {
    heading = turned(first, 2 * fifth)
    Tile(shape, middle.plus(short_step(heading)), heading)
  })
}
