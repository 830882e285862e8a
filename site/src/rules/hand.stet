// The tile that the player is holding, and the ways to bring it to a place where it fits.
import ../geometry/point { Heading, Spot, turned }
import ./paving { Paving }
import ./tile { Shape, Tile }

// A tile jumps into a place that's this near to the pointer.
const pull = 2.5

// Each place has a dot at its middle, which reaches this far with its outline.
pub const dot_radius = 0.175

pub type Hand {
  pub readonly shape: Shape = :kite,
  pub readonly turns: Int = 0,  // This doesn't wrap at ten, so a picture never spins the long way.
  pub readonly aim: Tile? = none,
  pub readonly is_out: Bool = false,
  anchor: Spot = Spot { x: 0.5, y: -2.0 },  // The search for a place starts here.
}

pub fn Hand.new(paving: Paving) -> Hand {
  var hand = Hand {}
  hand.pick_up(:kite, paving)
  hand
}

pub fn Hand.heading(self) -> Heading { turned(0, @turns) }

pub fn Hand.spot(self) -> Spot { @aim.map(tile => tile.center.spot()) else @anchor }

pub fn Hand.put_away(edit self) {
  @aim = none
  @is_out = false
}

pub fn Hand.pick_up(edit self, shape: Shape, paving: Paving) {
  @shape = shape
  @hold(nearest(paving.places(shape), @anchor))
}

// The place whose dot this spot is in. If dots overlap, it's the nearest.
pub fn Hand.dot_at(self, spot: Spot, paving: Paving) -> Tile? {
  dots = paving.places(@shape).filter(tile => tile.middle().distance_to(spot) <= dot_radius)
  dots.min_by(tile => tile.middle().distance_to(spot))
}

pub fn Hand.point_at(edit self, spot: Spot, paving: Paving) {
  @anchor = spot
  in_reach = paving.places(@shape).filter(tile => tile.center.spot().distance_to(spot) < pull)
  @hold(@dot_at(spot, paving) else nearest(in_reach, spot))
}

// Turns the tile by this step until there's somewhere that it fits, and takes it to the nearest.
pub fn Hand.turn(edit self, step: Int, paving: Paving) {
  places = paving.places(@shape)
  for _ in 0..10 {
    @turns += step
    if places.any(tile => tile.heading == @heading()) { break }
  }

  @hold(nearest(places.filter(tile => tile.heading == @heading()), @anchor))
}

// Moves the tile this many places clockwise round the paving.
pub fn Hand.slide(edit self, steps: Int, paving: Paving) {
  places = clockwise(paving.places(@shape))
  closest = nearest(places, @anchor) else return
  at = if @aim is some(tile) { places.find(tile) } else { none }
  @move_to(at.map(from => places[(from + steps).floor_mod(places.size)]) else closest)
}

pub fn Hand.move_to(edit self, tile: Tile) {
  @shape = tile.shape
  @anchor = tile.center.spot()
  @hold(tile)
}

fn Hand.hold(edit self, aim: Tile?) {
  @is_out = true
  @aim = aim
  if aim is some(tile) { @turns += turned(tile.heading, 4 - @turns) - 4 }
}

fn nearest(places: [Tile], spot: Spot) -> Tile? {
  places.min_by(tile => tile.center.spot().distance_to(spot))
}

fn clockwise(places: [Tile]) -> List<Tile> {
  var middle = Spot { x: 0.0, y: 0.0 }
  for tile in places { middle += tile.center.spot() / F64(places.size) }

  places.sorted_by(tile => {
    outward = tile.center.spot() - middle
    outward.y.atan2(outward.x)
  })
}
