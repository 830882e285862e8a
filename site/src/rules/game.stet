// One attempt at a courtyard: the choices that have been made, and what they've reached.
import ../geometry/convex { Convex }
import ../geometry/point { Point }
import ./courtyard { Courtyard, basin }
import ./paving { Paving }
import ./tile { Tile }

// `at` is the tile's position in the paving, and `forced` counts the tiles that followed from it.
pub data Choice { tile: Tile, at: Size, forced: Int }

// `reached_at` is the position in the paving of the first tile that touched its basin.
pub data Fountain { place: Point, reached_at: Size? = none }

pub type Outcome = playing | won | dead_end | out_of_choices | fully_paved

pub type Game {
  pub readonly paving: Paving,
  pub readonly fountains: List<Fountain>,
  pub readonly allowance: Size?,
  pub readonly choices: List<Choice> = [],
  given: Int,  // This many tiles were laid by hand before the game began.
}
  // Each tile that the player lays costs one choice, and a forced tile costs nothing.
  claim @choices.size == @paving.laid_by_hand() - @given
  claim if @allowance is some(allowed) { @choices.size <= allowed }
  // No forced tile is ever left for the player to spend a choice on.
  claim @paving.is_settled()

// The game is still going, and the tile is legal and lies against a bare side.
pub spec fn Game.can_choose(self, tile: Tile) -> Bool {
  @outcome() == :playing and @paving.has_place_for(tile)
}

// This is the earlier game, with that very tile laid for one choice, and what it forced.
pub spec fn Game.follows(self, earlier: Game, tile: Tile) -> Bool {
  opaque

  latest = @choices.last() else return false
  @paving.follows(earlier.paving, tile)
    and @choices == earlier.choices + [latest]
    and latest.tile == tile
    and latest.at == earlier.paving.tiles.size
    and latest.at + 1 + latest.forced == @paving.tiles.size
    and @allowance == earlier.allowance
}

pub fn Game.new(courtyard: Courtyard) -> Game {
  claim result.choices.is_empty() and result.allowance == courtyard.allowance

  paving = courtyard.first_paving()
  var fountains = courtyard.fountains.map(place => Fountain { place })
  mark_reached(edit fountains, paving.tiles)
  Game { given: paving.laid_by_hand(), paving, fountains, allowance: courtyard.allowance }
}

// Lays a tile at the edge of the paving, with all that it forces. Returns false if it can't go
// there, or if the game is over.
pub fn Game.choose(edit self, tile: Tile) -> Bool {
  claim result == (old self).can_choose(tile)
  claim if result { @follows(old self, tile) } else { identical(self, old self) }

  if @outcome() != :playing or not @paving.places(tile.shape).has(tile) { return false }
  at = @paving.tiles.size
  if not @paving.place(tile) { return false }
  @choices.push(Choice { tile, at, forced: @paving.tiles.size - at - 1 })
  mark_reached(edit @fountains, @paving.tiles)
  true
}

// What the game would be after this choice, or none if it would be refused.
pub fn Game.after(self, tile: Tile) -> Game? {
  claim (result is not none) == @can_choose(tile)
  claim if result is some(game) { game.follows(self, tile) }

  var next = self
  if next.choose(tile) { next } else { none }
}

fn mark_reached(edit fountains: List<Fountain>, tiles: [Tile]) {
  for edit fountain in fountains {
    if fountain.reached_at is not none { continue }
    (middle, rim) = (fountain.place.spot(), Convex(basin(fountain.place)))

    // A tile and a basin each have a radius of 1, so most tiles are too far away to need a look.
    fountain.reached_at = tiles.find_where(tile => {
      tile.center.spot().distance_to(middle) < 2.01 and tile.touches(rim)
    })
  }
}

pub fn Game.reached(self) -> Int {
  @fountains.count(fountain => fountain.reached_at is not none)
}

pub fn Game.choices_left(self) -> Int? { (try @allowance) - @choices.size }

// A paving with a gap that can't be filled doesn't win, whatever it has reached.
pub fn Game.outcome(self) -> Outcome {
  if not @paving.dead_ends().is_empty() { return :dead_end }
  if not @fountains.is_empty() and @reached() == @fountains.size { return :won }
  if @choices_left() == 0 { return :out_of_choices }
  if @paving.openings.is_empty() { :fully_paved } else { :playing }
}
