// One attempt at a courtyard: the choices that have been made, and what they've reached.
import ./courtyard { Courtyard }
import ./fountain { Fountain, is_reached, mark_reached }
import ./paving { Paving }
import ./tile { Side, Tile }

// `at` is the tile's position in the paving, and `forced` counts the tiles that followed from it.
pub data Choice { tile: Tile, at: Size, forced: Int }

pub type Outcome = playing | won | dead_end | out_of_choices | fully_paved

pub type Game {
  pub readonly paving: Paving,
  pub readonly fountains: List<Fountain>,
  pub readonly allowance: Size?,
  pub readonly choices: List<Choice> = [],
  given: Int,  // This many tiles were laid by hand before the game began.
}
  // Each tile that the player lays costs one choice, and a forced tile costs nothing.
  claim @choices.size == @paving.laid_by_hand() - @given
  claim if @allowance is some(allowed) { @choices.size <= allowed }
  // No forced tile is ever left for the player to spend a choice on.
  claim @paving.is_settled()
  claim every fountain in @fountains { fountain.is_right_about(@paving.tiles) }

spec fn Game.has_dead_end(self) -> Bool {
  any side: Side { @paving.is_dead_end(side) }
}

// There are fountains, a tile touches the basin of each, and no bare side is left that nothing
// fits.
pub spec fn Game.is_won(self) -> Bool {
  not @fountains.is_empty()
    and (every fountain in @fountains { is_reached(fountain.place, @paving.tiles) })
    and not @has_dead_end()
}

// The game is still going, and the tile is legal and lies against a bare side.
pub spec fn Game.can_choose(self, tile: Tile) -> Bool {
  @outcome() == :playing and @paving.has_place_for(tile)
}

// This is the earlier game, with that very tile laid for one choice, and what it forced.
pub spec fn Game.follows(self, earlier: Game, tile: Tile) -> Bool {
  opaque

  latest = @choices.last() else return false
  @paving.follows(earlier.paving, tile)
    and @choices == earlier.choices + [latest]
    and latest.tile == tile
    and latest.at == earlier.paving.tiles.size
    and latest.at + 1 + latest.forced == @paving.tiles.size
    and @allowance == earlier.allowance
    and @fountains.map(it => it.place) == earlier.fountains.map(it => it.place)
}

pub spec fn Game.is_played_in(self, courtyard: Courtyard) -> Bool {
  @allowance == courtyard.allowance
    and @fountains.map(it => it.place) == courtyard.fountains
    and courtyard.is_plan_of(@paving)
}

pub fn Game.new(courtyard: Courtyard) -> Game {
  claim result.choices.is_empty() and result.is_played_in(courtyard)
  claim every tile in courtyard.first_tiles { result.paving.tiles.has(tile) }

  paving = courtyard.first_paving()
  var fountains = courtyard.fountains.map(place => Fountain { place })
  mark_reached(edit fountains, paving.tiles)
  Game { given: paving.laid_by_hand(), paving, fountains, allowance: courtyard.allowance }
}

// Lays a tile at the edge of the paving, with all that it forces. Returns false if it can't go
// there, or if the game is over.
pub fn Game.choose(edit self, tile: Tile) -> Bool {
  claim result == (old self).can_choose(tile)
  claim if result { @follows(old self, tile) } else { identical(self, old self) }

  if @outcome() != :playing or not @paving.places(tile.shape).has(tile) { return false }
  at = @paving.tiles.size
  if not @paving.place(tile) { return false }
  @choices.push(Choice { tile, at, forced: @paving.tiles.size - at - 1 })
  mark_reached(edit @fountains, @paving.tiles)
  true
}

// What the game would be after this choice, or none if it would be refused.
pub fn Game.after(self, tile: Tile) -> Game? {
  claim (result is not none) == @can_choose(tile)
  claim if result is some(game) { game.follows(self, tile) }

  var next = self
  if next.choose(tile) { next } else { none }
}

pub fn Game.reached(self) -> Int {
  claim result == @fountains.count(it => is_reached(it.place, @paving.tiles))

  @fountains.count(fountain => fountain.reached_at is not none)
}

pub fn Game.chosen(self) -> List<Tile> { @choices.map(choice => choice.tile) }

pub fn Game.choices_left(self) -> Int? { (try @allowance) - @choices.size }

// A paving with a gap that can't be filled doesn't win, whatever it has reached.
pub fn Game.outcome(self) -> Outcome {
  spec is_undecided = not @has_dead_end() and not @is_won()
  spec is_spent = @allowance == @choices.size
  spec has_bare_side = any side: Side { @paving.wants(side) }
  claim (result == :dead_end) == @has_dead_end()
  claim (result == :won) == @is_won()
  claim (result == :out_of_choices) == (is_undecided and is_spent)
  claim (result == :fully_paved) == (is_undecided and not is_spent and not has_bare_side)

  if not @paving.dead_ends().is_empty() { return :dead_end }
  if not @fountains.is_empty() and @reached() == @fountains.size { return :won }
  if @choices_left() == 0 { return :out_of_choices }
  if @paving.openings.is_empty() { :fully_paved } else { :playing }
}
