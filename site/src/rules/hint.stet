// Help along a courtyard's known route.
import ./courtyard { Courtyard }
import ./game { Game }
import ./tile { Tile }

pub type Hint = lay(Tile) | undo(choices: Int)

// Different choices often force the very same paving, so it's the pavings that are compared.
pub fn hint_for(game: Game, courtyard: Courtyard) -> Hint? {
  var guide = Game(courtyard)
  for made, tile in courtyard.route {
    if made == game.choices.size { return :lay(tile) }
    if not guide.choose(tile) { panic("a courtyard's route is legal") }

    end = game.choices.get(made + 1)?.at else game.paving.tiles.size
    if Set.of(game.paving.tiles[..end]) != Set.of(guide.paving.tiles) {
      return :undo(game.choices.size - made)
    }
  }

  none
}
