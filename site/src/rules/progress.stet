// What's kept between visits. It has just the choices, since the rest follows from them.
import json { Json }
import ./courtyard { Courtyard }
import ./game { Game }
import ./tile { Tile }

// Its maps are keyed by the courtyards' ids.
pub data Progress {
  current: Text = "",
  choices: Map<Text, List<Tile>> = Map(),
  fewest_to_win: Map<Text, Int> = Map(),
}

Progress is Json

pub fn Progress.record(edit self, id: Str, game: Game) {
  // Nothing that's played later can spoil a best result.
  claim every won, fewest in old @fewest_to_win {
    @fewest_to_win.get(won) is some(now) and now <= fewest
  }

  @current = id
  @choices[id] = game.choices.map(choice => choice.tile)
  if game.outcome() == :won {
    used = game.choices.size
    @fewest_to_win[id] = min(used, @fewest_to_win.get(id) else used)
  }
}

pub fn Progress.choices_in(self, courtyard: Courtyard) -> List<Tile> {
  @choices.get(courtyard.id) else []
}

pub fn Progress.has_star(self, courtyard: Courtyard) -> Bool {
  @fewest_to_win.get(courtyard.id) is some(fewest) and fewest <= courtyard.par()
}
