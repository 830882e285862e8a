// The three long searches, which workers run as Wasm. As JavaScript, an unlucky surprise took
// nearly a minute in place of three seconds.
import ./rules/courtyard { Courtyard }
import ./rules/design { Design, Puzzle, solve }
import ./rules/hint { Hint, hint_for }
import ./rules/session { Session }
import ./rules/surprise { surprise }
import ./rules/tile { Tile }

export fn find_par(design: Design) -> Puzzle? { solve(design) }

export fn find_surprise(seed: Int, owned: [Design]) -> Puzzle { surprise(seed, owned) }

// A Game can't be passed to Wasm, so its choices are made again.
export fn find_hint(courtyard: Courtyard, chosen: [Tile]) -> Hint {
  hint_for(Session(courtyard, chosen).game, courtyard)
}
