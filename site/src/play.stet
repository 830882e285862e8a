// The game that's on the page, and everything that the player can do to it.
import ./rules/atlas
import ./rules/session { Session }

pub var courtyard = atlas.courtyards[0]
var session = Session(@courtyard, [])

pub live game = @session.game
