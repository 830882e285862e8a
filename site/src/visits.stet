// Going to a courtyard that the player already has.
import ./current
import ./mine
import ./play

// This leaves behind a link or a surprise that's still on its way, or it would take the player off
// again.
pub fn go_to(id: Str) {
  if id == current.courtyard.id { return }
  mine.stop_searching()
  play.visit(id)
}
