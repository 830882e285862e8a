// A whole rush joins the game at once, and is then shown a few tiles at a time.
import ./chimes
import ./current
import ./rules/fountain { Fountain }

var unshown = 0

pub live tiles_shown = current.game.paving.tiles.size - @unshown
pub live is_showing = @unshown > 0

pub fn is_flowing(fountain: Fountain) -> Bool {
  fountain.reached_at is some(at) and at < @tiles_shown
}

// Shows the tiles that the latest choice forced.
pub action show() {
  restart if running

  forced = current.game.choices.last()?.forced else return
  chimes.ring(0)
  if Window.matches_media("(prefers-reduced-motion: reduce)") { return }
  @unshown = forced

  // A larger rush lays more at each beat, so that none lasts much over two seconds.
  beats = min(forced, 48)
  for beat in 1..=beats {
    await sleep(45ms)
    @unshown = forced - forced * beat / beats
    chimes.ring(beat)
  }
}

// Shows all that's left at once.
pub fn end() {
  show.stop()
  @unshown = 0
}
