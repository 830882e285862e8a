// How the game stands.
import ../aiming
import ../current
import ../hints
import ../mine
import ../play
import ../rush
import ./remark { RemarkBox }
import ./words { Remark }

pub view Scores() {
  <dl>
    if current.game.allowance is some(allowance) {
      <div>
        <dt>"Choices left"</dt>
        <dd>"{allowance - current.game.choices.size}"<small>" of {allowance}"</small></dd>
      </div>
      <div>
        <dt>"Fountains"</dt>
        <dd class="water">
          "{current.game.fountains.count(it => rush.is_flowing(it))}"
          <small>" of {current.game.fountains.size}"</small>
        </dd>
      </div>
    } else {
      <div><dt>"Choices made"</dt><dd>"{current.game.choices.size}"</dd></div>
    }
    <div><dt>"Tiles"</dt><dd>"{rush.tiles_shown}"</dd></div>
  </dl>
}

// What there is to say in place of how the game stands.
fn current_note() -> Remark? {
  if mine.is_opening_link { return words.about_opening }
  if mine.is_making_surprise { return words.about_surprise }
  if hints.is_seeking { return words.about_seeking }
  if rush.is_showing { return words.about_rush }
  if aiming.inspected is some(at) { return words.about_tile(current.game, current.courtyard, at) }
  if aiming.preview is some(next) { return words.about_preview(current.game, next) }
  words.about_straying(try hints.strayed)
}

pub view Commentary() {
  live standing = words.about_game(current.game, current.courtyard)
  live note = current_note()

  // No note replaces the headline of a loss, so the note's own goes under that.
  live lead = if play.shows_loss { @standing } else { @note else @standing }

  <RemarkBox
    class="remark"
    remark={Remark { ..@lead, detail: (@note else @standing).detail }}
    subheading={if play.shows_loss { @note?.headline } else { none }}
  />
}
