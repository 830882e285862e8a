// How the game stands.
import ../play
import ./words { Remark }

pub view Scores() {
  <dl>
    if play.game.allowance is some(allowance) {
      <div>
        <dt>"Choices left"</dt>
        <dd>"{allowance - play.game.choices.size}"<small>" of {allowance}"</small></dd>
      </div>
      <div>
        <dt>"Fountains"</dt>
        <dd class="water">
          "{play.game.fountains.count(it => play.is_flowing(it))}"
          <small>" of {play.game.fountains.size}"</small>
        </dd>
      </div>
    } else {
      <div><dt>"Choices made"</dt><dd>"{play.game.choices.size}"</dd></div>
    }
    <div><dt>"Tiles"</dt><dd>"{play.tiles_shown}"</dd></div>
  </dl>
}

fn current_remark() -> Remark {
  if play.is_rushing { return words.about_rush }
  if play.inspected is some(at) { return words.about_tile(play.game, at) }
  if play.preview is some(next) { return words.about_preview(play.game, next) }
  if play.strayed is some(choices) { return words.about_straying(choices) }
  words.about_game(play.game, play.courtyard)
}

pub view Commentary() {
  live remark = current_remark()

  <div class="remark" class.bad={@remark.is_warning} role="status">
    <p class="headline">{@remark.headline}</p>
    <p>{@remark.detail}</p>
  </div>
}
