// The name of the courtyard that's being paved, which opens a list of them all.
import icons { Icon }
import widgets/dialog { Dialog }
import widgets/toasts
import ../mine
import ../play
import ../rules/atlas
import ../rules/courtyard { Courtyard, basin }
import ../rules/design { Design }
import ./drawing { Frame }

pub view Picker() {
  var is_open = false

  fn choose(courtyard: Courtyard) {
    @is_open = false
    play.visit(courtyard)
  }

  <button class="current" aria-haspopup="dialog" on.click={@is_open = true}>
    <strong>{play.courtyard.name}</strong>
    if play.courtyard.par() > 0 { <small>" Par {play.courtyard.par()}"</small> }
    <Icon name={icons.chevron_down} class="end"/>
  </button>
  if @is_open {
    <Dialog class="picker" aria-label="Courtyards" on.close={@is_open = false}>
      <header class="row">
        <h2>"Courtyards"</h2>
        <button class="ghost icon end" aria-label="Close" on.click={@is_open = false}>
          <Icon name={icons.x}/>
        </button>
      </header>
      <div class="makers">
        <button
          on.click={
            @is_open = false
            mine.surprise_me()
          }
        >
          <Icon name={icons.dices}/>"Surprise me"
        </button>
      </div>
      <div class="plans" tabindex="-1">
        for courtyard in atlas.courtyards {
          <Plan courtyard={courtyard} on.choose={choose(courtyard)}/>
        }
        for id, puzzle in play.progress.mine key id {
          <div class="mine">
            <Plan courtyard={puzzle.courtyard()} on.choose={choose(puzzle.courtyard())}/>
            <OwnerButtons design={puzzle.design}/>
          </div>
        }
      </div>
    </Dialog>
  }
}

view OwnerButtons(design: Design) {
  // If the browser won't copy the link, it's shown for the player to copy.
  var uncopied: Text? = none

  action copy_link() {
    skip if running

    address = mine.link_to(design)
    is_copied = await Clipboard.write(address)
    @uncopied = if is_copied { none } else { address }
    if is_copied { toasts.show("Link copied", kind: :success) }
  }

  <div class="owner">
    <button class="ghost small" aria-label="Copy link to {design.title()}" on.click={copy_link()}>
      "Copy link"
    </button>
    <button
      class="ghost small"
      aria-label="Remove {design.title()}"
      on.click={mine.ask_to_remove(design)}
    >
      "Remove"
    </button>
    if @uncopied is some(address) {
      <label>"Copy it from here" <input readonly autofocus value={address}/></label>
    }
  </div>
}

view Plan(courtyard: Courtyard, on.choose) {
  live best = play.progress.fewest_to_win.get(courtyard.id)

  <button
    class="plain plan"
    class.won={@best is not none}
    aria-current={if courtyard.id == play.courtyard.id { "true" }}
    on.click={on.choose()}
  >
    <svg viewBox={Frame.around(courtyard.rooms).view_box()} aria-hidden="true">
      <path class="walls" d={drawing.floor_plan(courtyard.rooms)}/>
      <path class="floor" d={drawing.floor_plan(courtyard.rooms)}/>
      <path class="start" d={drawing.outlines(courtyard.first_tiles)}/>
      <path class="basins" d={drawing.floor_plan(courtyard.fountains.map(basin))}/>
    </svg>
    <strong>{courtyard.name}</strong>
    <small>
      if courtyard.par() == 0 { "Free play" } else { "Par {courtyard.par()}" }
      if @best is some(best) { ", won in {best}" }
      if play.progress.has_star(courtyard) { <span class="star">" ★"</span> }
    </small>
  </button>
}
