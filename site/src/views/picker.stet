// The name of the courtyard that's being paved, which opens a list of them all.
import icons { Icon }
import widgets/dialog { Dialog }
import ../current
import ../mine
import ../rules/atlas
import ../rules/courtyard { Courtyard, basin }
import ../rules/design { Design }
import ../rules/progress { Original }
import ../saves
import ../visits
import ./designer { Designer }
import ./dialog_header { DialogHeader }
import ./drawing { Frame }

// `original` is none for a new courtyard.
data OpenDesigner { original: Original?, opened_by: PointerEvent }

pub view Picker() {
  var is_open = false
  var designing: OpenDesigner? = none

  fn choose(id: Str) {
    @is_open = false
    visits.go_to(id)
  }

  fn open_designer(press: PointerEvent, original: Original?) {
    @is_open = false
    @designing = OpenDesigner { original, opened_by: press }
    mine.stop_searching()
  }

  <button class="current" aria-haspopup="dialog" on.click={@is_open = true}>
    <strong>{current.courtyard.name}</strong>
    if current.courtyard.par() > 0 { <small>" Par {current.courtyard.par()}"</small> }
    <Icon name={icons.chevron_down} class="end"/>
  </button>
  if @is_open {
    <Dialog class="picker" aria-label="Courtyards" on.close={@is_open = false}>
      <DialogHeader title="Courtyards" on.close={@is_open = false}/>
      <div class="makers">
        <button on.click={open_designer(event, none)}>
          <Icon name={icons.pencil}/>"Make your own"
        </button>
        <button
          on.click={
            @is_open = false
            mine.surprise_me()
          }
        >
          <Icon name={icons.dices}/>"Surprise me"
        </button>
      </div>
      <div class="plans" tabindex="-1">
        for courtyard in atlas.courtyards {
          <Plan courtyard={courtyard} on.choose={choose(courtyard.id)}/>
        }
        for id, puzzle in saves.progress.mine key id {
          <div class="mine">
            <Plan courtyard={puzzle.courtyard(id)} on.choose={choose(id)}/>
            <OwnerButtons
              id={id}
              design={puzzle.design}
              on.edit={open_designer(value, Original { id, design: puzzle.design })}
            />
          </div>
        }
      </div>
    </Dialog>
  }
  if @designing is some(open) {
    <Designer original={open.original} opened_by={open.opened_by} on.close={@designing = none}/>
  }
}

view OwnerButtons(id: Str, design: Design, on.edit: PointerEvent) {
  var was_copied: Bool? = none

  action copy_link() {
    restart if running

    @was_copied = await Clipboard.write(mine.link_to(design))
    if @was_copied == false { return }
    await sleep(3s)
    @was_copied = none
  }

  <div class="owner">
    <button class="ghost small" aria-label="Copy link to {design.title()}" on.click={copy_link()}>
      "Copy link"
    </button>
    <button class="ghost small" aria-label="Edit {design.title()}" on.click={on.edit(event)}>
      "Edit"
    </button>
    <button
      class="ghost small"
      aria-label="Remove {design.title()}"
      on.click={mine.ask_to_remove(id, design)}
    >
      "Remove"
    </button>
    <small role="status">
      if @was_copied == true { "Link copied" }
    </small>
    if @was_copied == false {
      <label>"Copy it from here" <input readonly autofocus value={mine.link_to(design)}/></label>
    }
  </div>
}

view Plan(courtyard: Courtyard, on.choose) {
  live best = saves.progress.fewest_to_win.get(courtyard.id)

  <button
    class="plain plan"
    class.won={@best is not none}
    aria-current={if courtyard.id == current.courtyard.id { "true" }}
    on.click={on.choose()}
  >
    <svg viewBox={Frame.around(courtyard.rooms).view_box()} aria-hidden="true">
      <path class="walls" d={drawing.floor_plan(courtyard.rooms)}/>
      <path class="floor" d={drawing.floor_plan(courtyard.rooms)}/>
      <path class="start" d={drawing.outlines(courtyard.first_tiles)}/>
      <path class="basins" d={drawing.floor_plan(courtyard.fountains.map(basin))}/>
    </svg>
    <strong>{courtyard.name}</strong>
    <small>
      if courtyard.par() == 0 { "Free play" } else { "Par {courtyard.par()}" }
      if @best is some(best) { ", won in {best}" }
      if saves.progress.has_star(courtyard) { <span class="star">" ★"</span> }
    </small>
  </button>
}
