// Where the player makes a courtyard of their own, or edits one.
import widgets/dialog { AlertDialog }
import ../mine
import ../rules/design { Design, Walls }
import ../rules/progress { Original }
import ./remark { RemarkBox }
import ./sketch { Sketch }
import ./words

pub view Designer(original: Original?, opened_by: PointerEvent, on.close) {
  var design = original?.design else Design { walls: :gate, start: :kite }
  live is_editing = original is not none
  live heading = if @is_editing { "Edit your courtyard" } else { "Make your own" }
  live faults = @design.faults()

  // This is the fingerprint of the last design that four choices couldn't win.
  var too_hard: Text? = none

  live remark = if finish.running {
    words.about_finding_par
  } else {
    words.about_design(@design, @faults, is_too_hard: @too_hard == @design.fingerprint())
  }

  action finish() {
    skip if running

    match await mine.adopt(copy @design, original) {
      :opened => await on.close()
      :too_hard => @too_hard = @design.fingerprint()
      :not_searched => {}
    }
  }

  task drop_the_search_after_a_change {
    restart on @design

    finish.stop()
  }

  // The Stop button is about to be disabled, and would drop the focus.
  fn stop() {
    finish.stop()
    Window.focus("done")
  }

  fn cancel() {
    finish.stop()
    on.close()
  }

  <AlertDialog
    class="designer"
    aria-label={@heading}
    on.close={if finish.running { stop() } else { cancel() }}
  >
    <form on.submit={finish()}>
      <div class="picks">
        <h2>{@heading}</h2>
        <label>
          "Walls"
          <select value={edit @design.walls} disabled={@is_editing}>
            for walls in Walls.all {
              <option value={walls.name}>{walls.original().name}</option>
            }
          </select>
        </label>
        <label>
          "Start"
          <select value={edit @design.start} disabled={@is_editing}>
            <option value="kite">"Five kites"</option>
            <option value="dart">"Five darts"</option>
          </select>
        </label>
        <label class="name">
          "Name"
          <input placeholder="My courtyard" autocomplete="off" value={edit @design.name}/>
        </label>
      </div>
      <Sketch design={edit @design} faults={@faults} opened_by={opened_by}/>
      <RemarkBox class="verdict" remark={@remark}/>
      <div class="finish">
        <button id="done" class="primary" disabled={not @faults.is_empty()}>"Done"</button>
        <button type="button" disabled={not finish.running} on.click={stop()}>"Stop"</button>
        <button type="button" on.click={cancel()}>"Cancel"</button>
      </div>
    </form>
  </AlertDialog>
}
