// The buttons that hold, turn, lay and take back tiles.
import icons { Icon }
import ../aiming
import ../chimes
import ../current
import ../hints
import ../mine
import ../play
import ../rules/atlas
import ../rules/tile { Shape }
import ../rush
import ../saves
import ../visits
import ./pieces { TileFace }

pub view Controls() {
  <div class="controls">
    if current.outcome == :won and not rush.is_showing { <Victory/> } else { <HandControls/> }
    <div class="history">
      <button class="ghost" disabled={not current.can_undo} on.click={play.undo()}>
        <Icon name={icons.undo_2}/>"Undo"
      </button>
      <button class="ghost" disabled={not current.can_redo} on.click={play.redo()}>
        <Icon name={icons.redo_2}/>"Redo"
      </button>
      <button class="ghost" disabled={not current.can_undo} on.click={play.start_over()}>
        <Icon name={icons.skip_back}/>"Start over"
      </button>
      <HintOrStop/>
    </div>
  </div>
}

// One button does both, so that it keeps the focus. A double click mustn't stop its own search.
view HintOrStop() {
  <button
    class="ghost"
    class.stop={mine.is_searching}
    disabled={not mine.is_searching and not hints.can_ask}
    on.click={
      if event.click_count > 1 { return }
      if mine.is_searching { mine.stop_searching() } else { hints.ask() }
    }
  >
    if mine.is_searching {
      <Icon name={icons.circle_stop}/>"Stop"
    } else {
      <Icon name={icons.lightbulb}/>"Hint"
    }
  </button>
}

pub view SoundSwitch() {
  <button
    class="ghost icon"
    aria-label="Turn the sound {if chimes.is_on { "off" } else { "on" }}"
    on.click={chimes.toggle()}
  >
    <Icon name={if chimes.is_on { icons.volume_2 } else { icons.volume_x }}/>
  </button>
}

view Victory() {
  live chosen = current.game.choices.size
  live forced = current.game.choices.sum(choice => choice.forced)

  <div class="victory">
    if atlas.following(current.courtyard.id) is some(next) {
      <button class="primary" on.click={visits.go_to(next.id)}>
        "Next courtyard"<Icon name={icons.arrow_right}/>
      </button>
    } else if saves.progress.mine.has(current.courtyard.id) {
      <button class="primary" on.click={mine.surprise_me()}>
        <Icon name={icons.dices}/>"Surprise me"
      </button>
    }
    <p>
      <Icon
        name={icons.star}
        class={if @chosen <= current.courtyard.par() { "prize earned" } else { "prize" }}
      />
      "{@chosen.with_noun("tile", "tiles")} chosen, {@forced} forced"
    </p>
  </div>
}

view HandControls() {
  <fieldset class="hand" aria-label="Your tile" disabled={current.outcome != :playing}>
    <ShapeButton shape={:kite} label="Kite"/>
    <ShapeButton shape={:dart} label="Dart"/>
    <button aria-label="Turn left" on.click={aiming.turn(-1)}>
      <Icon name={icons.rotate_ccw}/>"Turn"
    </button>
    <button aria-label="Turn right" on.click={aiming.turn(1)}>
      "Turn"<Icon name={icons.rotate_cw}/>
    </button>
    <button class="primary" disabled={aiming.hand.aim is none} on.click={play.lay()}>
      "Lay it"
    </button>
  </fieldset>
}

view ShapeButton(shape: Shape, label: Str) {
  <button class="shape" aria-pressed={aiming.hand.shape == shape} on.click={aiming.pick_up(shape)}>
    <svg
      viewBox="-1.05 -1.05 2.1 2.1"
      aria-hidden="true"
      style.rotate="{36 * aiming.hand.turns}deg"
    >
      <TileFace shape={shape}/>
    </svg>
    {label}
  </button>
}
