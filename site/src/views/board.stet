// The picture of the courtyard, and what a mouse, a finger or a pen does there.
import page
import extra/gestures
import extra/zoomable/buttons { Buttons }
import extra/zoomable/zoom { Zoom }
import ../aiming
import ../current
import ../geometry/point { Spot }
import ../play
import ../rush
import ./camera { Camera }
import ./drawing { Frame }
import ./ground { Ground }
import ./marks { ChoiceNumbers, DeadEnds, Explanation, Forecast, HeldTile, Places }
import ./pieces { Fountain }

pub view Board() {
  var pointers = gestures.Pointers.new()
  var lens = Zoom.new()
  live frame = Frame.around(current.courtyard.rooms)

  // A double click may have begun on a dialog over the board, so only a first click counts.
  var is_repeated_click = false

  live hover = aiming.hover_tracker(pointer => spot_under(pointer))

  fn camera_for(pointer: PointerEvent) -> Camera {
    Camera { frame: @frame, width: pointer.width, height: pointer.height }
  }

  fn spot_under(pointer: PointerEvent) -> Spot {
    camera_for(pointer).spot_under(pointer.x, pointer.y, @lens)
  }

  // While the whole courtyard shows, there's nothing to pan, so a drag moves the tile.
  fn move(pointer: PointerEvent) {
    drag = @pointers.move(pointer)
    if drag is some(motion) and (@lens.scale > 1.0 or motion.pointer_count > 1) {
      follow(pointer, motion)
    } else if @pointers.count() == 0 or drag is not none {
      @hover.move(pointer)
    }
  }

  fn follow(pointer: PointerEvent, motion: gestures.Motion) {
    camera_for(pointer).follow(motion, edit @lens)
    @hover.board_moved(pointer)
  }

  fn leave(pointer: PointerEvent) {
    @hover.forget()
    if not may_not_hover(pointer) { aiming.leave() }
  }

  // A scroll or a dialog can leave a mouse on a dot with no event to say so.
  fn press(pointer: PointerEvent) {
    @pointers.press(pointer)
    if not may_not_hover(pointer) { aiming.rest_at(spot_under(pointer)) }
  }

  fn lift(pointer: PointerEvent) {
    if not @pointers.lift(pointer) { return }
    if may_not_hover(pointer) {
      play.tap(spot_under(pointer))
    } else if not @is_repeated_click {
      play.click(spot_under(pointer))
    }
  }

  fn measured_camera() -> Camera? {
    box = try page.rect("#board")
    Camera { frame: @frame, width: box.width, height: box.height }
  }

  // A zoom keeps the tile in view, unless the board has been dragged away from it.
  fn zoom_by(scale: F64) {
    viewer = measured_camera() else return
    was_in_view = aiming.picked is some(tile) and viewer.shows(tile.center.spot(), @lens)
    viewer.zoom_by(scale, edit @lens)
    if was_in_view { show_picked_tile(marks: []) }
  }

  fn show_picked_tile(marks: [Spot]) {
    if @lens.scale == 1.0 { return }
    tile = aiming.picked else return
    viewer = measured_camera() else return
    viewer.bring_into_view(tile.center.spot(), marks, edit @lens)
  }

  task follow_the_keys {
    restart on aiming.picks

    red_marks = current.game.paving.dead_ends().flat_map(side => side.ends().map(end => end.spot()))
    show_picked_tile(red_marks)
  }

  <div class="board">
    <div
      id="board"
      role="application"
      aria-label="The courtyard. Arrow keys turn and move your tile, and Enter lays it."
      tabindex="0"
      on.keydown.enter={play.lay()}
      class.aiming={aiming.preview is not none}
      on.pointerdown={
        if event.button == 0 and not event.ctrl { press(event) } else { aiming.swap() }
      }
      on.mousedown={@is_repeated_click = event.click_count > 1}
      on.pointermove={move(event)}
      on.pointerup={lift(event)}
      on.pointercancel={@pointers.cancel(event)}
      on.pointerleave={leave(event)}
      on.contextmenu={event.prevent_default()}
      on.wheel.prevent={follow(event, gestures.wheel(event, always_zooms: true))}
    >
      <Scene view_box={camera.zoomed(@frame, @lens).view_box()}/>
    </div>
    <Buttons
      can_zoom_in={@lens.scale < camera.closest}
      can_zoom_out={@lens.scale > 1.0}
      on.zoom={zoom_by(value)}
    />
  </div>
}

fn may_not_hover(pointer: PointerEvent) -> Bool { pointer.touch or pointer.pen }

// What moves has a layer of its own, so that hundreds of tiles needn't be painted again.
view Scene(view_box: Str) {
  <svg viewBox={view_box} aria-hidden="true">
    <Ground rooms={current.courtyard.rooms} tiles={current.game.paving.tiles[..rush.tiles_shown]}/>
  </svg>
  <svg viewBox={view_box} aria-hidden="true">
    <Forecast/>
    for at, fountain in current.game.fountains key at {
      <Fountain place={fountain.place} is_flowing={rush.is_flowing(fountain)}/>
    }
    <Places/>
    <Explanation/>
    <ChoiceNumbers/>
    <HeldTile/>
    <DeadEnds/>
  </svg>
}
