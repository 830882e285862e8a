// The designer's board, where fountains are placed and removed.
import extra/gestures
import extra/zoomable/zoom { Zoom }
import ../geometry/point { Spot }
import ../rules/courtyard { basin }
import ../rules/design { Design, Fault, most_fountains }
import ./camera { Camera }
import ./drawing { Frame }
import ./ground { Ground }
import ./pieces { Fountain }

const key_step = 0.5

// A fingertip covers a fountain that's this many pixels away, however small it's drawn.
const finger_radius = 16.0

// A finger's taps aren't counted as a mouse's clicks are, so this goes by time and place.
fn is_double_press(first: PointerEvent, second: PointerEvent) -> Bool {
  second.time_stamp - first.time_stamp < 500.0
    and (second.client_x - first.client_x).abs() < 2.0 * finger_radius
    and (second.client_y - first.client_y).abs() < 2.0 * finger_radius
}

// `opened_by` is the press of a button that was where the board is now.
pub view Sketch(edit design: Design, faults: [Fault], opened_by: PointerEvent) {
  live plan = Design { walls: @design.walls, start: @design.start }.draft()
  live tiles = @plan.first_paving().tiles

  // A change of walls can leave fountains far outside, and they have to be seen to be removed.
  live frame = Frame.around(@plan.rooms + [@design.fountains.map(it => it)])

  var pointers = gestures.Pointers.new()
  var is_repeated_click = false
  var pointed = Spot { x: 0.0, y: -4.0 }
  live cursor = within(@frame, @pointed)

  fn fountain_within(reach: F64) -> Size? {
    distances = @design.fountains.map(center => center.spot().distance_to(@cursor))
    nearest = try distances.min()
    if nearest < reach { distances.find(nearest) } else { none }
  }

  fn place_or_remove(reach: F64 = 1.0) {
    if fountain_within(reach) is some(at) {
      _ = @design.fountains.remove(at)
    } else if @design.fountains.size < most_fountains {
      @design.fountains.push(@cursor.nearby_point())
    }
  }

  fn spot_under(pointer: PointerEvent, right_by: F64 = 0.0) -> Spot {
    viewer = Camera { frame: @frame, width: pointer.width, height: pointer.height }
    viewer.spot_under(pointer.x + right_by, pointer.y, Zoom.new())
  }

  fn lift(pointer: PointerEvent) {
    if not @pointers.lift(pointer) { return }
    @pointed = spot_under(pointer)
    if pointer.touch {
      place_or_remove(reach: max(spot_under(pointer, right_by: finger_radius).x - @pointed.x, 1.0))
    } else if pointer.pen or not @is_repeated_click {
      place_or_remove()
    }
  }

  fn press(key: KeyEvent) {
    match key.key {
      "ArrowLeft" => @pointed = @cursor + Spot { x: -key_step, y: 0.0 }
      "ArrowRight" => @pointed = @cursor + Spot { x: key_step, y: 0.0 }
      "ArrowUp" => @pointed = @cursor + Spot { x: 0.0, y: -key_step }
      "ArrowDown" => @pointed = @cursor + Spot { x: 0.0, y: key_step }
      "Enter" | " " => if not key.repeat { place_or_remove() }
      else => return
    }

    key.prevent_default()
  }

  <div
    id="sketch"
    role="application"
    aria-label="Your courtyard. Arrow keys move, and Enter places or removes a fountain."
    tabindex="0"
    on.pointerdown={
      if event.button == 0 and not is_double_press(opened_by, event) { @pointers.press(event) }
    }
    on.mousedown={@is_repeated_click = event.click_count > 1}
    on.pointermove={
      _ = @pointers.move(event)
      @pointed = spot_under(event)
    }
    on.pointerup={lift(event)}
    on.pointercancel={@pointers.cancel(event)}
    on.keydown={press(event)}
  >
    <svg viewBox={@frame.view_box()} aria-hidden="true">
      <Ground rooms={@plan.rooms} tiles={@tiles} id_prefix="sketch-"/>
      for at, center in @design.fountains key at {
        <g class="placed" class.wrong={faults.any(fault => fault.fountain() == at)}>
          <Fountain place={center} is_flowing={false}/>
          <path d={drawing.outline(basin(center))}/>
          <text transform="{drawing.moved_to(center.spot())} scale(0.07)">"{at + 1}"</text>
        </g>
      }
      aimed = fountain_within(1.0).map(at => @design.fountains[at]) else @cursor.nearby_point()
      <path class="cursor" d={drawing.outline(basin(aimed))}/>
    </svg>
  </div>
}

// This is far enough in that a new fountain never makes the frame grow.
fn within(frame: Frame, spot: Spot) -> Spot {
  inset = 1.5
  Spot {
    x: spot.x.clamp(frame.left + inset, frame.left + frame.width - inset),
    y: spot.y.clamp(frame.top + inset, frame.top + frame.height - inset),
  }
}
