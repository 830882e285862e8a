// What part of the courtyard is showing, and what's under a pixel of the board.
import extra/gestures { Motion }
import extra/zoomable/zoom { Extent, Zoom, drawn_at, point_at }
import ../geometry/point { Spot }
import ./drawing { Frame }

pub const closest = 4.0

// `width` and `height` are the board's, in pixels.
pub data Camera { frame: Frame, width: F64, height: F64 }

// An SVG is drawn as large as will fit, in the middle of its element.
fn Camera.extents(self) -> (Extent, Extent) {
  unit = min(@width / @frame.width, @height / @frame.height)
  (Extent(@width, @frame.width * unit), Extent(@height, @frame.height * unit))
}

pub fn Camera.spot_under(self, x: F64, y: F64, lens: Zoom) -> Spot {
  (across, down) = @extents()
  Spot {
    x: @frame.left + @frame.width * point_at(x, lens.x, lens.scale, across),
    y: @frame.top + @frame.height * point_at(y, lens.y, lens.scale, down),
  }
}

pub fn Camera.follow(self, motion: Motion, edit lens: Zoom) {
  (across, down) = @extents()
  lens.follow(motion, across, down, closest)
}

pub fn Camera.zoom_by(self, scale: F64, edit lens: Zoom) {
  @follow(Motion { x: @width / 2.0, y: @height / 2.0, scale }, edit lens)
}

fn Camera.pixel_of(self, spot: Spot, lens: Zoom) -> (F64, F64) {
  (across, down) = @extents()
  x = drawn_at((spot.x - @frame.left) / @frame.width, lens.x, lens.scale, across)
  y = drawn_at((spot.y - @frame.top) / @frame.height, lens.y, lens.scale, down)
  (x, y)
}

pub fn Camera.shows(self, spot: Spot, lens: Zoom) -> Bool {
  (x, y) = @pixel_of(spot, lens)
  0.0 <= x <= @width and 0.0 <= y <= @height
}

// Pans no farther than it takes to show the whole of a tile whose center is at this spot.
fn Camera.pan_to(self, spot: Spot, edit lens: Zoom) {
  (x, y) = @pixel_of(spot, lens)
  margin = @pixel_of(spot + Spot { x: 1.5, y: 0.0 }, lens).0 - x
  (to_x, to_y) = (min(max(x, margin), @width - margin), min(max(y, margin), @height - margin))
  @follow(Motion { x: to_x, y: to_y, dx: to_x - x, dy: to_y - y }, edit lens)
}

// Shows a tile together with some marks, and zooms out if they can't all be seen otherwise.
pub fn Camera.bring_into_view(self, spot: Spot, marks: [Spot], edit lens: Zoom) {
  while lens.scale > 1.0 {
    for mark in marks { @pan_to(mark, edit lens) }
    @pan_to(spot, edit lens)
    if marks.all(mark => @shows(mark, lens)) { return }
    @zoom_by(0.5, edit lens)
  }
}

pub fn zoomed(frame: Frame, lens: Zoom) -> Frame {
  (width, height) = (frame.width / lens.scale, frame.height / lens.scale)
  left = frame.left + frame.width * lens.x - width / 2.0
  top = frame.top + frame.height * lens.y - height / 2.0
  Frame { left, top, width, height }
}
