// What part of the courtyard is showing, and what's under a pixel of the board.
import extra/gestures { Motion }
import extra/zoomable/zoom { Extent, Zoom, point_at }
import ../geometry/point { Spot }
import ./drawing { Frame }

pub const closest = 4.0

// `width` and `height` are the board's, in pixels.
pub data Camera { frame: Frame, width: F64, height: F64 }

// An SVG is drawn as large as will fit, in the middle of its element.
fn Camera.extents(self) -> (Extent, Extent) {
  unit = min(@width / @frame.width, @height / @frame.height)
  (Extent(@width, @frame.width * unit), Extent(@height, @frame.height * unit))
}

pub fn Camera.spot_under(self, x: F64, y: F64, lens: Zoom) -> Spot {
  (across, down) = @extents()
  Spot {
    x: @frame.left + @frame.width * point_at(x, lens.x, lens.scale, across),
    y: @frame.top + @frame.height * point_at(y, lens.y, lens.scale, down),
  }
}

pub fn Camera.follow(self, motion: Motion, edit lens: Zoom) {
  (across, down) = @extents()
  lens.follow(motion, across, down, closest)
}

pub fn zoomed(frame: Frame, lens: Zoom) -> Frame {
  (width, height) = (frame.width / lens.scale, frame.height / lens.scale)
  left = frame.left + frame.width * lens.x - width / 2.0
  top = frame.top + frame.height * lens.y - height / 2.0
  Frame { left, top, width, height }
}
