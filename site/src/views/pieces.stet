// The pictures of a tile and of a fountain.
import ../geometry/point { Point, origin }
import ../rules/courtyard { basin }
import ../rules/tile { Shape }
import ./drawing

pub view TileFace(shape: Shape) {
  <path class="glaze {shape.name}" d={drawing.outlines([drawing.upright(shape)])}/>
  <path class="arc tip" d={drawing.tip_arc(shape)}/>
  <path class="arc tail" d={drawing.tail_arc(shape)}/>
}

pub view Fountain(place: Point, is_flowing: Bool) {
  <g class="fountain" class.flowing={is_flowing} transform={drawing.moved_to(place.spot())}>
    <circle class="splash" r="1"/>
    <path class="rim" d={drawing.outline(basin(origin))}/>
    <path class="pool" d={drawing.outline(basin(origin))} transform="scale(0.8)"/>
    <circle class="ripple" r="0.72"/>
    <circle class="ripple late" r="0.72"/>
    for heading in 0..10 {
      <path class="jet" d="M0 -0.2V-0.62" transform="rotate({36 * heading})"/>
    }
    <circle class="spout" r="0.16"/>
  </g>
}
