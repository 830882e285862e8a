// The courtyard's wall, its bare earth and the tiles that have been laid.
import ../geometry/point { Point }
import ../rules/tile { Tile }
import ./drawing
import ./pieces { TileFace }

// A second picture on the page needs an `id_prefix`, or it would be cut to the first one's walls.
pub view Ground(rooms: [List<Point>], tiles: [Tile], id_prefix: Literal = "") {
  live plan = drawing.floor_plan(rooms)

  <defs>
    <clipPath id="{id_prefix}inside-walls"><path d={@plan}/></clipPath>
    <pattern
      id="{id_prefix}gravel"
      width="0.9"
      height="0.9"
      patternUnits="userSpaceOnUse"
      patternTransform="rotate(27)"
    >
      <path class="pebbles" d="M.1 .1h.01M.55 .25h.03M.3 .6v.02M.75 .72h.01"/>
    </pattern>
  </defs>

  // The earth is drawn over the rooms' outlines, which leaves a wall only round the outside.
  <path class="wall footing" d={@plan}/>
  <path class="wall stone" d={@plan}/>
  <path class="wall coping" d={@plan}/>
  <path class="wall kerb" d={@plan}/>
  <path class="earth" d={@plan}/>
  <path d={@plan} fill="url(#{id_prefix}gravel)"/>
  <g clip-path="url(#{id_prefix}inside-walls)">
    for at, tile in tiles key at { <LaidTile tile={tile}/> }
  </g>
}

view LaidTile(tile: Tile) {
  <g
    class="tile"
    transform={drawing.placement(tile)}
    style.--shade={(tile.heading - 4).abs() * 2 - 5}
  >
    <g class="landing"><TileFace shape={tile.shape}/></g>
  </g>
}
