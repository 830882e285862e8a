// What's drawn over the paving: the held tile, the tiles that it would force, and dead ends.
import ../play
import ../rules/tile { Side }
import ./drawing
import ./pieces { TileFace }

pub view Forecast() {
  live paving = (play.preview else play.game).paving

  <g clip-path="url(#inside-walls)">
    <path class="foreseen" d={drawing.outlines(@paving.tiles[play.tiles_shown..])}/>
  </g>
}

pub view DeadEnds() {
  if play.is_rushing { return }
  for at, side in (play.preview else play.game).paving.dead_ends() key at {
    <path class="dead-end" d={drawing.outline([side.start, side.end()])}/>
  }
}

pub view HeldTile() {
  if not play.hand.is_out { return }
  spot = play.hand.spot()

  <g class="held" class.loose={play.hand.aim is none} style.translate="{spot.x}px {spot.y}px" style.rotate="{36 * play.hand.turns}deg">
    <path class="halo" d={drawing.outlines([drawing.upright(play.hand.shape)])}/>
    <TileFace shape={play.hand.shape}/>
  </g>
}
