// What's drawn over the paving: the held tile, what it would force, and notes on what's laid.
import ../aiming
import ../current
import ../rules/hand { dot_radius }
import ../rules/tile { Side }
import ../rush
import ./drawing
import ./pieces { TileFace }

const dot_outline = 0.05

// A dot for each place where the held shape fits. Their outlines would cross the forecast's.
pub view Places() {
  live shape = aiming.hand.shape
  live places = if aiming.can_aim { current.game.paving.places(@shape) } else { [] }

  for at, tile in @places key at {
    <circle
      class="place"
      r={dot_radius - dot_outline / 2.0}
      stroke-width={dot_outline}
      transform={drawing.moved_to(tile.middle())}
    />
  }
}

pub view Forecast() {
  live paving = (aiming.preview else current.game).paving

  <g clip-path="url(#inside-walls)">
    <path class="foreseen" d={drawing.outlines(@paving.tiles[rush.tiles_shown..])}/>
  </g>
}

pub view DeadEnds() {
  if rush.is_showing { return }
  for at, side in (aiming.preview else current.game).paving.dead_ends() key at {
    <path class="dead-end" d={drawing.outline([side.start, side.end()])}/>
  }
}

pub view ChoiceNumbers() {
  for at, choice in current.game.choices key at {
    <g class="choice" transform={drawing.moved_to(choice.tile.middle())}>
      <circle r="0.36"/>
      <text transform="scale(0.03)">"{at + 1}"</text>
    </g>
  }
}

// For a forced tile, this shows the other shape in its place, and the tile that ruled that out.
pub view Explanation() {
  at = aiming.inspected else return
  tiles = current.game.paving.tiles

  <path class="inspected" d={drawing.outline(tiles[at].corners())}/>
  if current.courtyard.reason_for(current.game.paving, at) is some(reason) {
    <path class="blocker" d={drawing.outline(tiles[reason.blocker].corners())}/>
    <path class="rival" d={drawing.outline(reason.side.tile(tiles[at].shape.other()).corners())}/>
  }
}

pub view HeldTile() {
  if not aiming.hand.is_out { return }

  spot = aiming.hand.spot()

  <g
    class="held"
    class.loose={aiming.hand.aim is none}
    style.translate="{spot.x}px {spot.y}px"
    style.rotate="{36 * aiming.hand.turns}deg"
  >
    <circle class="beacon" r="1.3"/>
    <path class="halo" d={drawing.outlines([drawing.upright(aiming.hand.shape)])}/>
    <TileFace shape={aiming.hand.shape}/>
  </g>
}
