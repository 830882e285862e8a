// The tile that the player holds, or the laid one that they ask about, and who has the last word on
// that. A button counts as a key here.
//
// A pointer that moves always has the last word. Once a key or the game has changed what's shown,
// the pointer is at rest until it moves more than a tremor. At rest, it only takes the tile of a
// dot that's under it, and not even that if a key has the last word.
import ./current
import ./geometry/point { Spot }
import ./rules/hand { Hand }
import ./rules/tile { Shape, Tile }
import ./rush

// A pointer that has moved no more than this many pixels is still at rest.
const tremor = 4.0

type Input = pointer | key

pub var hand = first_hand()

// This is the position in the paving of a tile that a pointer or a key has picked out.
var asked_about: Size? = none

var last_word = Input.pointer

// A pointer last aimed the tile here, so a tap here lays it. Keys can hold it out somewhere else.
var pointed_out: Tile? = none

// This counts the times that a key has picked out a tile or a shape. At each, the pointer comes to
// rest, and a zoomed board pans to the tile.
pub var picks = 0

pub live can_aim = current.outcome == :playing and not rush.is_showing
pub live inspected = if @hand.is_out { none } else { @asked_about }

pub live picked = if @inspected is some(at) {
  some(current.game.paving.tiles[at])
} else {
  @hand.aim
}

// The preview follows just the aim, so it isn't worked out again whenever the hand moves.
live aim = @hand.aim
pub live preview = if @aim is some(tile) { current.game.after(tile) } else { none }

// The hand never offers a tile that would be refused.
tested claim (@hand.aim is none) == (@preview is none)

// A game that's still going opens with a tile held out, to show what one can do.
fn first_hand() -> Hand {
  var held = Hand(current.game.paving)
  if current.outcome != :playing { held.put_away() }
  held
}

pub fn start_afresh() { @hand = first_hand() }

// Nothing that was aimed at or asked about still stands once the paving has changed.
pub fn clear() {
  @last_word = :pointer
  @pointed_out = none
  @asked_about = none
  @hand.put_away()
}

fn picked_by_key() {
  @last_word = :key
  @picks += 1
}

// This says which shape but not where, so it leaves the last word with whoever had it. A mouse
// that's resting on one of the new shape's dots can then take that dot's tile.
pub fn pick_up(shape: Shape) {
  if not @can_aim { return }
  @hand.pick_up(shape, current.game.paving)
  @picks += 1
}

pub fn swap() { pick_up(@hand.shape.other()) }

pub fn turn(step: Int) {
  if not @can_aim { return }
  @hand.turn(step, current.game.paving)
  picked_by_key()
}

pub fn slide(steps: Int) {
  if not @can_aim { return }
  @hand.slide(steps, current.game.paving)
  picked_by_key()
}

// Goes through the tiles in the order that they were laid, starting at the latest choice.
pub fn ask_why(step: Int) {
  if rush.is_showing { return }
  @asked_about = match @inspected {
    some(at) => (at + step).floor_mod(current.game.paving.tiles.size)
    none => current.game.choices.last()?.at else 0
  }

  @hand.put_away()
  picked_by_key()
}

// A hint holds out this tile, or with none, clears the board for its words.
pub fn hold_for_hint(tile: Tile?) {
  if tile is some(hinted) {
    @hand.move_to(hinted)
  } else {
    @asked_about = none
    @hand.put_away()
  }

  picked_by_key()
}

// Pointing at a laid tile asks why it's there, unless that's right beside a place for the held one.
pub fn point_at(spot: Spot) {
  if rush.is_showing { return }
  @last_word = :pointer
  if @can_aim { @hand.point_at(spot, current.game.paving) }
  is_beside_a_place = @hand.aim is not none and @hand.spot().distance_to(spot) < 1.3
  @asked_about = current.game.paving.tiles.find_where(tile => tile.covers(spot))
  if @asked_about is not none and not is_beside_a_place { @hand.put_away() }
  @pointed_out = @hand.aim
}

pub fn rest_at(spot: Spot) {
  if @last_word == :key or not @can_aim { return }
  if @hand.dot_at(spot, current.game.paving) is not none { point_at(spot) }
}

// Aims a tap, and returns whether that's where a pointer had already aimed the tile.
pub fn point_again_at(spot: Spot) -> Bool {
  before = if @hand.aim == @pointed_out { copy @hand.aim } else { none }
  point_at(spot)
  @hand.aim == before
}

// A tile that has found a place stays there, so that its button can lay it.
pub fn leave() {
  @asked_about = none
  if @hand.aim is none { @hand.put_away() }
}

// Tells whether the pointer over a board is moving or at rest. The board says what's under it.
pub helper hover_tracker(spot_under: fn(PointerEvent) -> Spot) {
  // This is the latest event of a mouse or a pen that's over the board.
  var hovering: PointerEvent? = none

  // That pointer came to rest here, and hasn't yet moved on.
  var resting: PointerEvent? = none

  task come_to_rest {
    restart on @picks, rush.tiles_shown

    @resting = @hovering
    if @resting is some(pointer) { rest_at(spot_under(pointer)) }
  }

  pub fn move(pointer: PointerEvent) {
    if not pointer.touch { @hovering = pointer }
    if @resting is some(rest) and is_near(rest, pointer) {
      rest_at(spot_under(pointer))
    } else {
      @resting = none
      point_at(spot_under(pointer))
    }
  }

  // A pan or a zoom undoes no key, but it can bring something else under the mouse.
  pub fn board_moved(pointer: PointerEvent) {
    if pointer.touch { return }
    if @resting is not none { @resting = pointer }
    move(pointer)
  }

  pub fn forget() {
    @hovering = none
    @resting = none
  }
}

fn is_near(one: PointerEvent, other: PointerEvent) -> Bool {
  (other.client_x - one.client_x).hypot(other.client_y - one.client_y) <= tremor
}
