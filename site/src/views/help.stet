// How to play.
import icons { Icon }
import widgets/dialog { Dialog }
import widgets/shortcuts
import ../geometry/point { Point, origin }
import ../keys
import ../rules/tile { Tile }
import ./dialog_header { DialogHeader }
import ./drawing
import ./pieces { TileFace }

const dart = Tile(:dart, origin, 0)
const matched = [dart, dart.side(1).mate().tile(:kite), dart.side(2).mate().tile(:kite)]
const mismatched = [dart, Tile(:kite, Point(0, 0, 1, -1), 5)]

pub view Help() {
  var is_open = false

  <button class="ghost icon" aria-label="How to play" on.click={@is_open = true}>
    <Icon name={icons.circle_question_mark}/>
  </button>
  if @is_open {
    <Dialog class="help" aria-label="How to play" on.close={@is_open = false}>
      <DialogHeader title="How to play" on.close={@is_open = false}/>
      <Rules/>
      <h3>"Moving a tile"</h3>
      <p>
        "Faint dots mark where your tile fits. Point at one, and the tile turns into place. "
        "Click to lay it, or right-click for the other shape. With a finger, tap once to aim and "
        "again to lay. Enter lays it too, and these keys do the rest."
      </p>
      <shortcuts.Sheet commands={keys.commands}/>
      <Extras/>
    </Dialog>
  }
}

view Rules() {
  <p>
    "Touch every fountain with a tile before your choices run out. "
    <strong>"Par"</strong>
    " is the fewest choices that can win a courtyard. Win in par, and you earn a star."
  </p>
  <div class="examples">
    <Example tiles={matched} caption="The arcs join, so these fit."/>
    <Example tiles={mismatched} caption="The arcs break, so these don't."/>
  </div>
  <p>
    "These are Roger Penrose's tiles. As long as their arcs join, their pattern never repeats, "
    "and there are only seven ways to close a corner. So a bare side often has room for just one "
    "of the two shapes. That tile is "
    <strong>"forced"</strong>
    ": it's laid for free, and may force others. "
    "Point at a laid tile to see why it's there."
  </p>
  <p>
    "A choice that fits can still lead to a side where neither shape does. Then you'll need Undo. "
    "Tiles carry on under the wall, and have to match there too, so the cause may be out of sight."
  </p>
}

view Extras() {
  <h3>"Hints"</h3>
  <p>
    "Hint holds out a tile that leads to a win in par. If par can't be made from here, it says how "
    "many choices to undo. A search can take a few seconds, and Stop or Escape ends it."
  </p>
  <h3>"Courtyards of your own"</h3>
  <p>
    "In the list of courtyards, "
    <strong>"Make your own"</strong>
    " lets you pick the walls and the first tiles, and place up to eight fountains. Each has to be "
    "inside the walls, and clear of those tiles and of the others. The page finds the par, which "
    "can be at most 4. "
    <strong>"Surprise me"</strong>
    " makes one at random."
  </p>
  <p>
    "Yours follow the nine in the list. "
    <strong>"Copy link"</strong>
    " gives an address that adds one to a friend's list, and "
    <strong>"Remove"</strong>
    " deletes it with its game and result."
  </p>
  <p>
    <strong>"Edit"</strong>
    " changes the name or the fountains of one of yours. It keeps your choices as far as they can "
    "still be made, and your best result unless that's below the new par. A star goes by the new "
    "par. A link that you copied earlier still gives the old design."
  </p>
}

view Example(tiles: [Tile], caption: Str) {
  <figure>
    <svg viewBox="-1.7 -1.7 3.4 2.8" aria-hidden="true">
      for at, tile in tiles key at {
        <g transform={drawing.placement(tile)}><TileFace shape={tile.shape}/></g>
      }
    </svg>
    <figcaption>{caption}</figcaption>
  </figure>
}
