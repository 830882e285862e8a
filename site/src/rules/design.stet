// A courtyard of the player's own: what they pick, what may be wrong with it, and its par.
import json { Json }
import unicode
import ../geometry/convex { Convex }
import ../geometry/point { Point }
import ./atlas
import ./courtyard { Courtyard, basin }
import ./fountain { is_reached }
import ./game { Game }
import ./paving { Paving }
import ./search { shortest_win, wins }
import ./tile { Shape, Tile }

pub const most_fountains = 8
pub const longest_name = 30
pub const highest_par = 4

// Each is the id of one of the nine courtyards.
pub type Walls = gate | star | clover | twins | great | kite | rose | cloister | plaza
pub Walls is Json

pub fn Walls.original(self) -> Courtyard { atlas.find(@name) else panic("it's in the atlas") }

// A point that a link can spell.
pub type Center = Point
  where -99 <= it.a <= 99 and -99 <= it.b <= 99 and -99 <= it.c <= 99 and -99 <= it.d <= 99

pub data Design { walls: Walls, start: Shape, fountains: List<Center> = [], name: Text = "" }
Design is Json

pub fn Design.title(self) -> Text {
  if unicode.trim(@name).is_empty() { "My courtyard" } else { @name }
}

// Two designs have the same fingerprint just when their walls, start and fountains match, in any
// order. It's only for comparing them, and nothing is saved under it.
pub fn Design.fingerprint(self) -> Text {
  centers = @fountains.map(it => "{it.a}.{it.b}.{it.c}.{it.d}").sorted()
  "{@walls.name}/{@start.name}/{centers.join("_")}"
}

// It has no id, par or allowance. A kite and a dart with one center and heading have the same tip.
pub fn Design.draft(self) -> Courtyard {
  original = @walls.original()
  Courtyard {
    id: "",
    name: @title(),
    advice: "This one is yours. To share it, copy its link from the list of courtyards.",
    rooms: original.rooms,
    first_tiles: original.first_tiles.map(tile => Tile { ..tile, shape: @start }),
    fountains: @fountains,
    allowance: none,
    route: [],
  }
}

// `at` and `other` are positions in the design's fountains.
pub type Fault =
  | long_name
  | no_fountains
  | too_many_fountains
  | outside_walls(at: Size)
  | touches_tile(at: Size)
  | touches_basin(at: Size, other: Size)

pub fn Fault.fountain(self) -> Size? {
  match self {
    :outside_walls(at) | :touches_tile(at) | :touches_basin(at, _) => at
    else => none
  }
}

pub spec fn Design.is_sound(self) -> Bool {
  @title().char_count() <= 30
    and 1 <= @fountains.size <= 8
    and every at in 0..@fountains.size { @has_room_for(at, Game(@draft()).paving) }
}

spec fn Design.has_room_for(self, at: Size, start: Paving) -> Bool {
  require at < @fountains.size

  is_inside(@fountains[at], start.rooms)
    and not is_reached(@fountains[at], start.tiles)
    and every other in 0..at { not basins_touch(@fountains[other], @fountains[at]) }
}

// Each fountain that's wrong gets one fault. Of two basins that touch, the later is wrong.
pub fn Design.faults(self) -> List<Fault> {
  claim result.is_empty() == @is_sound()

  var faults = List<Fault>()
  if @title().char_count() > longest_name { faults.push(:long_name) }
  if @fountains.is_empty() { faults.push(:no_fountains) }
  if @fountains.size > most_fountains { return faults + [:too_many_fountains] }

  start = Game(@draft())
  spec is_fine_so_far = faults.is_empty()
  for at, fountain in start.fountains {
    invariant faults.is_empty()
      == (is_fine_so_far and every done in 0..at { @has_room_for(done, start.paving) })

    prove fountain.place == @fountains[at]
    if not is_inside(fountain.place, start.paving.rooms) {
      faults.push(:outside_walls(at))
    } else if fountain.reached_at is not none {
      faults.push(:touches_tile(at))
    } else if @fountains[..at].find_where(it => basins_touch(it, fountain.place)) is some(other) {
      faults.push(:touches_basin(at, other))
    }
  }

  faults
}

fn is_inside(fountain: Point, rooms: [Convex]) -> Bool {
  basin(fountain).all(corner => rooms.any(room => Convex([corner]).enters(room)))
}

fn basins_touch(one: Point, other: Point) -> Bool {
  Convex(basin(one)).touches(Convex(basin(other)))
}

// A design with a shortest way to win it.
pub data Puzzle { design: Design, route: List<Tile> }
Puzzle is Json

pub fn Puzzle.par(self) -> Size { @route.size }

// `id` is what it's saved under.
pub fn Puzzle.courtyard(self, id: Str) -> Courtyard {
  claim result.id == id and result.route == @route and result.allowance == result.par() + 1
  claim Courtyard { ..result, id: "", allowance: none, route: [] } == @design.draft()

  Courtyard { ..@design.draft(), id, allowance: @par() + 1, route: @route }
}

// This is none if the design has a fault, or if four choices can't win it. It may take seconds.
pub fn solve(design: Design) -> Puzzle? {
  claim if result is some(puzzle) {
    puzzle.design == design
      and design.is_sound()
      and wins(Game(design.draft()), puzzle.route)
      and 1 <= puzzle.par() <= 4
  }

  if not design.faults().is_empty() { return none }
  Puzzle { design, route: try shortest_win(Game(design.draft()), highest_par) }
}
