import math
import random
import ../geometry/point { Spot, origin }
import ./model
import ./session { Session }
import ./slow_search { fewest_choices_to_win }

pub const two_wells = Design {
  walls: :gate,
  start: :kite,
  fountains: [Point(1, 0, 4, 1), Point(-1, 0, -4, -1)],
  name: "Two Wells",
}

pub fn solved(design: Design) -> Puzzle { solve(design) else panic("it can be won") }

fn in_the_gate(fountains: [Center]) -> Design { Design { ..two_wells, fountains } }

test "each of the nine gives its walls, and the tips and headings of five kites or five darts" {
  (at, start) = (each(0..9), each(Shape.kite, Shape.dart))
  (draft, original) = (Design { walls: Walls.all[at], start }.draft(), atlas.courtyards[at])
  expect draft.rooms == original.rooms
  expect draft.first_tiles.map(it => (it.shape, it.corner(0), it.heading))
    == original.first_tiles.map(it => (start, it.corner(0), it.heading))

  game = Game(draft)
  expect game.paving.tiles.size == if start == :kite { 5 } else { 15 }
  expect game.outcome() == :playing
}

test "a design has one to eight fountains" {
  ring: List<Center> = List.filled_by(10, heading => point.short_step(heading).scaled(5))
  expect in_the_gate([]).faults() == [:no_fountains]
  expect in_the_gate(ring[..each(1, 8)]).faults().is_empty()
  expect in_the_gate(ring[..9]).faults() == [:too_many_fountains]
}

test "a basin mustn't touch the wall, another basin or a tile, even at a point" {
  (near, far) = (Point(3, 0, 0, 0), Point(5, 0, 0, 0))
  expect in_the_gate([each(near, far)]).faults().is_empty()
  expect in_the_gate([near, Point(6, 0, 0, 0)]).faults() == [:outside_walls(1)]
  expect in_the_gate([near, far]).faults() == [:touches_basin(1, 0)]
  expect in_the_gate([far, Point(-5, 0, 0, 0), far]).faults() == [:touches_basin(2, 0)]
  expect in_the_gate([Point(2, 0, 1, -1)]).faults() == [:touches_tile(0)]
  expect Design { ..in_the_gate([near]), start: :dart }.faults() == [:touches_tile(0)]
  expect Design { ..in_the_gate([origin]), walls: :cloister }.faults() == [:outside_walls(0)]
}

test "a name has up to 30 characters, and a blank one is My courtyard" {
  letter = each("a", "é", "🌸")
  expect Design { ..two_wells, name: letter.repeat(30) }.faults().is_empty()
  expect Design { ..two_wells, name: letter.repeat(31) }.faults() == [:long_name]
  expect Design { ..two_wells, name: each("", " \t", "\u{3000}") }.title() == "My courtyard"
  expect Design { ..two_wells, name: " a  b " }.title() == " a  b "
}

fn is_on_the_floor(rooms: [List<Spot>], spot: Spot) -> Bool {
  List.filled_by(20, way => (F64(way) + 0.5) * 0.1 * math.pi).all(angle => {
    near = spot + Spot { x: angle.sin(), y: angle.cos() } * 1e-5
    rooms.any(room => model.encloses(room, near))
  })
}

fn rim(fountain: Point) -> List<Spot> { basin(fountain).map(corner => corner.spot()) }

// Such basins have corners on the rooms' corners, walls and seams, where it's easiest to go wrong.
test "a basin is inside just when the model finds floor all round each of its corners" {
  draft = Design { walls: Walls.all[each(0..9)], start: :kite }.draft()
  rooms = draft.rooms.map(room => room.map(corner => corner.spot()))
  exact_rooms = draft.first_paving().rooms
  for corner in draft.rooms.flat_map(room => room) {
    for center in basin(corner).flat_map(basin) + basin(corner) {
      expect is_inside(center, exact_rooms) == rim(center).all(it => is_on_the_floor(rooms, it))
    }
  }
}

test "two basins touch just when one's center is on a basin of twice the size round the other" {
  doubled = courtyard.decagon(origin, 2).map(corner => corner.spot() * (1.0 + 1e-7))
  for center in model.points_within(2.5) {
    expect basins_touch(origin, center) == model.encloses(doubled, center.spot())
  }
}

test "designs are the same just when their walls, start and fountains match" (
  one: Design,
  other: Design,
) {
  expect Design { ..one, fountains: one.fountains.reversed(), name: other.name }.fingerprint()
    == one.fingerprint()
  expect (Design { ..one, walls: other.walls }.fingerprint() == one.fingerprint())
    == (one.walls == other.walls)
  expect (Design { ..one, start: other.start }.fingerprint() == one.fingerprint())
    == (one.start == other.start)

  (ours, theirs) = (one.fountains, other.fountains)
  is_same = (ours + theirs).all(center => {
    ours.count(it => it == center) == theirs.count(it => it == center)
  })

  expect (Design { ..one, fountains: theirs }.fingerprint() == one.fingerprint()) == is_same
  expect atlas.find(one.draft().id) is none
}

test "a design gets its par, and an allowance of one more, if four choices can win it" {
  set_time_limit(120s)
  ring: List<Center> = [Point(8, 0, -1, 0), Point(-5, 0, -7, 0), Point(2, 0, -12, 0)]
  (design, par) = each(
    (in_the_gate([Point(5, 0, 0, 0)]), 1),
    (two_wells, 2),
    (
      Design { walls: :twins, start: :dart, fountains: [Point(-1, 0, -2, 0), Point(-4, 0, 11, 0)] },
      3,
    ),
    (Design { walls: :cloister, start: :dart, fountains: ring }, 4),
  )
  made = solved(design).courtyard("sample")
  expect made.par() == par and made.allowance == par + 1
  expect Session(made, made.route).game.outcome() == :won
}

test "one that takes five choices has no par, and nor has one with a fault" {
  fountains = atlas.the_cloister.fountains.filter_map(it => Center.of(it))
  expect solve(Design { walls: :cloister, start: :kite, fountains }) is none
  expect solve(in_the_gate([Point(6, 0, 0, 0)])) is none
}

test "a random design has the par that trying every choice gives it, or is refused if that's over 4" {
  set_time_limit(120s)
  (at, start) = (each(0..9), each(Shape.kite, Shape.dart))
  var dice = random.new(at), design = Design { walls: Walls.all[at], start }
  while design.fountains.size < 1 + at % 4 {
    design.fountains.push(Point(dice.between(-9, 9), 0, dice.between(-9, 9), dice.between(-9, 9)))
    if not design.faults().is_empty() { _ = design.fountains.pop() }
  }

  made = solve(design).map(puzzle => puzzle.courtyard("sample"))
  expect made?.par() == fewest_choices_to_win(Game(design.draft()), most: 4)
  if made is some(it) { expect Session(it, it.route).game.outcome() == :won }
}
