// The courtyards, roughly from the easiest to the hardest.
import ../geometry/point { Heading, Point, long_step, origin, short_step, turned }
import ./courtyard { Courtyard, decagon, rosette }
import ./tile { Tile }

pub const courtyards: List<Courtyard> = [
  garden_gate,
  star_court,
  the_clover,
  twin_courts,
  great_court,
  kite_yard,
  rose_garden,
  the_cloister,
  open_plaza,
]

pub const garden_gate = Courtyard {
  id: "gate",
  name: "Garden Gate",
  advice: "Look for a place where one tile brings many more with it.",
  rooms: [decagon(origin, 7)],
  first_tiles: rosette(:kite, origin),
  fountains: [Point(1, 0, 4, 1), Point(-1, 0, -4, -1)],
  allowance: 4,
  route: [Tile(:kite, Point(1, 1, 0, -1), 4), Tile(:dart, Point(4, -1, 3, -3), 9)],
}

pub const star_court = Courtyard {
  id: "star",
  name: "Star Court",
  advice: "The biggest rush isn't always the one that leads to the fountains.",
  rooms: star(8),
  first_tiles: rosette(:kite, out(0, 4), first: 1),
  fountains: [Point(-6, 0, -4, -1), Point(-7, 0, 2, 2), Point(0, 0, 0, -3), Point(3, 0, 4, 1)],
  allowance: 4,
  route: [
    Tile(:kite, Point(5, 1, 0, 1), 7), Tile(:dart, Point(3, 0, -1, 0), 1),
    Tile(:kite, Point(0, -1, -3, 1), 8),
  ],
}

pub const the_clover = Courtyard {
  id: "clover",
  name: "The Clover",
  advice: "With the right start, one choice can spill into every leaf.",
  rooms: clover(7),
  first_tiles: rosette(:kite, origin),
  fountains: [
    Point(-4, -1, 1, 8), Point(10, 0, 3, 0), Point(8, 0, -1, -4), Point(1, 1, 5, 1),
    Point(-5, -1, -6, -2),
  ],
  allowance: 5,
  route: [
    Tile(:dart, Point(-1, 0, -1, 1), 0), Tile(:kite, Point(1, 0, -1, -1), 4),
    Tile(:kite, Point(-4, -1, -4, 1), 7),
  ],
}

pub const twin_courts = Courtyard {
  id: "twins",
  name: "Twin Courts",
  advice: "Get the paving ready before you send it through the gap.",
  rooms: [decagon(Point(0, 0, -3, -3), 8), decagon(Point(0, 0, 3, 3), 8)],
  first_tiles: rosette(:kite, Point(0, 0, -4, -4)),
  fountains: [Point(-1, -1, -8, -1), Point(2, 0, 5, -1), Point(-2, 1, 3, 8), Point(3, 0, -1, -4)],
  allowance: 4,
  route: [
    Tile(:kite, Point(-1, 2, -4, -3), 8), Tile(:dart, Point(0, 2, -3, -1), 3),
    Tile(:kite, Point(-1, 7, -2, 3), 7),
  ],
}

pub const great_court = Courtyard {
  id: "great",
  name: "Great Court",
  advice: "There's a choice here that lays more than four hundred tiles.",
  rooms: [decagon(origin, 16)],
  first_tiles: rosette(:kite, out(5, 6), first: 1),
  fountains: [
    Point(-1, 0, -1, 2), Point(9, 1, 7, 0), Point(-13, 0, -1, 2), Point(-4, -1, 0, 8),
    Point(8, 1, -1, -8), Point(-5, -1, -9, -2),
  ],
  allowance: 5,
  route: [
    Tile(:kite, Point(-5, 1, 0, 1), 7), Tile(:dart, Point(-4, 1, 3, 0), 2),
    Tile(:kite, Point(0, 3, 6, 1), 6), Tile(:kite, Point(9, -2, 7, -10), 7),
  ],
}

pub const kite_yard = Courtyard {
  id: "kite",
  name: "Kite Yard",
  advice: "A tile that forces nothing can still be the best start.",
  rooms: [Tile(:kite, origin, 5).corners().map(corner => corner.scaled(11))],
  first_tiles: rosette(:kite, origin),
  fountains: [Point(-1, -1, -4, -3), Point(0, -1, 2, 6), Point(8, 0, 0, 0)],
  allowance: 4,
  route: [
    Tile(:dart, Point(1, 0, 0, -1), 4), Tile(:kite, Point(-1, 2, 0, 1), 8),
    Tile(:dart, Point(0, -1, 0, -1), 2),
  ],
}

pub const rose_garden = Courtyard {
  id: "rose",
  name: "Rose Garden",
  advice: "A petal that the rush leaves behind will cost a choice of its own.",
  rooms: [decagon(origin, 7)] + bays([0, 2, 4, 6, 8], 9, 6),
  first_tiles: rosette(:kite, out(0, 12), first: 1),
  fountains: [
    Point(-7, 1, 0, 9), Point(1, 0, 3, 0), Point(8, 0, 0, -3), Point(0, 1, 6, 6),
    Point(-6, -1, -8, -1),
  ],
  allowance: 5,
  route: [
    Tile(:kite, Point(11, 0, 1, 1), 9), Tile(:dart, Point(8, 1, -3, 3), 4),
    Tile(:dart, Point(3, 0, -5, 7), 6), Tile(:dart, Point(-4, 5, -6, 15), 5),
  ],
}

pub const the_cloister = Courtyard {
  id: "cloister",
  name: "The Cloister",
  advice: "If you pave both ways round, the two ends may not agree where they meet.",
  rooms: bays([0, 1, 2, 3, 4, 5, 6, 7, 8, 9], 10, 4),
  first_tiles: rosette(:kite, out(5, 10)),
  fountains: [Point(0, 1, 7, 4), Point(9, 0, -1, -1), Point(-8, 0, 1, 4), Point(-8, 0, -2, -2)],
  allowance: 7,
  route: [
    Tile(:kite, Point(-9, 1, 0, -1), 4), Tile(:dart, Point(-7, -3, 1, -4), 9),
    Tile(:kite, Point(-7, 2, 2, 1), 3), Tile(:kite, Point(-5, 4, 5, 0), 8),
    Tile(:kite, Point(-2, 5, 9, 0), 9),
  ],
}

pub const open_plaza = Courtyard {
  id: "plaza",
  name: "Open Plaza",
  advice: "There's no limit here. Pave it all, and see if you can find a repeat.",
  rooms: [decagon(origin, 16)],
  first_tiles: rosette(:dart, origin),
  fountains: [],
  allowance: none,
  route: [],
}

pub fn find(id: Str) -> Courtyard? { courtyards.first_where(courtyard => courtyard.id == id) }

pub fn following(id: Str) -> Courtyard? {
  at = try courtyards.find_where(courtyard => courtyard.id == id)
  courtyards.get(at + 1)
}

fn out(heading: Heading, distance: Int) -> Point { short_step(heading).scaled(distance) }

fn bays(headings: [Heading], distance: Int, radius: Int) -> List<List<Point>> {
  headings.map(heading => decagon(out(heading, distance), radius))
}

// Three leaves. The lower two share a wall, and the hub reaches exactly to the end of that seam.
fn clover(radius: Int) -> List<List<Point>> {
  hub = List.filled_by(10, way => long_step(way).minus(short_step(way)).scaled(radius))
  [hub] + bays([0, 3, 7], radius, radius)
}

// Five rhombuses, with a decagon to cover the seams between them.
fn star(side: Int) -> List<List<Point>> {
  var rooms: List<List<Point>> = [decagon(origin, side)]
  for heading in 0..10 by 2 {
    tip = long_step(heading).scaled(side)
    rooms.push([origin, out(turned(heading, -1), side), tip, out(turned(heading, 1), side)])
  }

  rooms
}
