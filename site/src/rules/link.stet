// A design as the query of a link.
import ../geometry/point { Point }
import ./design { Center, Design, Walls }
import ./tile { Shape }

// The parameters that matter, decoded.
pub data Query {
  walls: Text? = none,
  start: Text? = none,
  fountains: Text? = none,
  name: Text? = none,
}

pub type Malformed = walls | start | fountain(at: Size)

fn plural(shape: Shape) -> Text { "{shape.name}s" }

// The design may still have faults.
pub fn Query.design(self) -> Design {
  walls = Walls.from_name(@walls else "") else fail Malformed.walls
  start = Shape.all.first_where(shape => @start == plural(shape)) else fail Malformed.start

  var fountains = List<Center>()
  if @fountains is some(centers) and not centers.is_empty() {
    for center in centers.split('_') {
      fountains.push(read_center(center) else fail Malformed.fountain(fountains.size))
    }
  }

  // A name is one line, as it is in the designer's field.
  Design { walls, start, fountains, name: (@name else "").replace("\n", " ").replace("\r", " ") }
}

fn read_center(text: Str) -> Center? {
  [a, b, c, d] = text.split('.').list() else return none
  Center.of(Point(try a.to_int(), try b.to_int(), try c.to_int(), try d.to_int()))
}

// This is what follows the "?".
pub fn query_for(design: Design) -> Text {
  centers = design.fountains.map(it => "{it.a}.{it.b}.{it.c}.{it.d}").join("_")
  "walls={design.walls.name}&start={plural(design.start)}&fountains={centers}"
    + "&name={design.title().percent_encode()}"
}
