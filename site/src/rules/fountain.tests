import math { tau }
import ../geometry/point { origin }
import ./model
import ./tile { Shape }

test "a tile reaches a fountain just when the model says that it touches the basin" {
  place = each(origin, Point(-13, 0, -1, 2))
  rim = List.filled_by(10, corner => {
    angle = F64(corner) * tau / 10.0
    place.spot() + Spot { x: angle.sin(), y: -angle.cos() }
  })

  (shape, heading) = (each(Shape.kite, Shape.dart), each(0..10))
  for step in model.points_within(3.0) {
    tile = Tile(shape, place.plus(step), heading)
    expect (Fountain(place, [tile]).reached_at is not none) == model.touches(tile, rim)
  }
}
