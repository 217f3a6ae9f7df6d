// Flattens places in the room into places in a drawing.
import ./vector { Vector }

// With both angles at 0, the camera is on the floor at her right. At a turn of 90 it faces her.
pub data Camera { turn: F64 = 20.0, rise: F64 = 14.0 }

// A place in the drawing, where y runs down. Greater depths are nearer to the camera.
pub data Point { x: F64, y: F64, depth: F64 }

// A line with round ends. The head is a very wide one that has no length.
pub data Stroke { points: List<Point>, width: F64 }

pub fn Camera.see(self, place: Vector) -> Point {
  (turn, rise) = (@turn.to_radians(), @rise.to_radians())
  nearness = place.x * turn.sin() + place.z * turn.cos()
  Point {
    x: place.x * turn.cos() - place.z * turn.sin(),
    y: nearness * rise.sin() - place.y * rise.cos(),
    depth: nearness * rise.cos() + place.y * rise.sin(),
  }
}

pub fn Camera.stroke(self, places: [Vector], width: F64) -> Stroke {
  Stroke { points: places.map(place => @see(place)), width }
}

pub fn Stroke.path(self) -> Text {
  "M" + @points.map(point => "{point.x.to_fixed(1)} {point.y.to_fixed(1)}").join("L")
}

test "from the front, her right is on the left of the picture" {
  point = Camera { turn: 90, rise: 0 }.see(Vector(0, 100, 10))
  expect point.x.is_near(-10, 0.001) and point.y.is_near(-100, 0.001)
}
