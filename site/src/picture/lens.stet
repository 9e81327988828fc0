// The perspective between the kitchen and its picture.
import ../rules/room { Point, Spot }

pub const width = 1600.0
pub const height = 900.0

const horizon = -250.0
const eye_height = 961.0
const eye_distance = 2320.0
const scale_at_back = 0.9

// A place in the picture, and how large things look there.
pub data Pixel { x: F64, y: F64, scale: F64 = 1.0 }

pub fn project(point: Point) -> Pixel {
  scale = scale_at_back / (1.0 - point.z / eye_distance)
  Pixel { x: width / 2.0 + point.x * scale, y: horizon + (eye_height - point.y) * scale, scale }
}

pub fn on_floor(spot: Spot) -> Pixel { project(spot.raised(0.0)) }

// The place on the floor that's seen at a pixel. For one on the wall, it's the floor below.
pub fn floor_at(pixel: Pixel) -> Spot {
  scale = max((pixel.y - horizon) / eye_height, scale_at_back)
  Spot { x: (pixel.x - width / 2.0) / scale, z: (1.0 - scale_at_back / scale) * eye_distance }
}

test "a place on the floor is found again from its pixel" {
  spot = Spot { x: each(-620.0, 0.0, 333.0), z: each(0.0, 200.0, 520.0) }
  expect floor_at(on_floor(spot)).distance_to(spot) < 0.001
}
