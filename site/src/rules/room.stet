// The kitchen's measurements. x runs to the right from the middle of the room, z runs from the
// cupboards toward the audience, and y runs up from the floor. The cat is about 130 long.

pub const half_width = 620.0
pub const depth = 520.0
pub const ceiling = 760.0

// A place on the floor, or the way from one such place to another.
pub data Spot { x: F64, z: F64 }

// A place in the air, or a velocity.
pub data Point { x: F64 = 0.0, y: F64 = 0.0, z: F64 = 0.0 }

pub fn Spot.at_angle(angle: F64) -> Spot { Spot { x: angle.cos(), z: angle.sin() } }

pub fn Spot.plus(self, other: Spot) -> Spot { Spot { x: @x + other.x, z: @z + other.z } }

pub fn Spot.minus(self, other: Spot) -> Spot { Spot { x: @x - other.x, z: @z - other.z } }

pub fn Spot.times(self, factor: F64) -> Spot { Spot { x: @x * factor, z: @z * factor } }

pub fn Spot.quarter_turn(self) -> Spot { Spot { x: -@z, z: @x } }

pub fn Spot.along(self, direction: Spot) -> F64 { @x * direction.x + @z * direction.z }

pub fn Spot.length(self) -> F64 { (@x * @x + @z * @z).sqrt() }

pub fn Spot.distance_to(self, other: Spot) -> F64 { @minus(other).length() }

// The same direction at another length. A way that goes nowhere is taken to point right.
pub fn Spot.with_length(self, length: F64) -> Spot {
  current = @length()
  if current > 0.0 { @times(length / current) } else { Spot { x: length, z: 0.0 } }
}

pub fn Spot.no_longer_than(self, limit: F64) -> Spot {
  if @length() > limit { @with_length(limit) } else { self }
}

pub fn Spot.raised(self, height: F64) -> Point { Point { x: @x, y: height, z: @z } }

pub fn Spot.is_indoors(self) -> Bool { -half_width <= @x <= half_width and 0.0 <= @z <= depth }

pub fn Spot.kept_indoors(self) -> Spot {
  claim result.is_indoors()
  claim if @is_indoors() { result == self }

  Spot { x: within(@x, -half_width, half_width), z: within(@z, 0.0, depth) }
}

pub fn Point.below(self) -> Spot { Spot { x: @x, z: @z } }

pub fn Point.plus(self, other: Point) -> Point {
  Point { x: @x + other.x, y: @y + other.y, z: @z + other.z }
}

pub fn Point.times(self, factor: F64) -> Point {
  Point { x: @x * factor, y: @y * factor, z: @z * factor }
}

// The point that's `share` of the way to `other`.
pub fn Point.toward(self, other: Point, share: F64) -> Point {
  @times(1.0 - share).plus(other.times(share))
}

// Whether a point is over the disc of this radius on the floor. The claims measure with this, so
// that they don't lean on the code's own `distance_to`.
pub spec fn is_within(at: Point, radius: F64, center: Spot) -> Bool {
  (across, forward) = (at.x - center.x, at.z - center.z)
  (across * across + forward * forward).sqrt() < radius
}

pub fn Point.is_indoors(self) -> Bool { @below().is_indoors() and 0.0 <= @y <= ceiling }

pub fn Point.kept_indoors(self) -> Point {
  claim result.is_indoors()
  claim if @is_indoors() { result == self }

  @below().kept_indoors().raised(within(@y, 0.0, ceiling))
}

// Unlike `clamp`, this brings even a NaN into range, so no slip in the physics can lose a mote.
fn within(value: F64, low: F64, high: F64) -> F64 {
  if value > high { high } else if value >= low { value } else { low }
}

expect Point { x: 9000.0, y: F64.nan(), z: -1.0 }.kept_indoors() == Point { x: 620.0 }
expect Spot { x: 3.0, z: 4.0 }.with_length(10.0) == Spot { x: 6.0, z: 8.0 }
