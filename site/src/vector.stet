import math { tau }

import ./point { Point }

// A place or a movement that needn't be whole, or on the board.
pub data Vector { x: F64 = 0.0, y: F64 = 0.0 }
pub Vector is vector

pub fn Vector.to(point: Point) -> Vector { Vector { x: F64(point.x), y: F64(point.y) } }
pub fn Vector.at_angle(radians: F64) -> Vector { Vector { x: radians.cos(), y: radians.sin() } }

pub fn Vector.dot(self, other: Vector) -> F64 { @x * other.x + @y * other.y }
pub fn Vector.length(self) -> F64 { @dot(self).sqrt() }
pub fn Vector.angle(self) -> F64 { @y.atan2(@x) }

// The same direction with a length of 1. Zero has no direction, and stays zero.
pub fn Vector.unit(self) -> Vector {
  if @length() == 0.0 { self } else { self / @length() }
}

// This many directions, spaced evenly round a circle from this one. Each has a length of 1.
pub fn Vector.ring_of_directions(self, count: Size) -> List<Vector> {
  first = @angle()
  List.filled_by(count, i => Vector.at_angle(first + tau * F64(i) / F64(count)))
}

// This is none for a place that's off the board.
pub fn Vector.nearest_point(self) -> Point? {
  claim if result is some(point) { F64(point.x) == @x.round() and F64(point.y) == @y.round() }
  claim if result is not none { @x.abs() < 450.5 and @y.abs() < 350.5 }
  claim if @x.abs() < 450.5 and @y.abs() < 350.5 { result is not none }

  Point.on_board(try @x.round().to_int(), try @y.round().to_int())
}

pub proof fn rounds_back(point: Point) { claim Vector.to(point).nearest_point() == point }
