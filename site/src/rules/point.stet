import json { Json }

// A place in centimeters, or a velocity in centimeters a minute. x grows toward the sea, and y
// toward the south. They're whole numbers, so that the rules about movement are exact.
pub data Point { x: Int = 0, y: Int = 0 }
pub Point is Json

pub const meter = 100

pub fn Point.from_meters(x: F64, y: F64) -> Point { Point { x: centimeters(x), y: centimeters(y) } }

pub fn centimeters(meters: F64) -> Int { (meters * 100.0).round().to_int_clamped() }

pub fn Point.in_meters(self) -> (F64, F64) { (F64(@x) / 100.0, F64(@y) / 100.0) }

pub fn Point.plus(self, other: Point) -> Point {
  // The claims about a move use this too, so they wouldn't notice a slip in it.
  claim result.x - @x == other.x and result.y - @y == other.y

  Point { x: @x + other.x, y: @y + other.y }
}

pub fn Point.minus(self, other: Point) -> Point { Point { x: @x - other.x, y: @y - other.y } }

pub fn Point.distance_to(self, other: Point) -> Int {
  (across, down) = (F64(other.x - @x), F64(other.y - @y))
  (across * across + down * down).sqrt().to_int_clamped()
}

// Returns the same direction at another length. Zero has no direction, and stays zero.
pub fn Point.with_length(self, length: Int) -> Point {
  own_length = max(1, @distance_to(Point {}))
  Point { x: @x * length / own_length, y: @y * length / own_length }
}

// Returns a step toward `goal` that's no longer than `reach`, and doesn't overshoot.
pub fn Point.step_toward(self, goal: Point, reach: Size) -> Point {
  gap = goal.minus(self)
  if @distance_to(goal) <= reach { gap } else { gap.with_length(reach) }
}

expect Point {}.step_toward(Point { x: 300, y: -400 }, 50) == Point { x: 30, y: -40 }
expect Point {}.step_toward(Point { x: 3, y: 4 }, 50) == Point { x: 3, y: 4 }
expect Point {}.step_toward(Point {}, 0) == Point {}
