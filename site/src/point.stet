// The rules measure in whole numbers, so that a climb plays out the same way on every machine.

// How many of the rules' units make one pixel of the print at its natural size.
pub const pixel = 10

// x runs right from the middle of the river, and y runs up from the water.
pub data Point { x: Int = 0, y: Int = 0 }

pub fn Point.from_pixels(x: Int, y: Int) -> Point { Point { x: x * pixel, y: y * pixel } }

pub fn Point.plus(self, other: Point) -> Point { Point { x: @x + other.x, y: @y + other.y } }

pub fn Point.minus(self, other: Point) -> Point { Point { x: @x - other.x, y: @y - other.y } }

pub fn Point.squared_distance(self, other: Point) -> Int {
  (@x - other.x) * (@x - other.x) + (@y - other.y) * (@y - other.y)
}

pub fn Point.distance(self, other: Point) -> Int {
  F64(@squared_distance(other)).sqrt().to_int_clamped()
}

expect Point.from_pixels(1, 2).distance(Point.from_pixels(4, -2)) == 50
