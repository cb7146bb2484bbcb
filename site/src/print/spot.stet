import ../point { Point, pixel }

// A place or a direction on the print, in pixels. As on a canvas, y runs down, so the thicket is
// at negative y and the river at positive y.
pub data Spot { x: F64 = 0.0, y: F64 = 0.0 }
pub Spot is vector

pub fn Spot.new(x: F64, y: F64) -> Spot { Spot { x, y } }

pub fn Spot.from_point(point: Point) -> Spot { Spot(F64(point.x), F64(-point.y)) / F64(pixel) }

pub fn Spot.polar(angle: F64, length: F64) -> Spot { Spot(angle.cos(), angle.sin()) * length }

pub fn Spot.length(self) -> F64 { (@x * @x + @y * @y).sqrt() }

pub fn Spot.angle(self) -> F64 { @y.atan2(@x) }

// A direction of length 1, at right angles to this one.
pub fn Spot.normal(self) -> Spot { Spot(-@y, @x) / max(@length(), 0.001) }

pub fn Spot.toward(self, other: Spot, share: F64) -> Spot { self + (other - self) * share }

pub data Area { top_left: Spot, bottom_right: Spot }

pub fn Area.size(self) -> Spot { @bottom_right - @top_left }

// A number from 0 up to 1 that looks random, but is always the same for the same seed.
pub fn scatter(seed: Int) -> F64 { ((F64(seed) * 12.9898).sin() * 43758.5453).floor_mod(1.0) }
