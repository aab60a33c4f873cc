// Points on the page. x grows to the right and y grows downward, so a positive angle is clockwise.
import vectors { Vec2 }

pub type Point = Vec2<F64>

pub fn point(x: F64, y: F64) -> Point { Vec2 { x, y } }

// What's drawn has whole coordinates, so that it's saved and restored exactly.
pub const page_edge = 1000

pub type Coordinate = Int where -page_edge <= it <= page_edge
pub data Spot { x: Coordinate, y: Coordinate }

pub fn spot(x: Coordinate, y: Coordinate) -> Spot { Spot { x, y } }

pub fn Spot.point(self) -> Point { point(F64(@x), F64(@y)) }

// Returns the nearest spot, or none if the point is off the page.
pub fn Spot.near(at: Point) -> Spot? {
  x = try at.x.round().to_int(-page_edge, page_edge)
  y = try at.y.round().to_int(-page_edge, page_edge)
  Spot { x, y }
}

expect Spot.near(point(1.6, -2.4)) == spot(2, -2)
expect Spot.near(point(0.0, 1000.6)) is none
