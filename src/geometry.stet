// Points on the page. x grows to the right and y grows downward, so a positive angle is clockwise.
import vectors { Vec2 }

pub type Point = Vec2<F64>

pub fn point(x: F64, y: F64) -> Point { Vec2 { x, y } }
