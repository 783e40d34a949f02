// Geometry on the flat chart, where x runs to the right and y runs down.
import vectors

pub type Point = vectors.Vec2<F64>

pub fn point(x: F64, y: F64) -> Point { vectors.vec2(x, y) }

// The point at this distance from the origin, turned clockwise from the x axis.
pub fn polar(distance: F64, degrees: F64) -> Point {
  point(degrees.to_radians().cos(), degrees.to_radians().sin()) * distance
}

pub fn distance(a: Point, b: Point) -> F64 { (a - b).length() }
