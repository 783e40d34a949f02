// SVG path data for simple shapes. Pieces can be joined, to draw many shapes as one element.
import ../rules/plane { Point, polar }

pub fn coordinates(at: Point) -> Text { "{at.x.round_to(1)} {at.y.round_to(1)}" }

pub fn line_through(points: [Point]) -> Text {
  if points.is_empty() { "" } else { "M" + points.map(coordinates).join("L") }
}

pub fn segment(from: Point, to: Point) -> Text { "M{coordinates(from)}L{coordinates(to)}" }

pub fn polygon(corners: [Point]) -> Text { line_through(corners) + "Z" }

// This shows only if it's stroked with round caps.
pub fn dot(at: Point) -> Text { "M{coordinates(at)}h0" }

pub fn disc(center: Point, radius: F64) -> Text {
  size = radius.round_to(1)
  arc = "a{size} {size} 0 1 0"
  "M{coordinates(center)}m{-size} 0{arc} {2.0 * size} 0{arc} {-2.0 * size} 0Z"
}

// A star with one of its rays pointing straight up.
pub fn starburst(center: Point, rays: Int, outer: F64, inner: F64) -> Text {
  polygon(List.filled_by(2 * rays, i => {
    center + polar(if i % 2 == 0 { outer } else { inner }, 180.0 * F64(i) / F64(rays) - 90.0)
  }))
}

// Lines that point away from the origin, one every `step` degrees.
pub fn spokes(inner: F64, outer: F64, step: Int) -> Text {
  angles = List.filled_by(360 / step, i => F64(i * step))
  angles.map(angle => segment(polar(inner, angle), polar(outer, angle))).join("")
}
