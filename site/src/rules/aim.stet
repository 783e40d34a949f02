// Which star a click means. Its lengths are in the screen's pixels.
import ./plane { Point, distance }
import ./star { Star }

pub const reach = 20.0

// Where each pole is on the screen, and how many pixels there are to a unit of the chart.
pub data Screen { north: Point, south: Point, scale: F64 }

pub fn Screen.distance_to(self, star: Star, at: Point) -> F64 {
  pole = if star.hemisphere() == :north { @north } else { @south }
  distance(pole + star.point() * @scale, at)
}

// The nearest bright star that's within reach.
pub fn Screen.star_at(self, at: Point, stars: [Star], within: F64 = reach) -> Star? {
  claim if result is some(star) { stars.has(star) and star.is_bright() }

  near = stars.filter(star => star.is_bright() and @distance_to(star, at) <= within)
  near.min_by(star => @distance_to(star, at))
}
