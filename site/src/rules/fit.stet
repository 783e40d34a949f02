// A match between a figure's key points and some stars, and how much it distorts the figure.
import ../kit/drawing { Drawing }
import ../kit/figures { Figure }
import ../kit/model { Model }
import ./plane { Point, point }
import ./pose
import ./star { Hemisphere, Star }

pub const min_limit = 4
pub const max_limit = 30

// The most distortion that's allowed, in percent.
pub type Limit = Int where min_limit <= it <= max_limit

// A distortion is in tenths of a percent.
pub type Distortion = Int where 0 <= it <= 1000

// There's a star for each of the figure's key points, in their order. A figure may face either way.
// One of her own has the `drawing` that was fitted.
pub data Fit {
  key figure: Figure,
  drawing: Frozen<Drawing>? = none,
  is_mirrored: Bool,
  stars: List<Star>,
}

pub fn Fit.model(self) -> Model { Model { figure: @figure, drawing: @drawing } }

pub fn Fit.hemisphere(self) -> Hemisphere { @stars[0].hemisphere() }

pub fn Fit.points(self) -> List<Point> { @stars.map(star => star.point()) }

// The same fit, with the key point that was on one star moved to another.
pub fn Fit.with_star(self, from: Star, to: Star) -> Fit {
  Fit { ..self, stars: @stars.map(star => if star == from { to } else { star }) }
}

pub fn Fit.distortion(self) -> Distortion {
  to_distortion(pose.misfit(key_points(@model(), @is_mirrored), @points()))
}

// Carries points of a figure's sketch onto the chart, so that each key point lands on its star.
pub type Bend { keys: List<Point>, stars: List<Point>, is_mirrored: Bool }

// A large drawing's key places are slow to get, so the search gets them once for all its fits.
pub fn Bend.new(fit: Fit, key_places: [Point]) -> Bend {
  keys = key_places.map(at => faced(at, fit.is_mirrored))
  Bend { keys, stars: fit.points(), is_mirrored: fit.is_mirrored }
}

pub fn Fit.bend(self) -> Bend { Bend(self, @model().key_places()) }

pub fn Bend.apply(self, points: [Point]) -> List<Point> {
  points.map(at => pose.bend(faced(at, @is_mirrored), @keys, @stars))
}

// This rounds up, so that rounding never lets a fit under the limit.
pub fn to_distortion(misfit: F64) -> Distortion {
  (misfit * 1000.0).ceil().to_int(0, 1000) else 1000
}

pub fn key_points(model: Model, is_mirrored: Bool) -> List<Point> {
  model.key_places().map(at => faced(at, is_mirrored))
}

// A point of a sketch, once the sketch faces the chosen way.
fn faced(at: Point, is_mirrored: Bool) -> Point {
  if is_mirrored { point(100.0 - at.x, at.y) } else { at }
}
