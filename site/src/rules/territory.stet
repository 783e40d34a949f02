// Dividing the sky. Each figure sets out landmarks round its drawing, and every place in its
// hemisphere goes to the figure whose landmark is nearest.
import ../kit/figures { Figure }
import ./fit { Fit }
import ./footprint { edge_of }
import ./plane { Point, distance }
import ./star { Hemisphere, Star }

// A hemisphere that has no figures is one territory.
pub type Territory = figure(Figure) | uncharted(Hemisphere)

pub data Landmark { figure: Figure, at: Point }

// Moving the landmarks would renumber the stars of saved atlases.
const landmark_spacing = 14.0

pub fn landmarks_of(fits: [Fit], hemisphere: Hemisphere) -> List<Landmark> {
  claim every landmark in result {
    any fit in fits {
      fit.figure == landmark.figure and fit.hemisphere() == hemisphere
    }
  }

  claim if result.is_empty() {
    every fit in fits { fit.hemisphere() != hemisphere }
  }

  fits.filter(fit => fit.hemisphere() == hemisphere).flat_map(fit => {
    landmark_points(fit, edge_of(fit)).map(at => Landmark { figure: fit.figure, at })
  })
}

// They're its stars and some points along its `edge`, so they all lie within its footprint.
pub fn landmark_points(fit: Fit, edge: [Point]) -> List<Point> {
  // The contour of her own drawing is closely set already.
  fit.points() + if fit.drawing is none { spaced_out(edge) } else { edge }
}

// Evenly spaced points round a polygon.
fn spaced_out(corners: [Point]) -> List<Point> {
  var points = List<Point>(), along = 0.0
  for i, from in corners {
    to = corners[(i + 1) % corners.size]
    length = distance(from, to)
    while along < length {
      points.push(from.mix(to, along / length))
      along += landmark_spacing
    }

    along -= length
  }

  points
}

// The landmarks are those of the star's hemisphere.
pub fn territory_of(star: Star, fits: [Fit], landmarks: [Landmark]) -> Territory {
  if fits.first_where(fit => fit.stars.has(star)) is some(fit) { return :figure(fit.figure) }
  at = star.point()
  match landmarks.min_by(landmark => (landmark.at - at).length_squared()) {
    some(nearest) => :figure(nearest.figure)
    none => :uncharted(star.hemisphere())
  }
}
