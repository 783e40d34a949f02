// Whether there's room for a figure that she has changed by hand, where it stands.
import ../kit/figures { Figure }
import ../kit/trace { traced_points }
import ./fit { Fit }
import ./footprint { Footprint, edge_of }
import ./plane { Point }
import ./star { chart_radius }
import ./territory { landmark_points }

pub type Obstacle = rim | neighbor(Figure)

pub fn has_room(fit: Fit, placed: [Fit]) -> Bool { obstacle_to(fit, placed) is none }

// It's none if a drawing is inside the rim and off the others. A search also leaves a gap round it,
// but here it's enough that the border can still run between them.
pub fn obstacle_to(fit: Fit, placed: [Fit]) -> Obstacle? {
  (ink, edge) = (ink_of(fit), edge_of(fit))
  (landmarks, footprint) = (landmark_points(fit, edge), Footprint(fit.points() + edge))
  if not ink.all(at => at.length() < chart_radius) { return :rim }
  neighbors = placed.filter(it => it.figure != fit.figure and it.hemisphere() == fit.hemisphere())
  met = try neighbors.first_where(neighbor => {
    theirs = landmark_points(neighbor, edge_of(neighbor))
    is_surrounded = neighbor.points().all(at => footprint.distance_to(at) < 0.0)
    is_surrounded
      or not is_nearer(ink, landmarks, theirs)
      or not is_nearer(ink_of(neighbor), theirs, landmarks)
  })

  :neighbor(met.figure)
}

pub fn ink_of(fit: Fit) -> List<Point> { fit.bend().apply(traced_points(fit.model().sketch())) }

// Whether all of a drawing is nearer to its own landmarks than to a rival's.
fn is_nearer(ink: [Point], own: [Point], rival: [Point]) -> Bool {
  ink.all(at => least_squared_distance(at, own) < least_squared_distance(at, rival))
}

pub fn least_squared_distance(at: Point, others: [Point]) -> F64 {
  var least = F64.infinity()
  for other in others { least = min(least, (other - at).length_squared()) }
  least
}
