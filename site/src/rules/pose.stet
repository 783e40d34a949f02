// Laying one set of points over another by moving, turning and scaling it.
import ./plane { Point, point }

// `turn` is a complex number, whose angle is the rotation and whose length is the scale.
pub data Pose { from: Point, to: Point, turn: Point }

pub fn Pose.apply(self, at: Point) -> Point { @to + (at - @from).rotate(@turn) }

// The pose that brings each source closest to its target, by weighted least squares.
pub fn best_pose(sources: [Point], targets: [Point], weights: [F64]) -> Pose {
  (from, to) = (center(sources, weights), center(targets, weights))
  var turn = point(0.0, 0.0), spread = 0.0
  for i, weight in weights {
    (source, target) = (sources[i] - from, targets[i] - to)
    turn += point(source.dot(target), source.cross(target)) * weight
    spread += source.length_squared() * weight
  }

  Pose { from, to, turn: turn / spread }
}

pub fn even_pose(sources: [Point], targets: [Point]) -> Pose {
  best_pose(sources, targets, List.filled(sources.size, 1.0))
}

// How far the targets are from where the best pose puts the sources, as a share of how far they are
// from their own center. Both are root mean squares. The same shape gives 0, and nothing gives more
// than 1.
pub fn misfit(sources: [Point], targets: [Point]) -> F64 {
  pose = even_pose(sources, targets)
  var missed = 0.0, spread = 0.0
  for i, target in targets {
    missed += (target - pose.apply(sources[i])).length_squared()
    spread += (target - pose.to).length_squared()
  }

  // Targets that are all in one place have no shape at all.
  if spread > 1e-9 { (missed / spread).sqrt() } else { 1.0 }
}

// Carries any point along as the sources go to their targets. Each point gets a pose of its own,
// which listens most to the nearest sources, so a drawing bends smoothly and still meets every
// target. This is Schaefer, McPhail and Warren's "moving least squares".
pub fn bend(at: Point, sources: [Point], targets: [Point]) -> Point {
  weights = sources.map(source => 1.0 / ((source - at).length_squared() + 1e-6))
  best_pose(sources, targets, weights).apply(at)
}

fn center(points: [Point], weights: [F64]) -> Point {
  var sum = point(0.0, 0.0), total = 0.0
  for i, weight in weights {
    sum += points[i] * weight
    total += weight
  }

  sum / total
}
