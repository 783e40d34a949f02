// The convex patch of chart that a figure covers, which keeps the drawings off each other.
import ../kit/contour { contour_of }
import ../kit/figures { Figure, kit_figures }
import ../kit/model { Model }
import ../kit/trace { traced_points }
import ./fit { Fit }
import ./plane { Point, polar }

const side_count = 24

// Directions round half of the compass, along each of which a footprint is measured.
const axes: List<Point> =
  List.filled_by(side_count / 2, i => polar(1.0, 360.0 * F64(i) / F64(side_count)))

data Span { low: F64, high: F64 }

pub type Footprint { spans: List<Span>, pub readonly reach: F64 }

// `reach` is the distance from the pole to the farthest point.
pub fn Footprint.new(points: [Point]) -> Footprint {
  Footprint {
    spans: axes.map(axis => span_along(axis, points)),
    reach: points.map(at => at.length()).max() else 0.0,
  }
}

fn span_along(axis: Point, points: [Point]) -> Span {
  var span = Span { low: F64.infinity(), high: -F64.infinity() }
  for at in points {
    span = Span { low: min(span.low, at.dot(axis)), high: max(span.high, at.dot(axis)) }
  }

  span
}

// Whether a straight lane of at least this width runs between the two.
pub fn Footprint.is_clear_of(self, other: Footprint, gap: F64) -> Bool {
  for i, span in @spans {
    if span.high + gap <= other.spans[i].low or other.spans[i].high + gap <= span.low {
      return true
    }
  }

  false
}

// Roughly how far a point is outside the footprint. It's negative for one that's inside.
pub fn Footprint.distance_to(self, at: Point) -> F64 {
  var farthest = -F64.infinity()
  for i, span in @spans {
    along = at.dot(axes[i])
    farthest = max(farthest, max(span.low - along, along - span.high))
  }

  farthest
}

// The outermost points of a figure's sketch, in order round it.
pub fn silhouette(model: Model) -> List<Point> {
  if model.drawing is some(drawing) {
    outermost(contour_of(drawing.value))
  } else {
    silhouettes[model.figure.rank()]
  }
}

const silhouettes: List<List<Point>> =
  kit_figures.map(figure => outermost(traced_points(figure.sketch())))

fn outermost(points: [Point]) -> List<Point> {
  (copy axes + axes.map(axis => -axis)).filter_map(axis => points.max_by(at => at.dot(axis)))
}

// The points that mark a figure's edge. The kit's go by their silhouettes, as saved atlases need.
pub fn outline_of(model: Model) -> List<Point> {
  if model.drawing is some(drawing) { contour_of(drawing.value) } else { silhouette(model) }
}

// A figure's outline, as it lies on the chart.
pub fn edge_of(fit: Fit) -> List<Point> { fit.bend().apply(outline_of(fit.model())) }

pub fn footprint_of(fit: Fit) -> Footprint { Footprint(fit.points() + edge_of(fit)) }
