// Draws a sketch as an engraver would, with hatching on the side that faces away from the light.
import ../kit/sketch { Pen, Sketch, Tint }
import ../kit/trace { trace }
import ../rules/fit { Fit }
import ../rules/plane { Point, polar }
import ./paths { line_through, segment }

// One stroke of a sketch, as path data.
pub data Cut { pen: Pen, tint: Tint?, outline: Text, hatching: Text }

// The figure as it's drawn on the chart, bent so that each key point lies on its star.
pub fn engrave_fit(fit: Fit) -> List<Cut> {
  bend = fit.bend()
  engrave(fit.model().sketch(), run => bend.apply(run))
}

// The shading is worked out after the points are placed, so the light falls on every figure alike.
pub fn engrave(sketch: Sketch, place: fn([Point]) -> List<Point>) -> List<Cut> {
  sketch.strokes.map(stroke => {
    runs = trace(stroke.path, grain: sketch.grain).map(run => place(run))
    is_shaded = stroke.pen is :body | :accent
    Cut {
      pen: stroke.pen,
      tint: stroke.tint,
      outline: runs.map(run => line_through(run)).join(""),
      hatching: if is_shaded { runs.map(run => shading(run, sketch.grain)).join("") } else { "" },
    }
  })
}

// The deepest shadow is crossed by a second, shorter set of lines.
fn shading(shape: [Point], grain: F64) -> Text {
  spacing = hatch_spacing * grain
  lines =
    hatch(shape, polar(1.0, 50.0), 0.32, spacing) + hatch(shape, polar(1.0, 5.0), 0.11, spacing)
  lines.map(((from, to)) => segment(from, to)).join("")
}

const hatch_spacing = 2.5

// Shines rays of light through a closed shape, and keeps the last part of each passage.
fn hatch(
  shape: [Point],
  light: Point,
  share: F64,
  spacing: F64 = hatch_spacing,
) -> List<(Point, Point)> {
  across = light.perpendicular()
  offsets = shape.map(at => at.dot(across))
  var lines = List<(Point, Point)>()
  var offset = (offsets.min() else 0.0) + spacing / 2.0
  last = offsets.max() else 0.0
  while offset < last {
    depths = crossings(shape, offsets, offset).map(at => at.dot(light)).sorted()
    for passage in depths.chunks(2) {
      [entry, exit] = passage else continue
      start = exit - (exit - entry) * share
      lines.push((across * offset + light * start, across * offset + light * exit))
    }

    offset += spacing
  }

  lines
}

// Where a shape's edge crosses the ray at this offset, given the offset of each of its points.
fn crossings(shape: [Point], offsets: [F64], offset: F64) -> List<Point> {
  var found = List<Point>()
  for i in 1..shape.size {
    (before, after) = (offsets[i - 1] - offset, offsets[i] - offset)
    if (before < 0.0) != (after < 0.0) {
      found.push(shape[i - 1].mix(shape[i], before / (before - after)))
    }
  }

  found
}
