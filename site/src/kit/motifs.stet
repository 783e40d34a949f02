// Paths for the shapes and patterns that many sketches share.
import ../rules/plane { Point, point, polar }
import ./trace { trace }

pub fn circle(x: F64, y: F64, radius: F64) -> Text { oval(x, y, radius, radius) }

pub fn oval(x: F64, y: F64, half_width: F64, half_height: F64) -> Text {
  (left, right, top, bottom) = (x - half_width, x + half_width, y - half_height, y + half_height)

  // Handles of this length make a curve that's all but a quarter of a circle.
  (dx, dy) = (half_width * 0.55, half_height * 0.55)
  "M {left} {y} C {left} {y - dy} {x - dx} {top} {x} {top} "
    + "C {x + dx} {top} {right} {y - dy} {right} {y} "
    + "C {right} {y + dy} {x + dx} {bottom} {x} {bottom} "
    + "C {x - dx} {bottom} {left} {y + dy} {left} {y} Z"
}

// A row of arcs, for feathers, scales or waves. They bulge to the right of the way that it runs.
pub fn scallops(x1: F64, y1: F64, x2: F64, y2: F64, count: Int) -> Text {
  (start, step) = (point(x1, y1), point(x2 - x1, y2 - y1) / F64(count))
  arcs = List.filled_by(count, i => {
    handle = start + step * (F64(i) + 0.5) + step.perpendicular() * 0.7
    "Q {spelled(handle)} {spelled(start + step * F64(i + 1))}"
  })

  "M {spelled(start)} " + arcs.join(" ")
}

// A line that winds in to its center.
pub fn spiral(x: F64, y: F64, radius: F64, start_degrees: F64, turns: F64) -> Text {
  steps = (turns * 30.0).to_int_clamped(1, 300)
  through(List.filled_by(steps + 1, i => {
    share = F64(i) / F64(steps)
    point(x, y)
      + polar(radius * (1.0 - 0.97 * share).pow(1.3), start_degrees + 360.0 * turns * share)
  }))
}

// A path and its mirror image, for a figure that's the same on both sides.
pub fn both_sides(path: Str) -> Text {
  runs = trace(path).map(run => through(run.map(at => point(100.0 - at.x, at.y))))
  "{path} {runs.join(" ")}"
}

// A closed shape that follows a spine, and tapers toward its end.
pub fn tube(spine: Str, radius: F64, end_radius: F64) -> Text {
  ribs = ribs_of(spine, radius, end_radius)
  through(ribs.map(rib => rib.0) + ribs.reversed().map(rib => rib.1)) + " Z"
}

// Chevrons across such a tube.
pub fn chevrons(spine: Str, radius: F64, end_radius: F64) -> Text {
  ribs = ribs_of(spine, radius, end_radius)
  var marks = List<Text>()
  for i in 4..ribs.size - 8 by 4 {
    marks.push(through([ribs[i].0, ribs[i + 2].0.mix(ribs[i + 2].1, 0.5), ribs[i].1]))
  }

  marks.join(" ")
}

fn ribs_of(spine: Str, radius: F64, end_radius: F64) -> List<(Point, Point)> {
  run = trace(spine)[0]
  List.filled_by(run.size, i => {
    heading = (run[min(i + 1, run.size - 1)] - run[max(i - 1, 0)]).normalize_or_zero()
    share = F64(i) / F64(run.size - 1)
    side = heading.perpendicular() * (radius + (end_radius - radius) * share.powi(3))
    (run[i] + side, run[i] - side)
  })
}

pub fn through(points: [Point]) -> Text { "M " + points.map(spelled).join(" L ") }

pub fn spelled(at: Point) -> Text { "{at.x.round_to(1)} {at.y.round_to(1)}" }
