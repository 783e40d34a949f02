// Finds a clear spot for each figure's name, close to its drawing.
import ../kit/figures { Figure }
import ../kit/trace { traced_points }
import ../rules/fit { Fit }
import ../rules/footprint { Footprint, footprint_of, silhouette }
import ../rules/plane { Point, point }
import ../rules/star { chart_radius }

// The name is drawn at `font_size`, in a box that reaches `half` each way from its middle.
pub data Label { key figure: Figure, name: Text, font_size: F64, middle: Point, half: Point }

const widest_name = 190.0

// The fits are those of one hemisphere, and there's a name for each.
pub fn place_labels(fits: [Fit], names: [Text]) -> List<Label> {
  footprints = fits.map(fit => footprint_of(fit, silhouette(fit.figure)))
  var labels = List<Label>()
  for own, fit in fits {
    label = unplaced(fit.figure, names[own])
    options = spots_round(fit, label.half).map(middle => Label { ..label, middle })
    ink = ink_of(fit)
    best = options.min_by(option => {
      clutter(option, own, footprints, labels) + 6.0 * F64(ink.count(at => option.covers(at)))
    })

    labels.push(best else panic("a silhouette has points"))
  }

  labels
}

// A long name is set smaller.
fn unplaced(figure: Figure, name: Str) -> Label {
  ems = max(width_in_ems(name), 5.5)
  font_size = min(18.0, widest_name / ems)
  Label {
    figure,
    name,
    font_size,
    middle: point(0.0, 0.0),
    half: point(ems * font_size / 2.0, 22.0),
  }
}

// About how wide a text is in spaced capitals, as a multiple of its size.
pub fn width_in_ems(text: Str) -> F64 {
  var width = 0.0
  for letter in text.chars {
    width += match letter {
      ' ' | 'I' | 'i' | '.' | ',' | '’' => 0.42
      'M' | 'm' | 'W' | 'w' => 1.08
      else => if Int(letter) < 0x2e80 { 0.79 } else { 1.15 }
    }
  }

  width
}

// The middles of the boxes that touch the figure's outermost points, on each side.
fn spots_round(fit: Fit, half: Point) -> List<Point> {
  fit.bend(silhouette(fit.figure))
    .flat_map(at => { box_points(at, half + 4.0) + box_points(at, half + 20.0) })
}

// A sample of the points on a figure's lines. Much of its footprint is empty, and can take a name.
fn ink_of(fit: Fit) -> List<Point> {
  points = traced_points(fit.figure.sketch())
  fit.bend(points.chunks(4).map(four => four[0]))
}

fn Label.covers(self, at: Point) -> Bool {
  (at.x - @middle.x).abs() < @half.x and (at.y - @middle.y).abs() < @half.y
}

// Points along the top and bottom of a box, and at its two ends.
fn box_points(middle: Point, half: Point) -> List<Point> {
  var points: List<Point> = [middle - point(half.x, 0.0), middle + point(half.x, 0.0)]
  for share in [-1.0, -0.5, 0.0, 0.5, 1.0] {
    points.extend([middle + point(share * half.x, -half.y), middle + point(share * half.x, half.y)])
  }

  points
}

fn clutter(label: Label, own: Int, footprints: [Footprint], placed: [Label]) -> F64 {
  crowding = box_points(label.middle, label.half).sum(at => intrusion(at, own, footprints))
  collisions = F64(placed.count(other => overlap(label, other)))
  from_own = footprints[own].distance_to(label.middle)
  nearer_figures =
    F64(footprints.count(footprint => footprint.distance_to(label.middle) < from_own))
  crowding + 400.0 * (collisions + nearer_figures) + 0.4 * from_own.abs()
}

// What it costs for a label to cover this point. Leaving the chart is worst, then covering a
// drawing, and then straying toward a neighbor, whose name it might be taken for.
fn intrusion(at: Point, own: Int, footprints: [Footprint]) -> F64 {
  from_own = footprints[own].distance_to(at)
  var cost = 20.0 * max(0.0, at.length() + 6.0 - chart_radius) + 0.8 * max(0.0, 5.0 - from_own)
  for i, footprint in footprints {
    if i == own { continue }
    from_other = footprint.distance_to(at)
    cost += 3.0 * max(0.0, 8.0 - from_other) + 0.3 * max(0.0, from_own - from_other)
  }

  cost
}

fn overlap(a: Label, b: Label) -> Bool {
  apart = (a.middle - b.middle).abs()
  apart.x < a.half.x + b.half.x and apart.y < a.half.y + b.half.y
}
