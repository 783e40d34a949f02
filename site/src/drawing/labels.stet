// Finds a clear spot for each figure's name, close to its drawing.
import ../kit/figures { Figure }
import ../kit/model { Model }
import ../kit/trace { traced_points }
import ../rules/fit { Fit }
import ../rules/footprint { Footprint, footprint_of, silhouette }
import ../rules/plane { Point, point }
import ../rules/star { chart_radius }
import ../wording { broken_evenly }

// The name's lines are drawn at `font_size`, in a box that reaches `half` each way from its middle.
pub data Label {
  key figure: Figure,
  latin: Text,
  lines: List<Text>,
  font_size: F64,
  latin_size: F64,
  middle: Point,
  half: Point,
}

const full_size = 18.0
const full_latin_size = 16.0

// The Latin is moved aside for the padlock that follows it, and the two reach this much farther.
const padlock_room = 15.0

// From one line of a name to the next, as a multiple of its size.
pub const leading = 1.15

// A long name is held to the first width, or to a narrower one if there's no other way to place it.
const name_widths = [190.0, 170.0, 150.0, 130.0, 110.0]

// The fits are those of one hemisphere, and there's a name for each.
pub fn place_labels(fits: [Fit], names: [Text]) -> List<Label> {
  footprints = fits.map(fit => footprint_of(fit))
  var labels = List<Label>()
  for i, fit in fits {
    neighbors = footprints[..i] + footprints[i + 1..]
    ways = ways_to_set(fit.model(), names[i])
    var label = place(ways[0], fit, neighbors, labels)
    for smaller in ways[1..] {
      if is_legible(label, footprints[i], neighbors, labels) { break }
      label = place(smaller, fit, neighbors, labels)
    }

    labels.push(label)
  }

  labels
}

fn place(label: Label, fit: Fit, neighbors: [Footprint], placed: [Label]) -> Label {
  (own, sample) = (footprint_of(fit), sample_with_stars(fit))
  spots = spots_round(fit, label.half)
  best = cheapest(label, spots, own, sample, neighbors, placed) else label
  if is_legible(best, own, neighbors, placed) { return best }

  // A long name in a crowd is better laid over its own drawing than over the rim, on another
  // name or beside the wrong figure.
  var trial = copy label
  legible = (spots + sample).filter(middle => {
    trial.middle = middle
    is_legible(trial, own, neighbors, placed)
  })

  cheapest(label, legible, own, sample, neighbors, placed) else best
}

fn is_legible(label: Label, own: Footprint, neighbors: [Footprint], placed: [Label]) -> Bool {
  (label.middle.abs() + label.half).length() < chart_radius
    and not placed.any(other => overlap(label, other))
    and neighbors.all(it => it.distance_to(label.middle) > own.distance_to(label.middle))
}

fn cheapest(
  label: Label,
  spots: [Point],
  own: Footprint,
  sample: [Point],
  neighbors: [Footprint],
  placed: [Label],
) -> Label? {
  var best: Label? = none, least = F64.infinity()
  for middle in spots {
    option = Label { ..label, middle }
    at_home = cost_at_home(option, own, sample)

    // Most spots are ruled out already, and looking at the neighbors is the slow part.
    if at_home >= least { continue }
    cost = at_home + cost_to_neighbors(option, own, neighbors, placed)
    if cost < least { (best, least) = (option, cost) }
  }

  best
}

// The largest come first, so a long name is broken in two before it's set any smaller.
fn ways_to_set(model: Model, name: Str) -> List<Label> {
  var ways = List<Label>()
  for widest in name_widths {
    for lines in [[Text(name)], broken_evenly(name, width_in_ems)] {
      way = unplaced(model, lines, widest)
      if not ways.has(way) { ways.push(way) }
    }
  }

  ways.sorted_by(way => (-way.font_size, -way.latin_size, way.lines.size))
}

fn unplaced(model: Model, lines: [Text], widest: F64) -> Label {
  ems = max(lines.map(line => width_in_ems(line)).max() else 0.0, 5.5)
  font_size = min(full_size, widest / ems)
  latin_size = min(full_latin_size, (widest / 2.0 - padlock_room) / half_in_ems(model.latin()))
  half_latin = latin_size * half_in_ems(model.latin()) + padlock_room
  height = 44.0 + F64(lines.size - 1) * leading * font_size
  Label {
    figure: model.figure,
    latin: model.latin(),
    lines,
    font_size,
    latin_size,
    middle: point(0.0, 0.0),
    half: point(max(ems * font_size / 2.0, half_latin), height / 2.0),
  }
}

// Half the width of a Latin name. Its small italics are narrower than a name's capitals, but one of
// her own may have capitals too, or letters of another script.
fn half_in_ems(latin: Str) -> F64 {
  var wide = ""
  for letter in latin[latin.first_chars(1).size..].chars {
    if letter is not 'a'..='z' | ' ' { wide.push_char(letter) }
  }

  (width_in_ems(latin) + 0.42 * width_in_ems(wide)) * 4.9 / 16.0
}

pub fn Label.half_latin(self) -> F64 { @latin_size * half_in_ems(@latin) }

// How far a second line pushes the first one up, and the Latin down.
pub fn Label.spread(self) -> F64 { F64(@lines.size - 1) * leading * @font_size / 2.0 }

// About how wide a text is in spaced capitals, as a multiple of its size.
pub fn width_in_ems(text: Str) -> F64 {
  var width = 0.0
  for letter in text.chars {
    width += match letter {
      ' ' | 'I' | 'i' | '.' | ',' | '’' => 0.42
      'M' | 'm' | 'W' | 'w' => 1.08
      else => if Int(letter) < 0x2e80 { 0.79 } else { 1.15 }
    }
  }

  width
}

// The middles of the boxes that touch the figure's outermost points, on each side.
fn spots_round(fit: Fit, half: Point) -> List<Point> {
  outermost = fit.bend().apply(silhouette(fit.model()))
  outermost.flat_map(at => box_points(at, half + 4.0) + box_points(at, half + 20.0))
}

// A sample of the points on a figure's lines. Much of its footprint is empty, and can take a name.
// Its stars and their numbers matter more than any line, so each counts as a whole patch of points.
fn sample_with_stars(fit: Fit) -> List<Point> {
  points = traced_points(fit.model().sketch())
  stars = fit.points().flat_map(at => box_points(at + point(5.0, -5.0), point(11.0, 11.0)))
  stars + fit.bend().apply(points.chunks(4).map(four => four[0]))
}

fn Label.covers(self, at: Point) -> Bool {
  (at.x - @middle.x).abs() < @half.x and (at.y - @middle.y).abs() < @half.y
}

// Points along the top and bottom of a box, and at its two ends.
fn box_points(middle: Point, half: Point) -> List<Point> {
  var points: List<Point> = [middle - point(half.x, 0.0), middle + point(half.x, 0.0)]
  for share in [-1.0, -0.5, 0.0, 0.5, 1.0] {
    points.extend([middle + point(share * half.x, -half.y), middle + point(share * half.x, half.y)])
  }

  points
}

// A name should be on the chart, off its own drawing, and close beside that.
fn cost_at_home(label: Label, own: Footprint, sample: [Point]) -> F64 {
  intrusion = box_points(label.middle, label.half).sum(at => {
    20.0 * max(0.0, at.length() + 6.0 - chart_radius) + 0.8 * max(0.0, 5.0 - own.distance_to(at))
  })

  intrusion
    + 6.0 * F64(sample.count(at => label.covers(at)))
    + 0.4 * own.distance_to(label.middle).abs()
}

// Nor should it cover another drawing or name, or be so near a neighbor that it seems to be theirs.
fn cost_to_neighbors(label: Label, own: Footprint, neighbors: [Footprint], placed: [Label]) -> F64 {
  intrusion = box_points(label.middle, label.half).sum(at => {
    from_own = own.distance_to(at)
    neighbors.sum(neighbor => {
      from_neighbor = neighbor.distance_to(at)
      3.0 * max(0.0, 8.0 - from_neighbor) + 0.3 * max(0.0, from_own - from_neighbor)
    })
  })

  nearer = neighbors.count(it => it.distance_to(label.middle) < own.distance_to(label.middle))
  intrusion + 400.0 * F64(nearer + placed.count(other => overlap(label, other)))
}

fn overlap(a: Label, b: Label) -> Bool {
  apart = (a.middle - b.middle).abs()
  apart.x < a.half.x + b.half.x and apart.y < a.half.y + b.half.y
}
