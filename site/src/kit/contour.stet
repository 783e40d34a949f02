// The outer edge of her drawing. It follows the strokes into their hollows, so that a border can
// run wherever there's room for one.
import ../rules/plane { Point, distance }
import ./drawing { Drawing, PenStroke }
import ./sketching { Framing, framing_of, grain_of }

// The sketch's square is cut into this many rows, and as many columns.
const strip_count = 32

// The points at both ends of each row and each column, in no order. The lines that join the key
// points count too, which keeps the territory of a scattered drawing together.
pub fn contour_of(drawing: Drawing) -> List<Point> {
  points = points_along(drawing)
  var ends = Set<Int>()
  for is_row in [true, false] {
    var strips = Map<Int, (Int, Int)>()
    along = points.map(at => if is_row { at.x } else { at.y })
    for i, at in points {
      edit strip = strips.get_or_insert(strip_of(if is_row { at.y } else { at.x }), (i, i))
      if along[i] < along[strip.0] { strip.0 = i }
      if along[i] > along[strip.1] { strip.1 = i }
    }

    for _, (first, last) in strips {
      for end in [first, last] { _ = ends.add(end) }
    }
  }

  // Two landmarks in one place would each be given the same cell.
  var contour = List<Point>()
  for end in ends {
    if contour.all(other => distance(other, points[end]) > 0.5) { contour.push(points[end]) }
  }

  contour
}

fn strip_of(coordinate: F64) -> Int {
  (coordinate * F64(strip_count) / 100.0).floor().to_int() else panic("it's in the square")
}

fn points_along(drawing: Drawing) -> List<Point> {
  framing = framing_of(drawing)
  step = 1.5 * grain_of(drawing.strokes, framing)
  var points = List<Point>()
  for stroke in drawing.strokes { walk(edit points, stroke, framing, step) }
  walk(edit points, PenStroke { marks: drawing.keys.map(key => key.at) }, framing, step)
  points
}

fn walk(edit points: List<Point>, stroke: PenStroke, framing: Framing, step: F64) {
  marks = stroke.marks
  for i, mark in marks {
    from = framing.place(mark)
    points.push(from)
    if i + 1 == marks.size and stroke.tint is none { break }
    to = framing.place(marks[(i + 1) % marks.size])
    steps = (distance(from, to) / step).ceil().to_int() else panic("it's in the square")
    for at in 1..steps { points.push(from.mix(to, F64(at) / F64(steps))) }
  }
}
