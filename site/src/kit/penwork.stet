// Following her hand on the board, and telling what she's pointing at.
import ../rules/plane { distance }
import ./drawing { Drawing, Mark, PenStroke, most_marks }
import ./sketch { Tint }
import ./sketching { place_of }

// A stroke that's being drawn. It takes a new mark only when its last straight piece would stray
// from her path by more than the `tolerance`. That piece stands for the places that it has
// `passed`.
pub type Trail { pub readonly marks: List<Mark>, passed: List<Mark> = [], tolerance: F64 }
  claim 1 <= @marks.size <= most_marks

pub fn Trail.new(start: Mark, tolerance: F64) -> Trail { Trail { marks: [start], tolerance } }

// Returns false, and changes nothing, if that would take more marks than a stroke holds.
pub fn Trail.extend(edit self, to: Mark) -> ignorable Bool {
  claim if result {
    @marks.last() == to
  } else {
    identical(self, old self) and @marks.size == most_marks
  }

  count = @marks.size
  if @marks[count - 1] == to { return true }
  if count > 1 and @passed.all(at => distance_to_piece(at, @marks[count - 2], to) <= @tolerance) {
    @marks[count - 1] = to
    @passed.push(to)
    return true
  }

  if count == most_marks { return false }
  @marks.push(to)
  @passed = [to]
  true
}

// A finger wobbles as it taps, and that still makes a dot.
pub fn Trail.stroke(self, tint: Tint?) -> PenStroke {
  claim 1 <= result.marks.size <= most_marks

  start = @marks[0]
  is_tap = @marks.all(at => distance(place_of(at), place_of(start)) <= 2.0 * @tolerance)
  PenStroke { marks: if is_tap { [start] } else { @marks }, tint }
}

fn distance_to_piece(at: Mark, from: Mark, to: Mark) -> F64 {
  (offset, along) = (place_of(at) - place_of(from), place_of(to) - place_of(from))
  share = if from == to { 0.0 } else { offset.dot(along) / along.length_squared() }
  distance(offset, along * share.clamp(0.0, 1.0))
}

// The straight pieces of a stroke, with the one that closes a shape.
fn pieces_of(stroke: PenStroke) -> List<(Mark, Mark)> {
  marks = stroke.marks
  count = if stroke.tint is none { max(1, marks.size - 1) } else { marks.size }
  List.filled_by(count, i => (marks[i], marks[(i + 1) % marks.size]))
}

fn distance_to_stroke(at: Mark, stroke: PenStroke) -> F64 {
  pieces_of(stroke).map(((from, to)) => distance_to_piece(at, from, to)).min() else F64.infinity()
}

// This counts the turns that a shape makes round the place, as the browser does to fill it.
fn is_inside(at: Mark, stroke: PenStroke) -> Bool {
  stroke.tint is not none
    and pieces_of(stroke).sum(((from, to)) => {
      side = (to.0 - from.0) * (at.1 - from.1) - (to.1 - from.1) * (at.0 - from.0)
      if from.1 <= at.1 < to.1 and side > 0 {
        1
      } else if to.1 <= at.1 < from.1 and side < 0 {
        -1
      } else {
        0
      }
    }) != 0
}

// The position of the nearest stroke that's within reach, even a hidden one, or else of the shape
// that's seen there. Of two that are as near, it's the one on top.
pub fn stroke_at(drawing: Drawing, at: Mark, reach: F64) -> Int? {
  nearest_of(drawing.strokes.map(stroke => distance_to_stroke(at, stroke)), reach)
    else shape_at(drawing, at, reach)
}

// The position of the shape that's seen there, or failing that, of one that's within reach.
pub fn shape_at(drawing: Drawing, at: Mark, reach: F64) -> Int? {
  strokes = drawing.strokes
  seen = strokes.find_last_where(
    it => it.tint is not none and (is_inside(at, it) or distance_to_stroke(at, it) <= dot_reach)
  )
  seen
    else strokes.find_last_where(it => it.tint is not none and distance_to_stroke(at, it) <= reach)
}

// A dot is drawn about this far round its mark.
const dot_reach = 15.0

pub fn key_near(drawing: Drawing, at: Mark, reach: F64) -> Int? {
  nearest_of(drawing.keys.map(key => distance(place_of(key.at), place_of(at))), reach)
}

fn nearest_of(distances: [F64], reach: F64) -> Int? {
  least = try distances.min()
  if least <= reach { distances.find_last_where(it => it == least) } else { none }
}
