import ../rules/plane { polar }
import ./samples { mark, raven, stroke_through }

fn trail_through(path: [Mark], tolerance: F64 = 2.0) -> Trail {
  var trail = Trail(path[0], tolerance)
  for at in path[1..] { trail.extend(at) }
  trail
}

test "a straight run takes two marks, and a corner or a turning back takes one more" {
  path = List.filled_by(51, i => mark(i, 0)) + List.filled_by(51, i => mark(50, i)) + [mark(50, 20)]
  expect trail_through(path).marks == [mark(0, 0), mark(50, 0), mark(50, 50), mark(50, 20)]
}

test "a stroke never strays from her path by more than its tolerance" (steps: List<(i8, i8)>) {
  var path: List<Mark> = [(500, 500)]
  for (dx, dy) in steps[..min(steps.size, most_marks - 1)] {
    (x, y) = path[path.size - 1]
    path.push(((x + dx / 16).clamp(0, 1000), (y + dy / 16).clamp(0, 1000)))
  }

  stroke = PenStroke { marks: trail_through(path).marks }
  expect path.all(at => distance_to_stroke(at, stroke) <= 2.0 + 1e-9)
}

test "a circle that fills the board takes about 40 marks" {
  places = List.filled_by(721, i => polar(490.0, F64(i) / 2.0) + 500.0)
  path: List<Mark> = places.map(at => (at.x.to_int_clamped(0, 1000), at.y.to_int_clamped(0, 1000)))
  expect 35 <= trail_through(path).marks.size <= 48
}

test "a stroke stops at its 200th mark" {
  var trail = trail_through(List.filled_by(200, i => (4 * i, 100 * (i % 2))))
  expect trail.marks.size == 200 and not trail.extend((0, 1000))
}

expect trail_through([(70, 70), (72, 71), (69, 70)]).stroke(none).marks == [(70, 70)]

test "a press finds the nearest stroke, hidden or not, or else the shape that it's in" {
  (hidden, eye) = (stroke_through([(40, 60), (60, 60)]), stroke_through([(27, 27)], tint: :rose))
  drawing = Drawing { ..raven, strokes: [hidden, raven.strokes[0], eye] }
  places = [mark(50, 62), mark(50, 70), mark(28, 27), mark(15, 42), mark(90, 10), mark(63, 60)]
  expect places.map(at => stroke_at(drawing, at, 25.0)) == [0, 1, 2, 1, none, 1]
  expect places.map(at => shape_at(drawing, at, 25.0)) == [1, 1, 2, 1, none, 1]
}

expect [50, 52, 53].map(x => key_near(raven, mark(x, 50), 25.0)) == [4, 4, none]
