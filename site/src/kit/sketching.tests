import ./samples { key_at, raven, scribble, shrunk, staff, stroke_through }
import ./trace { trace, traced_points }

test "a small drawing in a corner makes the same sketch as a large one" {
  (large, small) = (sketch_of(raven), sketch_of(shrunk(raven)))
  expect distance(large.keys[0].at, point(2.0, 28.67)) < 0.01
  expect distance(large.keys[2].at, point(98.0, 60.67)) < 0.01
  for i, key in large.keys { expect distance(key.at, small.keys[i].at) < 0.4 }
}

test "a key point that's off the strokes is inside the square too" {
  sketch = sketch_of(Drawing { ..staff, strokes: [stroke_through([(50, 40), (50, 41)])] })
  expect sketch.keys.map(key => key.at.y.round()) == [2.0, 98.0, 34.0, 66.0]
}

test "key points are joined in the order they were marked, and numbered if they have no words" {
  sketch = sketch_of(Drawing { ..raven, keys: [key_at(0, 0, " ")] + raven.keys })
  expect sketch.links == [[0, 1, 2, 3, 4, 5]]
  expect sketch.keys.map(key => key.part)
    == ["point 1", "the beak", "the crown", "the tail", "the foot", "point 6"]
}

test "a shape is closed and has its own tint, a line is open, and a tap is a dot" {
  corners: List<(Int, Int)> = [(10, 10), (20, 10), (20, 20)]
  strokes = [
    stroke_through(corners, tint: :rose),
    stroke_through(corners),
    stroke_through([(5, 5)]),
  ]
  sketch = sketch_of(Drawing { ..raven, strokes })
  expect sketch.strokes.map(it => (it.pen, it.tint))
    == [(:body, :rose), (:line, none), (:ink, none)]
  runs = sketch.strokes.map(stroke => trace(stroke.path)[0])
  expect runs.map(run => distance(run[0], run[run.size - 1]) < 0.01) == [true, false, true]
}

test "the wash takes the tint of the longest shape that isn't cream" {
  eye = stroke_through([(26, 26), (28, 26), (27, 28)], tint: :rose)
  ground = stroke_through([(0, 0), (100, 0), (100, 100), (0, 100)], tint: :cream)
  expect boldest_tint(Drawing { ..raven, strokes: [ground, eye] + raven.strokes }) == :indigo
  expect boldest_tint(staff) == :umber
}

test "only a dense scribble is traced coarsely, which bounds its points" {
  expect sketch_of(raven).grain == 1.0
  expect traced_points(sketch_of(scribble(1))).size < 20_000
}
