import ../rules/plane { point }

test "hatching covers the far side of a shape, and stays inside it" {
  square = [point(0.0, 0.0), point(10.0, 0.0), point(10.0, 5.0), point(0.0, 5.0), point(0.0, 0.0)]
  expect hatch(square, point(1.0, 0.0), 0.3)
    == [(point(7.0, 1.25), point(10.0, 1.25)), (point(7.0, 3.75), point(10.0, 3.75))]
}

test "each arm of a hollow shape is shaded by itself" {
  cup = trace("M 0 0 L 10 0 L 10 2 L 20 2 L 20 0 L 30 0 L 30 3 L 0 3 Z")[0]
  expect hatch(cup, point(1.0, 0.0), 0.5).map(((from, to)) => (from.x.round(), to.x.round()))
    == [(5.0, 10.0), (25.0, 30.0)]
}
