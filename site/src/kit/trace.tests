import ./motifs { circle }

test "a line is cut into short steps, and each M starts a run" {
  expect trace("M 0 0 L 3 0 M 5 5 L 5 6")
    == [[point(0.0, 0.0), point(1.5, 0.0), point(3.0, 0.0)], [point(5.0, 5.0), point(5.0, 6.0)]]
}

test "Z returns to the start" {
  run = trace("M 1 1 L 2 1 L 2 2 Z")[0]
  expect run.last() == point(1.0, 1.0) and run.size == 4
}

test "a curve is pulled halfway to its handle" {
  run = trace("M 0 0 Q 3 4 6 0 ")[0]
  expect run.last() == point(6.0, 0.0)
  expect (run.map(at => at.y).max() else 0.0).is_near(2.0, 0.05)
}

test "a circle is round" {
  run = trace(circle(50.0, 40.0, 20.0))[0]
  expect run.size > 70
  expect run.all(at => (distance(at, point(50.0, 40.0)) - 20.0).abs() < 0.05)
}
