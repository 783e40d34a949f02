import ./samples { key_at, scribble, staff, stroke_through }

test "a straight line's contour runs all along it, with no point repeated" {
  heights = contour_of(staff).map(at => at.y).sorted()
  expect heights[0].is_near(2.0, 1e-9) and heights[heights.size - 1].is_near(98.0, 1e-9)
  expect every i in 1..heights.size { 0.5 < heights[i] - heights[i - 1] < 5.0 }
}

test "a hook's contour keeps to its two arms, and doesn't cut across between them" {
  keys = [key_at(0, 0), key_at(0, 100), key_at(50, 100), key_at(100, 100)]
  hook = Drawing { strokes: [stroke_through([(0, 0), (0, 100), (100, 100)])], keys }
  expect contour_of(hook).size > 60 and contour_of(hook).all(at => at.x < 2.1 or at.y > 97.9)
}

expect contour_of(scribble(1)).size <= 4 * strip_count
