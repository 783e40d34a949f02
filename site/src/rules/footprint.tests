import ./plane { point }

fn square(x: F64, y: F64) -> Footprint {
  Footprint([point(x, y), point(x + 30.0, y), point(x + 30.0, y + 40.0), point(x, y + 40.0)])
}

test "two footprints are clear only if the whole gap lies between them" {
  expect square(0.0, 0.0).is_clear_of(square(41.0, 5.0), 10.0)
  expect square(41.0, 5.0).is_clear_of(square(0.0, 0.0), 10.0)
  expect not square(0.0, 0.0).is_clear_of(square(39.0, 5.0), 10.0)
  expect not square(0.0, 0.0).is_clear_of(Footprint([point(15.0, 20.0)]), 0.0)
}

test "a footprint measures from its edge, and reaches to its farthest corner" {
  expect square(0.0, 0.0).distance_to(point(29.0, 20.0)).is_near(-1.0, 1e-9)
  expect square(0.0, 0.0).distance_to(point(15.0, -7.0)).is_near(7.0, 1e-9)
  expect square(0.0, 0.0).reach == 50.0
}
