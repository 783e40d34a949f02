import ./plane { distance, polar }

const square = [point(-1.0, -1.0), point(1.0, -1.0), point(1.0, 1.0), point(-1.0, 1.0)]
const kite = [point(0.0, 0.0), point(30.0, 10.0), point(40.0, 50.0), point(5.0, 20.0)]

test "moving, turning and scaling a shape doesn't distort it" (x: i8, angle: u8, size: u8) {
  pose = Pose {
    from: point(3.0, 4.0),
    to: point(F64(x), 7.0),
    turn: polar(F64(size) / 50.0 + 0.1, F64(angle) * 1.5),
  }

  posed = kite.map(at => pose.apply(at))
  expect misfit(kite, posed) < 1e-9
  expect distance(bend(point(70.0, -9.0), kite, posed), pose.apply(point(70.0, -9.0))) < 1e-6
}

test "a square that's stretched to twice its width misses by the amount worked out by hand" {
  // The best square has corners at 1.5, so each misses by √0.5, and the corners are √5 out.
  stretched = square.map(at => point(at.x * 2.0, at.y))
  expect misfit(square, stretched).is_near((0.5 / 5.0).sqrt(), 1e-9)
}

test "a square's mirror image and a single spot are as bad as a fit can be" {
  expect misfit(square, square.map(at => point(-at.x, at.y))).is_near(1.0, 1e-9)
  expect misfit(square, List.filled(4, point(0.1, 0.7))) == 1.0
}

test "bending brings every source onto its target" (places: [(i8, i8); 4]) {
  targets = places.map(((x, y)) => point(F64(x), F64(y)))
  for i, source in kite {
    expect distance(bend(source, kite, targets), targets[i]) < 0.001
  }
}
