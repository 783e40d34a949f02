import ./plane { distance }

fn star_at(longitude: Longitude, latitude: Latitude) -> Star {
  Star { id: 0, longitude, latitude, magnitude: 100 }
}

test "the poles are at the centers, and the equator is the rim" {
  expect distance(star_at(1234, 900).point(), point(0.0, 0.0)) < 1e-9
  expect distance(star_at(1234, -900).point(), point(0.0, 0.0)) < 1e-9
  expect distance(star_at(0, 0).point(), point(450.0, 0.0)) < 1e-9
  expect distance(star_at(900, 600).point(), point(0.0, 150.0)) < 1e-9
}

test "the south is the mirror of the north" {
  expect distance(star_at(0, -300).point(), point(-300.0, 0.0)) < 1e-9
  expect distance(star_at(900, -300).point(), point(0.0, 300.0)) < 1e-9
}

test "a magnitude is rounded to its class, and the first four classes are bright" {
  for (magnitude, class) in [(0, 1), (149, 1), (150, 2), (449, 4), (450, 5), (649, 6)] {
    star = Star { ..star_at(0, 0), magnitude }
    expect star.class() == class and star.is_bright() == (magnitude < 450)
  }
}
