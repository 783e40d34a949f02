import ./plane { point }

// On the chart, the first three are 100, 110 and 120 units to the right of the north pole, and the
// last is 100 to the left of the south pole.
const stars = [
  Star { id: 0, longitude: 0, latitude: 700, magnitude: 449 },
  Star { id: 1, longitude: 0, latitude: 680, magnitude: 450 },
  Star { id: 2, longitude: 0, latitude: 660, magnitude: 10 },
  Star { id: 3, longitude: 0, latitude: -700, magnitude: 200 },
]

fn meant(x: F64, y: F64, scale: F64) -> Int? {
  screen = Screen { north: point(0.0, 0.0), south: point(5000.0, 0.0), scale }
  screen.star_at(point(x, y), stars)?.id
}

test "a click means the nearest bright star, and not a faint one or the brightest" {
  expect meant(109.0, 0.0, 1.0) == 0 and meant(111.0, 0.0, 1.0) == 2
}

test "it reaches 20 pixels at any zoom" {
  scale = each(0.3, 1.0, 4.0)
  expect meant(100.0 * scale, 19.9, scale) == 0 and meant(100.0 * scale, 20.1, scale) is none
}

test "each star is looked for on its own hemisphere" {
  expect meant(4900.0, 0.0, 1.0) == 3
  expect meant(-100.0, 0.0, 1.0) is none and meant(5100.0, 0.0, 1.0) is none
}
