const usual = Recipe { seed: "first light", density: 1000, band: Band { tilt: 60, crossing: 40 } }

test "a seed always gives the same sky, and another seed gives another" {
  expect Sky(usual) == Sky(usual)
  other = Sky(Recipe { ..usual, seed: "first night" })
  expect not other.stars.any(star => Sky(usual).stars[..20].has(star))
}

test "no setting of the density or the band moves a star" (density: Density, band: Band) {
  before = Map.of(Sky(usual).stars, star => (star.id, star))
  after = Sky(Recipe { ..usual, density, band }).stars
  for star in after {
    if before.get(star.id) is some(earlier) { expect star == earlier }
  }

  expect after.count(star => before.has(star.id)) >= min(density, usual.density)
  expect Set.of(after.map(star => star.id)).size == after.size
}

test "the band changes no bright star" (band: Band) {
  bright = Sky(Recipe { ..usual, band }).stars.filter(star => star.is_bright())
  expect bright == Sky(usual).stars.filter(star => star.is_bright())
}

test "the open sky is evenly filled, and about three eighths of its stars are bright" {
  stars = open_stars(Recipe { ..usual, density: 2000 })
  expect stars.size == 2000

  // Half of a sphere lies within 30 degrees of its equator.
  expect 920 < stars.count(star => star.latitude.abs() < 300) < 1080
  expect 920 < stars.count(star => star.hemisphere() == :north) < 1080
  expect 660 < stars.count(star => star.is_bright()) < 820
}

test "the band's stars crowd along it" {
  band = Band { tilt: each(0, 35, 90), crossing: 200 }
  stars = band_stars(Recipe { ..usual, band })
  expect stars.size > 300
  expect stars.count(star => band.distance_to(position_of(star)) < 15.0) * 100 > stars.size * 95
}
