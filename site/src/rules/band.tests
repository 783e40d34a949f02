test "the band starts at its crossing, and climbs as high as its tilt" {
  band = Band { tilt: 60, crossing: 40 }
  (start, top) = (band.position(0.0, 0.0), band.position(90.0, 0.0))
  expect start.longitude.is_near(40.0, 1e-9) and start.latitude.abs() < 1e-9
  expect top.longitude.is_near(130.0, 1e-9) and top.latitude.is_near(60.0, 1e-9)
}

test "a place beside the band is measured as that far from it" (band: Band, along: u8, aside: i8) {
  across = F64(aside) / 2.0
  expect (band.distance_to(band.position(F64(along) * 1.5, across)) - across.abs()).abs() < 1e-6
}
