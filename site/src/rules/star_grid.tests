import ./helpers { usual_recipe }
import ./plane { distance }
import ./sky { Sky }

test "the grid finds the same star as a look at every one" (x: i8, y: i8, reach: u8) {
  spots = Sky(usual_recipe).stars[..200].map(star => Spot { star, at: star.point() })
  at = point(F64(x), F64(y)) * 4.0
  in_reach = spots.filter(spot => distance(spot.at, at) < min(F64(reach), max_reach))
  expected = in_reach.min_by(spot => distance(spot.at, at))
  expect StarGrid(spots).nearest(at, F64(reach)).map(i => spots[i]) == expected
}
