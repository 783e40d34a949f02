import ./helpers { rough_fit, usual_recipe }
import ./sky { Sky }

expect to_distortion(0.15) == 150
expect to_distortion(0.15001) == 151
expect to_distortion(F64.nan()) == 1000

test "stars that suit a figure don't suit its mirror image" {
  fit = rough_fit(Sky(usual_recipe), :duck, point(-150.0, -150.0))
  expect fit.distortion() < 300
  expect Fit { ..fit, is_mirrored: true }.distortion() > 600
}
