import test_tabs { open_tab }
import ../reading { drawn_runs, middle_of }
import ../rules/plane { distance, point }
import ../rules/opening { opening_atlas }

with test_tabs

test "every star is drawn once, where its longitude and latitude say, with its class's sign" {
  tab = open_tab("/")
  sky = opening_atlas().sky
  for (side, sign) in [("north", 1.0), ("south", -1.0)] {
    for (class, corners) in [(1, 16), (2, 12), (3, 10), (4, 8), (5, 1), (6, 1)] {
      signs = drawn_runs(tab, ".{side} .stars.class-{class}")
      stars = sky.stars.filter(star => star.class() == class and star.hemisphere().name == side)
      expect signs.size == stars.size and stars.size > 0
      for i, star in stars {
        radius = 450.0 - F64(star.latitude.abs()) / 2.0
        angle = (F64(star.longitude) / 10.0).to_radians()
        expect signs[i].size == corners
        expect distance(middle_of(signs[i]), point(sign * angle.cos(), angle.sin()) * radius) < 0.1
      }
    }
  }
}
