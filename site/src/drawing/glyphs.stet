// The sign for each class of star. A brighter one is larger and has more rays.
import ../rules/plane { Point }
import ../rules/star { Star }
import ./paths { disc, starburst }

pub table glyph_radius(class: Int) -> F64 {
  1    => 11.0
  2    => 8.5
  3    => 6.6
  4    => 4.8
  5    => 1.7
  else => 1.1
}

pub fn glyph(class: Int, at: Point) -> Text {
  radius = glyph_radius(class)
  match class {
    1 => starburst(at, 8, radius, radius * 0.4)
    2 | 3 | 4 => starburst(at, 8 - class, radius, radius * 0.38)
    else => disc(at, radius)
  }
}

pub fn glyphs_of(stars: [Star]) -> Text {
  stars.map(star => glyph(star.class(), star.point())).join("")
}
