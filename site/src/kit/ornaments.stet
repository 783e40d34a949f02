// The decorations round the hemispheres. They're drawn as figures are, but have no key points.
import ../rules/plane { point, polar }
import ./motifs { both_sides, circle, oval, spelled, spiral, tube }
import ./sketch { Sketch, Stroke, Tint, accent, body, ink, line }

fn ornament(tints: (Tint, Tint), take strokes: List<Stroke>) -> Sketch {
  Sketch { tints, keys: [], links: [], strokes }
}

// Twelve rays round the middle of the square, which flicker if they have some `sway`.
fn rays(first_degrees: F64, length: F64, sway: F64) -> Text {
  each_ray = List.filled_by(12, i => {
    angle = first_degrees + 30.0 * F64(i)
    [a, b, c, tip, d, e, f] = [
      polar(22, angle - 11.0), polar(31, angle - 7.0 - sway), polar(37, angle - 2.0 + sway),
      polar(length, angle),
      polar(37, angle + 3.0 + sway), polar(31, angle + 7.0 - sway), polar(22, angle + 11.0),
    ].map(at => spelled(at + point(50, 50))) else panic("a ray has seven points")
    "M {a} C {b} {c} {tip} C {d} {e} {f} Z"
  })

  each_ray.join(" ")
}

pub const sun = ornament((:ochre, :rust), [
  accent(rays(15, 44, 12)),
  body(rays(0, 50, 0)),
  body(circle(50, 50, 24)),
  line(
    both_sides("M 35 46 Q 40 41 45 46 Q 40 49 35 46 M 34 41 Q 42 35 47 42 L 47 52 Q 45 56 50 56")
  ),
  line(both_sides("M 35 55 Q 37 59 40 58")),
  accent("M 42 61 Q 47 60 50 61 Q 53 60 58 61 Q 50 69 42 61 Z"),
  line("M 42 61 Q 50 64 58 61"),
  ink(circle(41, 45.5, 1.7) + " " + circle(61, 45.5, 1.7)),
])

pub const moon = ornament((:cream, :indigo), [
  accent(circle(50, 50, 40)),
  body(
    "M 44 10.5 C 70 7 90 27 90 50 C 90 73 70 93 44 89.5 C 54 85 60 78 61 71 Q 59 68 62 66 L 60 63 L 63 60 Q 63 57 56 55 Q 54 53 57 50 Q 64 44 63 38 C 62 26 56 16 44 10.5 Z"
  ),
  line("M 67 42 Q 72 46 77 41 M 66 36 Q 73 32 79 37 M 60 63 Q 66 65 70 61 M 73 52 Q 78 55 77 60"),
  line("M 69 44 L 68 46 M 72 44.5 L 72 47 M 75 43.5 L 76 46"),
  body("M 30 30 L 32 36 L 38 38 L 32 40 L 30 46 L 28 40 L 22 38 L 28 36 Z"),
  body("M 38 58 L 39.5 62.5 L 44 64 L 39.5 65.5 L 38 70 L 36.5 65.5 L 32 64 L 36.5 62.5 Z"),
])

// A head that blows toward the right.
pub const wind = ornament((:cream, :rust), [
  accent(
    [(24, 32, 10), (35, 22, 10), (49, 22, 9), (17, 45, 9), (20, 58, 8)]
      .map(((x, y, size)) => circle(F64(x), F64(y), F64(size)))
      .join(" ")
  ),
  line(
    spiral(22, 31, 7, 0, 1.5)
      + " "
      + spiral(35, 20, 7, 60, 1.5)
      + " "
      + spiral(50, 20, 6, 120, 1.5)
      + " "
      + spiral(16, 46, 6, -40, 1.5)
  ),
  body(
    "M 23 48 C 22 34 32 27 43 28 C 54 28 59 36 59 44 L 63 48 L 60 51 Q 66 52 66 55 Q 66 59 61 59 C 58 70 48 74 38 72 C 28 69 23 60 23 48 Z"
  ),
  line(
    "M 45 42 Q 50 45 54 41 M 44 37 Q 50 34 55 37 M 46 49 C 58 50 57 66 44 66 M 66 55 L 61 55 M 29 48 Q 25 53 30 56"
  ),
  line("M 69 53 Q 82 47 90 38 M 70 55 Q 86 52 99 45 M 70 57 Q 84 57 96 56 M 76 59 Q 84 61 90 64"),
])

// The puffs are listed from back to front.
const puffs = [
  (14, 15, 11), (30, 18, 9), (44, 22, 7), (56, 25, 6), (67, 27, 5), (76, 29, 4),
  (4, 24, 9), (20, 27, 9), (35, 29, 7), (48, 31, 6), (60, 32, 5), (83, 32, 4), (71, 33, 4),
]

pub const clouds = ornament((:cream, :cream), puffs.map(((x, y, size)) => {
  body(oval(F64(x), F64(y), F64(size) * 1.15, F64(size)))
}))

// A scrolled frame for the title, which goes in the oval round (50, 16).
pub const cartouche = ornament((:ochre, :rose), [
  accent(both_sides("M 50 34 C 42 36 34 33 28 26 L 50 24 Z")),
  accent(both_sides("M 14 10 C 7 5 3 11 -5 6 L -2 11 L -7 14 C 0 19 7 14 12 19 Z")),
  body(both_sides("M 50 34 C 45 33 42 36 43 39 C 46 38 48 41 50 47 Z")),
  line(both_sides("M 49 36 Q 46 35 45 37")),
  body(oval(50, 16, 40, 15)),
  body(both_sides(tube("M 45 1.5 C 34 -2 26 5 16 4", 1.5, 0.9))),
  body(both_sides(tube("M 45 31 C 36 34 28 27 19 27", 1.5, 0.9))),
  body(both_sides(tube("M 15 5 C 6 8 6 23 18 27", 1.5, 1.1))),
  body(
    both_sides(
      circle(15, 4.5, 3)
        + " "
        + circle(18, 27, 2.8)
        + " "
        + circle(44.5, 1.5, 2.2)
        + " "
        + circle(44.5, 31.5, 2.4)
    )
  ),
  line(
    both_sides(
      spiral(15, 4.5, 3, 180, 2)
        + " "
        + spiral(18, 27, 2.8, 180, 2)
        + " "
        + spiral(44.5, 1.5, 2.2, 0, 1.7)
        + " "
        + spiral(44.5, 31.5, 2.4, 0, 1.7)
    )
  ),
  accent(oval(50, 1, 2.6, 2.6) + " " + oval(50, 32.5, 2.8, 3.2)),
])
