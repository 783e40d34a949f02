// Sketches of the things that heroes go in search of.
import ./motifs { both_sides, circle, oval, scallops, spiral, tube }
import ./sketch { Sketch, accent, body, key_point, line }

pub const key = Sketch {
  tints: (:ochre, :indigo),
  keys: [
    key_point(20, 30, "the top of the bow"),
    key_point(20, 68, "the bottom of the bow"),
    key_point(46, 49, "the collar"),
    key_point(97, 49, "the pin"),
    key_point(74, 71, "the wards"),
  ],
  links: [[2, 0, 1, 2, 3, 4]],
  strokes: [
    body(
      "M 72 50 L 92 50 L 92 72 L 87 72 L 87 65 L 84 65 L 84 72 L 80 72 L 80 62 L 77 62 L 77 72 L 72 72 Z"
    ),
    body("M 34 45.5 L 94 46 Q 99 49 94 52 L 34 52.5 Z"),
    body("M 11 40 C 7 24 33 24 29 40 C 43 36 43 62 29 58 C 33 74 7 74 11 58 C -2 62 -2 36 11 40 Z"),
    accent(
      circle(20, 36, 4)
        + " "
        + circle(20, 62, 4)
        + " "
        + circle(8, 49, 3.6)
        + " "
        + circle(32, 49, 3.6)
    ),
    accent("M 20 43 L 25 49 L 20 55 L 15 49 Z"),
    accent(oval(44, 49, 2.2, 7) + " " + oval(48.5, 49, 1.8, 5.5) + " " + oval(68, 49, 1.8, 5.5)),
    line("M 53 52 L 56 46 M 57 52 L 60 46 M 61 52 L 64 46 M 75 56 L 89 56"),
  ],
}

pub const crown = Sketch {
  tints: (:ochre, :rose),
  keys: [
    key_point(6, 34, "the first point"),
    key_point(50, 15, "the highest point"),
    key_point(94, 34, "the last point"),
    key_point(78, 78, "one end of the circlet"),
    key_point(22, 78, "the other end of the circlet"),
    key_point(50, 57, "the great jewel"),
  ],
  links: [[5, 0, 4, 3, 2, 5, 1]],
  strokes: [
    accent("M 21 60 C 14 26 86 26 79 60 Z"),
    body(
      "M 21 72 Q 18 52 7 36 Q 20 52 27 49 Q 30 42 28 27 Q 35 46 41 45 Q 48 38 50 17 Q 52 38 59 45 Q 65 46 72 27 Q 70 42 73 49 Q 80 52 93 36 Q 82 52 79 72 Z"
    ),
    body(both_sides(circle(6, 34, 3.4) + " " + circle(28, 25, 3.4)) + " " + circle(50, 15, 4)),
    body("M 19 68 Q 50 76 81 68 Q 84 74 79 80 Q 50 88 21 80 Q 16 74 19 68 Z"),
    accent("M 50 48 L 57 57 L 50 66 L 43 57 Z " + both_sides(oval(31, 60, 3, 4))),
    accent(
      both_sides(circle(26, 75.5, 2.2) + " " + circle(38, 77.5, 2.2)) + " " + oval(50, 78, 3.6, 2.6)
    ),
  ],
}

pub const harp = Sketch {
  tints: (:ochre, :umber),
  keys: [
    key_point(17, 8, "the crown of the pillar"),
    key_point(58, 27, "the dip of the neck"),
    key_point(85, 25, "the shoulder"),
    key_point(38, 93, "the foot"),
    key_point(18, 54, "the pillar"),
  ],
  links: [[0, 1, 2, 3, 4, 0]],
  strokes: [
    line(
      "M 28 14 L 32 84 M 34 14 L 38 82 M 40 16 L 43 76 M 46 20 L 49 69 M 52 25 L 54 62 M 58 28 L 59 55 M 64 30 L 65 48 M 70 28 L 71 41"
    ),
    accent("M 80 26 L 88 30 C 76 56 62 78 50 92 L 30 90 Z"),
    body(tube("M 20 12 C 13 40 19 70 32 90", 3.6, 3)),
    body(tube("M 20 12 C 40 2 48 22 58 27 C 68 32 74 20 85 25", 4.4, 3.4)),
    body(circle(17, 10, 7) + " " + circle(85, 26, 5)),
    line(spiral(17, 10, 7, 60, 2) + " " + spiral(85, 26, 5, 180, 1.6)),
    body("M 26 88 L 52 88 L 56 96 L 22 96 Z"),
    line(circle(52, 76, 2.2) + " " + circle(62, 62, 1.9) + " " + circle(71, 48, 1.5)),
  ],
}

pub const tree = Sketch {
  tints: (:moss, :rust),
  keys: [
    key_point(50, 5, "the topmost leaf"),
    key_point(10, 42, "the near bough"),
    key_point(90, 42, "the far bough"),
    key_point(50, 58, "the fork"),
    key_point(28, 94, "one root"),
    key_point(72, 94, "the other root"),
  ],
  links: [[3, 1, 0, 2, 3, 4, 5, 3]],
  strokes: [
    body(
      "M 20 56 C 4 56 2 36 14 32 C 10 18 24 10 33 14 C 38 1 62 1 67 14 C 76 10 90 18 86 32 C 98 36 96 56 80 56 C 76 66 62 64 60 60 L 40 60 C 38 64 24 66 20 56 Z"
    ),
    line(
      scallops(38, 14, 62, 14, 4)
        + " "
        + scallops(20, 30, 38, 27, 3)
        + " "
        + scallops(62, 27, 80, 30, 3)
    ),
    line(both_sides(scallops(14, 48, 30, 53, 3))),
    accent(
      "M 26 95 Q 44 90 45 74 Q 46 60 40 54 L 28 44 L 30 42 L 45 51 L 47 42 L 41 31 L 43 30 L 50 39 L 57 29 L 59 30 L 53 43 L 54 52 L 70 41 L 72 43 L 60 54 Q 54 60 55 74 Q 56 90 74 95 Q 62 96 55 91 L 51 98 L 46 91 Q 38 96 26 95 Z"
    ),
    line("M 49 62 Q 51 72 48 84 M 52 74 L 53 85"),
    accent(both_sides(circle(20, 40, 3.2) + " " + circle(31, 21, 3.2)) + " " + circle(50, 23, 3.2)),
  ],
}
