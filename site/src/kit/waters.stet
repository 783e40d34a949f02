// Sketches of what swims and sails.
import ./motifs { circle, scallops }
import ./sketch { Sketch, accent, body, ink, key_point, line }

pub const whale = Sketch {
  tints: (:indigo, :cream),
  keys: [
    key_point(3, 60, "the brow"),
    key_point(25, 16, "the spout"),
    key_point(47, 46, "the back"),
    key_point(57, 88, "the flipper"),
    key_point(83, 50, "the root of the tail"),
    key_point(97, 22, "the fluke"),
  ],
  links: [[1, 2, 0, 3, 4, 2], [4, 5]],
  strokes: [
    accent(
      "M 24 40 C 24 28 20 20 11 25 C 8 16 20 12 24 22 C 22 10 31 10 28 22 C 33 12 44 17 40 25 C 31 20 27 28 27 40 Z"
    ),
    body(
      "M 3 60 C 3 44 16 38 32 39 C 50 40 58 56 70 54 C 76 53 79 47 79 40 C 72 38 67 32 67 23 C 73 27 79 26 83 32 C 86 26 92 26 98 21 C 99 31 94 38 87 40 C 89 60 74 80 44 81 C 20 82 3 76 3 60 Z"
    ),
    accent("M 4 65 Q 20 71 34 63 C 44 70 62 72 78 65 C 70 75 59 80 44 81 C 22 82 7 77 4 65 Z"),
    line(
      "M 8 71 Q 22 76 38 71 M 15 76 Q 27 79 40 76 M 33 61 Q 36 62 35 65 M 83 32 L 83 39 M 25 52 Q 29 49 33 52"
    ),
    body("M 38 68 C 40 80 48 88 58 89 C 57 81 53 73 48 68 Z"),
    line(scallops(6, 85, 42, 88, 4) + " " + scallops(64, 84, 92, 76, 3)),
    ink(circle(29, 55.5, 1.6)),
  ],
}

pub const fish = Sketch {
  tints: (:rose, :ochre),
  keys: [
    key_point(5, 52, "the mouth"),
    key_point(52, 14, "the back fin"),
    key_point(55, 85, "the belly fin"),
    key_point(77, 50, "the root of the tail"),
    key_point(97, 27, "the upper tail"),
    key_point(96, 74, "the lower tail"),
  ],
  links: [[3, 1, 0, 2, 3, 4, 5, 3]],
  strokes: [
    accent(
      "M 28 33 C 33 22 42 15 52 13 Q 52 19 57 21 Q 58 27 63 28 Q 64 34 69 41 Z M 38 68 Q 43 82 56 86 Q 54 76 59 64 Z"
    ),
    accent(
      "M 77 47 C 84 42 88 32 97 27 C 96 38 92 44 90 50 C 92 57 96 63 96 74 C 88 69 84 59 77 54 Z"
    ),
    line(
      "M 37 30 L 45 18 M 44 30 L 52 20 M 51 31 L 57 24 M 58 34 L 62 30 M 45 70 L 51 81 M 51 68 L 54 77 M 81 48 L 92 36 M 81 50 L 89 50 M 81 53 L 92 66"
    ),
    body(
      "M 4 49 C 14 34 34 27 52 32 C 64 35 72 43 80 46 L 80 55 C 70 58 62 68 46 70 C 28 72 12 65 4 55 L 11 52 Z"
    ),
    line(
      "M 24 35 Q 34 50 25 66 " + scallops(35, 68, 35, 33, 5) + " " + scallops(42, 65, 42, 37, 4)
    ),
    line(scallops(49, 68, 49, 33, 5) + " " + scallops(56, 64, 56, 37, 4)),
    line(scallops(63, 61, 63, 40, 3) + " " + scallops(70, 57, 70, 44, 2)),
    accent("M 29 54 Q 38 53 45 59 Q 40 66 29 58 Z " + circle(17, 46, 3.4)),
    ink(circle(16.6, 46, 1.6)),
  ],
}

pub const boat = Sketch {
  tints: (:umber, :rose),
  keys: [
    key_point(6, 46, "the prow"),
    key_point(50, 4, "the masthead"),
    key_point(75, 21, "the yardarm"),
    key_point(94, 50, "the stern"),
    key_point(50, 66, "the foot of the mast"),
    key_point(28, 84, "the keel"),
  ],
  links: [[4, 1, 2, 4, 3, 5, 0, 4]],
  strokes: [
    line("M 49 8 L 9 52 M 51 8 L 90 55"),
    body("M 48.7 4 L 51.3 4 L 51.6 70 L 48.4 70 Z"),
    accent("M 51 4 Q 58 2 62 5 Q 67 8 74 5 Q 68 12 61 10 Q 56 8 51 11 Z"),
    accent("M 27 18 L 74 21 C 66 32 66 46 74 59 Q 50 52 27 60 C 17 46 18 30 27 18 Z"),
    line(
      "M 37 19 C 28 32 28 45 36 57 M 46 19 C 38 32 38 44 46 56 M 55 20 C 48 32 48 44 55 56 M 65 21 C 57 32 57 45 64 57"
    ),
    body("M 24 16.5 L 77 20 L 77 22.5 L 24 19 Z"),
    body(
      "M 12 50 C 14 64 26 68 50 68 C 74 68 86 65 88 53 C 86 46 96 44 97 51 C 96 72 84 86 50 86 C 18 86 6 72 5 52 C 0 46 6 40 11 43 Q 14 46 12 50 Z"
    ),
    line("M 8 58 C 14 72 28 74 50 74 C 72 74 87 72 93 59 M 16 74 Q 28 81 50 80 Q 72 81 85 74"),
    accent(
      circle(30, 70, 3.4)
        + " "
        + circle(40, 71, 3.4)
        + " "
        + circle(60, 71, 3.4)
        + " "
        + circle(70, 70, 3.4)
    ),
    line(scallops(8, 86, 92, 86, 8) + " " + scallops(26, 92, 74, 92, 5)),
  ],
}
