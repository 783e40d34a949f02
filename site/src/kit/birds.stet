// Sketches of the birds, and of the egg that they come from.
import ./motifs { both_sides, circle, oval, scallops }
import ./sketch { Sketch, accent, body, ink, key_point, line }

pub const duck = Sketch {
  tints: (:ochre, :teal),
  keys: [
    key_point(3, 33, "the tip of the bill"),
    key_point(29, 16, "the crown of the head"),
    key_point(17, 63, "the breast"),
    key_point(46, 56, "the shoulder"),
    key_point(97, 41, "the tip of the tail"),
    key_point(68, 79, "the waterline"),
  ],
  links: [[0, 1, 3, 4, 5, 2, 3]],
  strokes: [
    body(
      "M 26 42 C 14 52 12 70 26 77 C 38 83 62 83 74 76 C 86 69 94 56 97 41 Q 92 45 88 46 L 89 41 C 82 48 74 49 66 47 C 56 44 46 46 41 48 Q 36 48 36 42 Z"
    ),
    accent(
      "M 17 26 C 18 18 24 15 30 16 C 38 17 42 24 40 32 Q 39 37 36 43 Q 31 46 25 43 Q 28 38 26 35 Q 20 35 17 32 Z"
    ),
    body("M 18 24 Q 13 30 4 31 Q 1 34 5 35 Q 14 36 21 33 Q 21 28 18 24 Z"),
    accent(
      "M 38 58 C 42 50 56 50 66 52 Q 76 54 85 52 Q 83 57 77 59 Q 79 60 80 60 Q 76 65 70 65 Q 71 66 73 67 C 62 74 36 72 38 58 Z"
    ),
    line("M 5 33 Q 13 33 20 31 M 24 46 Q 31 50 38 46 M 77 59 Q 68 60 60 57 M 70 65 Q 62 66 56 63"),
    line("M 48 55 Q 54 57 49 60 M 49 60 Q 55 63 48 65 M 53 54 Q 60 57 54 60 M 54 60 Q 59 64 53 67"),
    line(
      "M 21 57 Q 23 60 25 57 M 26 54 Q 28 57 30 54 M 23 63 Q 25 66 27 63 M 28 60 Q 30 63 32 60 M 28 68 Q 30 71 32 68"
    ),
    line(
      "M 6 81 Q 11 77 16 81 Q 21 85 26 82 M 30 87 Q 36 83 42 87 Q 48 91 54 87 Q 60 83 66 87 M 73 82 Q 78 85 83 81 Q 88 77 93 81"
    ),
    ink(circle(26, 24, 1.5)),
  ],
}

pub const egg = Sketch {
  tints: (:cream, :rose),
  keys: [
    key_point(50, 6, "the narrow end"),
    key_point(82, 60, "the swell of the shell"),
    key_point(50, 94, "the broad end"),
    key_point(18, 60, "the painted girdle"),
    key_point(56, 42, "the first crack"),
  ],
  links: [[0, 1, 2, 3, 0, 4]],
  strokes: [
    body("M 50 6 C 68 6 82 36 82 60 C 82 81 68 94 50 94 C 32 94 18 81 18 60 C 18 36 32 6 50 6 Z"),
    accent("M 18 62 Q 50 76 82 62 Q 82 68 80 73 Q 50 87 20 73 Q 18 68 18 62 Z"),
    line(
      "M 20 71 L 25 66 L 29 75 L 35 69 L 40 78 L 45 71 L 50 79 L 55 71 L 60 78 L 65 69 L 71 75 L 75 66 L 80 71"
    ),
    line(
      "M 24 35 L 33 42 L 39 34 L 48 44 L 56 42 L 62 33 L 68 41 L 76 34 M 56 42 L 58 50 L 54 55 M 39 34 L 41 28"
    ),
    line("M 33 27 Q 37 16 45 12"),
  ],
}

pub const owl = Sketch {
  tints: (:umber, :cream),
  keys: [
    key_point(28, 4, "the near ear"),
    key_point(72, 4, "the far ear"),
    key_point(50, 34, "the beak"),
    key_point(23, 58, "the folded wing"),
    key_point(77, 58, "the other wing"),
    key_point(50, 97, "the tail"),
  ],
  links: [[0, 2, 1], [2, 3, 5, 4, 2]],
  strokes: [
    body("M 40 78 L 39 95 Q 43 98 46 95 Q 50 99 54 95 Q 57 98 61 95 L 60 78 Z"),
    body("M 14 84 Q 50 80 80 82 L 88 75 L 90 78 L 85 84 L 88 88 Q 50 86 14 90 Q 12 87 14 84 Z"),
    accent(oval(50, 57, 23, 26)),
    body(both_sides("M 31 36 C 19 46 20 68 33 81 C 38 68 40 50 31 36 Z")),
    body(
      "M 28 4 Q 34 11 41 11 Q 50 9 59 11 Q 66 11 72 4 Q 74 13 72 18 C 79 34 66 44 50 44 C 34 44 21 34 28 18 Q 26 13 28 4 Z"
    ),
    accent(both_sides(circle(39.5, 26, 9.5))),
    accent("M 50 28 Q 55 31 50 39 Q 45 31 50 28 Z"),
    line(both_sides(circle(40, 26, 5.5) + " M 30 11 Q 44 14 50 24")),
    line(both_sides("M 29 46 Q 26 58 31 72 M 33 48 Q 32 60 33 70 M 46 88 L 46 95")),
    line(scallops(40, 49, 60, 49, 4) + " " + scallops(42, 55, 58, 55, 3)),
    line(scallops(40, 61, 60, 61, 4) + " " + scallops(42, 67, 58, 67, 3)),
    accent(both_sides(oval(40, 83, 1.6, 3.6) + " " + oval(44, 83, 1.6, 3.6))),
    ink(both_sides(circle(40.5, 26, 3))),
  ],
}

pub const cockerel = Sketch {
  tints: (:rust, :teal),
  keys: [
    key_point(6, 22, "the beak"),
    key_point(19, 54, "the breast"),
    key_point(47, 45, "the saddle"),
    key_point(76, 11, "the highest plume"),
    key_point(91, 60, "the trailing plume"),
    key_point(41, 93, "the spurred foot"),
  ],
  links: [[0, 1, 5, 2, 0], [2, 3, 4]],
  strokes: [
    accent("M 58 48 C 52 20 72 2 92 16 C 76 12 66 26 66 50 Z"),
    accent("M 60 48 C 62 20 90 14 98 38 C 88 26 72 30 67 52 Z"),
    accent("M 62 50 C 70 28 98 36 91 62 C 89 46 76 44 67 56 Z"),
    accent("M 63 54 C 74 44 88 54 80 72 C 80 62 74 58 65 61 Z"),
    accent(
      "M 39 74 L 40 91 L 30 94 L 31 96 L 41 94 L 48 96 L 48 94 L 43 91 L 43 74 Z M 48 72 L 53 86 L 47 90 L 48 91 L 55 89 L 61 89 L 56 85 L 52 70 Z"
    ),
    body(
      "M 20 34 C 12 54 22 68 34 71 Q 37 80 42 79 Q 47 78 49 74 C 64 72 72 58 66 42 C 58 44 50 48 40 42 Z"
    ),
    body(
      "M 14 17 Q 9 10 15 10 Q 14 3 20 7 Q 23 1 26 7 Q 32 4 30 11 Q 35 13 29 18 Z M 15 24 C 9 32 17 37 19 27 Z"
    ),
    accent("M 15 19 L 6 22 L 15 25 Z"),
    body(
      "M 14 21 C 15 13 28 12 31 21 C 34 30 37 38 44 44 L 37 44 L 38 50 L 31 47 L 29 53 L 24 48 L 19 52 C 15 42 22 32 14 21 Z"
    ),
    accent(
      "M 32 57 C 36 49 50 51 63 54 Q 62 58 57 59 L 60 61 Q 57 65 52 64 L 54 67 C 42 70 30 66 32 57 Z"
    ),
    line("M 57 59 Q 50 59 44 57 M 52 64 Q 46 64 41 62 M 24 30 Q 25 38 24 44 M 28 29 Q 30 37 31 43"),
    ink(circle(21, 20, 1.3)),
  ],
}
