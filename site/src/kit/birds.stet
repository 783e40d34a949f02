// Sketches of the birds, and of the egg that they come from.
import ./sketch { Sketch, accent, body, circle, ink, key_point, line }

pub const duck = Sketch {
  tints: (:ochre, :teal),
  keys: [
    key_point(3, 33, "the tip of the bill"),
    key_point(29, 16, "the crown of the head"),
    key_point(17, 63, "the breast"),
    key_point(46, 56, "the shoulder"),
    key_point(97, 41, "the tip of the tail"),
    key_point(68, 79, "the waterline"),
  ],
  links: [[0, 1, 3, 4, 5, 2, 3]],
  strokes: [
    body(
      "M 26 42 C 14 52 12 70 26 77 C 38 83 62 83 74 76 C 86 69 94 56 97 41 Q 92 45 88 46 L 89 41 C 82 48 74 49 66 47 C 56 44 46 46 41 48 Q 36 48 36 42 Z"
    ),
    accent(
      "M 17 26 C 18 18 24 15 30 16 C 38 17 42 24 40 32 Q 39 37 36 43 Q 31 46 25 43 Q 28 38 26 35 Q 20 35 17 32 Z"
    ),
    body("M 18 24 Q 13 30 4 31 Q 1 34 5 35 Q 14 36 21 33 Q 21 28 18 24 Z"),
    accent(
      "M 38 58 C 42 50 56 50 66 52 Q 76 54 85 52 Q 83 57 77 59 Q 79 60 80 60 Q 76 65 70 65 Q 71 66 73 67 C 62 74 36 72 38 58 Z"
    ),
    line("M 5 33 Q 13 33 20 31 M 24 46 Q 31 50 38 46 M 77 59 Q 68 60 60 57 M 70 65 Q 62 66 56 63"),
    line("M 48 55 Q 54 57 49 60 M 49 60 Q 55 63 48 65 M 53 54 Q 60 57 54 60 M 54 60 Q 59 64 53 67"),
    line(
      "M 21 57 Q 23 60 25 57 M 26 54 Q 28 57 30 54 M 23 63 Q 25 66 27 63 M 28 60 Q 30 63 32 60 M 28 68 Q 30 71 32 68"
    ),
    line(
      "M 6 81 Q 11 77 16 81 Q 21 85 26 82 M 30 87 Q 36 83 42 87 Q 48 91 54 87 Q 60 83 66 87 M 73 82 Q 78 85 83 81 Q 88 77 93 81"
    ),
    ink(circle(26, 24, 1.5)),
  ],
}

pub const egg = Sketch {
  tints: (:cream, :rose),
  keys: [
    key_point(50, 6, "the narrow end"),
    key_point(82, 60, "the swell of the shell"),
    key_point(50, 94, "the broad end"),
    key_point(18, 60, "the speckled side"),
    key_point(56, 42, "the first crack"),
  ],
  links: [[0, 1, 2, 3, 0, 4]],
  strokes: [
    body("M 50 6 C 68 6 82 36 82 60 C 82 81 68 94 50 94 C 32 94 18 81 18 60 C 18 36 32 6 50 6 Z"),
    accent("M 18 62 Q 50 76 82 62 Q 82 68 80 73 Q 50 87 20 73 Q 18 68 18 62 Z"),
    line(
      "M 20 71 L 25 66 L 29 75 L 35 69 L 40 78 L 45 71 L 50 79 L 55 71 L 60 78 L 65 69 L 71 75 L 75 66 L 80 71"
    ),
    line(
      "M 24 35 L 33 42 L 39 34 L 48 44 L 56 42 L 62 33 L 68 41 L 76 34 M 56 42 L 58 50 L 54 55 M 39 34 L 41 28"
    ),
    line("M 33 27 Q 37 16 45 12"),
    ink(
      circle(29, 52, 0.9)
        + " "
        + circle(36, 57, 0.7)
        + " "
        + circle(40, 51, 1)
        + " "
        + circle(66, 54, 0.9)
    ),
    ink(
      circle(56, 22, 0.9)
        + " "
        + circle(50, 28, 0.6)
        + " "
        + circle(46, 61, 0.7)
        + " "
        + circle(62, 61, 0.6)
    ),
  ],
}
