// Sketches of the creatures of the field.
import ./motifs { both_sides, chevrons, circle, oval, scallops, spiral, tube }
import ./sketch { Sketch, accent, body, ink, key_point, line }

pub const hare = Sketch {
  tints: (:umber, :cream),
  keys: [
    key_point(5, 43, "the nose"),
    key_point(45, 9, "the tip of the ear"),
    key_point(33, 48, "the shoulder"),
    key_point(5, 73, "the forepaw"),
    key_point(86, 42, "the scut"),
    key_point(96, 79, "the hind foot"),
  ],
  links: [[1, 2, 0], [3, 2, 4, 5]],
  strokes: [
    body(
      "M 32 58 Q 34 68 28 72 L 18 80 Q 17 84 22 83 L 35 75 Q 42 70 42 60 Z M 62 58 Q 62 72 72 77 L 82 85 Q 87 86 86 82 L 77 72 L 74 60 Z"
    ),
    accent("M 79 46 C 77 41 81 37 84 38 C 87 34 92 38 90 41 C 94 45 88 52 82 50 Z"),
    body("M 25 34 C 32 26 44 21 55 22 C 50 30 38 36 28 38 Z"),
    body(
      "M 24 40 C 34 40 40 42 50 40 C 64 36 80 40 82 54 C 83 60 84 64 88 66 L 98 76 Q 98 81 93 80 L 82 72 C 74 72 68 68 65 63 C 56 66 46 65 38 62 C 32 66 24 68 18 68 L 7 75 Q 2 75 4 70 L 16 62 Q 24 60 25 56 Q 21 52 20 48 Z"
    ),
    body("M 5 43 C 6 36 14 29 22 30 C 30 31 32 40 28 46 C 24 51 10 50 5 43 Z"),
    body("M 20 33 C 22 20 34 11 45 9 C 45 19 36 29 27 35 Z"),
    accent("M 25 30 Q 29 19 40 14 Q 36 24 25 30 Z"),
    line("M 65 63 C 59 55 63 47 71 47 M 38 62 Q 41 57 38 52 M 6 44 Q 9 47 13 45"),
    line(
      "M 45 47 L 49 48 M 50 51 L 54 52 M 53 45 L 57 45 M 45 55 L 49 56 M 70 54 L 73 57 M 10 43 L 3 50 M 11 44 L 8 53"
    ),
    ink(circle(17, 38, 1.7) + " " + circle(5.8, 42, 1)),
  ],
}

pub const fox = Sketch {
  tints: (:rust, :cream),
  keys: [
    key_point(4, 32, "the nose"),
    key_point(39, 4, "the pricked ear"),
    key_point(47, 45, "the nape"),
    key_point(23, 90, "the forepaw"),
    key_point(64, 88, "the haunch"),
    key_point(82, 34, "the tip of the brush"),
  ],
  links: [[2, 0, 1, 2, 3, 4, 2], [4, 5]],
  strokes: [
    body(
      "M 56 90 C 78 96 96 82 95 60 C 94 48 88 40 82 34 C 82 46 72 52 72 64 C 72 72 68 76 60 77 Z"
    ),
    accent("M 82 34 C 88 40 93 47 94.5 57 L 89 53 L 86 60 L 82 54 L 74 57 C 77 49 82 43 82 34 Z"),
    body(
      "M 24 36 C 18 48 22 58 26 66 L 27 86 Q 20 88 22 92 L 58 92 C 70 90 70 72 62 60 C 56 50 48 44 45 32 Z"
    ),
    accent("M 24 37 C 18 48 22 58 29 68 Q 31 62 35 62 Q 34 56 39 54 Q 37 46 40 38 Z"),
    body("M 21 22 Q 20 11 25 4 Q 31 10 32 18 Z"),
    body(
      "M 4 32 Q 14 28 19 22 Q 24 16 31 17 Q 33 9 39 4 Q 44 13 43 23 Q 46 29 50 34 L 45 35 L 47 40 C 36 44 26 41 20 38 Q 10 38 4 32 Z"
    ),
    accent("M 5 33 Q 18 35 26 32 Q 36 31 45 36 L 47 40 C 36 44 26 41 20 38 Q 10 38 5 33 Z"),
    line(
      "M 35 18 L 38.5 10 L 40 20 M 33 92 L 35 68 M 40 92 L 42 70 M 42 92 Q 41 86 50 86 C 42 78 48 67 57 68"
    ),
    line("M 80 64 Q 81 72 76 79 M 87 65 Q 88 74 82 82 M 50 54 L 53 58 M 46 57 L 48 61"),
    ink("M 20 28 Q 23 24 28 25 Q 25 29 20 28 Z " + circle(5, 32, 1.6)),
  ],
}

pub const tortoise = Sketch {
  tints: (:moss, :ochre),
  keys: [
    key_point(3, 45, "the snout"),
    key_point(56, 22, "the summit of the shell"),
    key_point(55, 50, "the middle plate"),
    key_point(28, 79, "the forefoot"),
    key_point(80, 79, "the hind foot"),
    key_point(98, 63, "the tail"),
  ],
  links: [[0, 1, 5, 4, 2, 3, 0], [1, 2]],
  strokes: [
    body(
      "M 40 62 L 41 76 L 51 76 L 51 62 Z M 62 62 L 60 76 L 70 76 L 72 62 Z M 86 57 Q 92 62 98 63 Q 92 67 84 64 Z"
    ),
    body("M 30 52 Q 23 50 21 44 C 19 35 5 36 3 45 C 3 51 10 52 14 53 Q 18 63 32 64 Z"),
    body(
      "M 30 60 Q 25 70 22 80 L 35 80 Q 38 70 42 62 Z M 72 62 Q 76 70 74 80 L 87 80 Q 88 68 84 60 Z"
    ),
    accent("M 26 56 C 27 34 40 22 56 22 C 74 22 87 36 88 56 Q 56 68 26 56 Z"),
    accent("M 25 54 Q 56 65 89 54 Q 92 57 90 61 Q 56 73 24 61 Q 22 57 25 54 Z"),
    line(
      "M 49 34 L 63 34 L 69 44 L 63 54 L 49 54 L 43 44 Z M 52 39 L 60 39 L 63 44 L 60 49 L 52 49 L 49 44 Z"
    ),
    line(
      "M 49 34 L 44 25 M 63 34 L 69 25 M 69 44 L 85 42 M 43 44 L 29 42 M 49 54 L 46 59 M 63 54 L 66 59"
    ),
    line(
      "M 33 57 L 32 63 M 42 59 L 41 65 M 52 60 L 52 67 M 62 60 L 62 67 M 72 58 L 73 65 M 81 57 L 82 63"
    ),
    line("M 4 47 Q 8 49 12 47 M 16 52 Q 20 51 21 48 M 19 57 Q 23 55 24 52"),
    line(scallops(34, 80, 23, 80, 3) + " " + scallops(86, 80, 75, 80, 3)),
    ink(circle(11, 42.5, 1.3)),
  ],
}

const serpent_spine = "M 22 17 C 40 6 56 18 48 34 C 42 46 16 48 16 68 C 16 88 46 90 54 70 C 60 56 66 44 78 47 C 92 51 80 72 85 82 Q 89 90 97 84"

pub const serpent = Sketch {
  tints: (:teal, :ochre),
  keys: [
    key_point(13, 22, "the head"),
    key_point(50, 25, "the neck"),
    key_point(17, 62, "the first coil"),
    key_point(38, 84, "the belly"),
    key_point(76, 47, "the second coil"),
    key_point(96, 85, "the tail"),
  ],
  links: [[0, 1, 2, 3, 4, 5]],
  strokes: [
    line("M 9 26 L 5 30 L 1 30 M 5 30 L 4 34"),
    body(tube(serpent_spine, 5.5, 0.4)),
    line(chevrons(serpent_spine, 5.5, 0.4)),
    accent("M 8 26 C 7 20 13 10 22 9 C 30 9 32 18 28 23 C 24 28 14 30 8 26 Z"),
    line("M 9 26 Q 17 25 22 21"),
    ink(oval(19, 16, 1.3, 1.8)),
  ],
}

pub const snail = Sketch {
  tints: (:cream, :plum),
  keys: [
    key_point(5, 24, "the horn"),
    key_point(22, 78, "the foot"),
    key_point(57, 20, "the top of the shell"),
    key_point(58, 47, "the heart of the whorl"),
    key_point(98, 80, "the tail"),
  ],
  links: [[0, 1, 4, 2, 3, 1]],
  strokes: [
    body(tube("M 13 46 Q 11 34 5 25", 1.6, 0.8) + " " + tube("M 18 46 Q 20 34 23 24", 1.6, 0.8)),
    body(circle(5, 24, 2.3) + " " + circle(23, 23, 2.3)),
    body(
      "M 7 50 C 7 40 22 38 25 49 C 27 58 32 63 42 64 L 78 68 Q 86 77 98 80 Q 90 83 82 81 Q 74 84 66 81 Q 58 84 50 81 Q 42 84 34 81 C 12 84 13 64 7 50 Z"
    ),
    accent(circle(58, 47, 27)),
    line(spiral(58, 47, 27, 140, 2.6)),
    line(
      "M 38 29 L 42 33 M 48 22 L 51 28 M 60 20 L 60 27 M 72 24 L 68 31 M 82 34 L 74 38 M 85 47 L 76 47 M 81 60 L 73 56 M 72 70 L 66 61 M 58 74 L 58 63 M 45 70 L 50 60"
    ),
    line("M 9 53 Q 12 55 15 52 M 18 70 Q 24 77 36 77 M 66 77 Q 76 78 82 77"),
    ink(circle(14, 47, 1.1)),
  ],
}

pub const moth = Sketch {
  tints: (:plum, :cream),
  keys: [
    key_point(3, 22, "the tip of one wing"),
    key_point(97, 22, "the tip of the other wing"),
    key_point(50, 36, "the head"),
    key_point(27, 88, "one streamer"),
    key_point(73, 88, "the other streamer"),
  ],
  links: [[2, 0, 3, 2, 4, 1, 2]],
  strokes: [
    accent(
      both_sides(
        "M 47 50 C 34 48 16 52 17 64 C 18 72 26 72 29 76 Q 29 83 26 89 Q 35 85 37 77 C 44 72 48 62 47 50 Z"
      )
    ),
    body(both_sides("M 47 40 C 36 26 18 18 3 22 C 3 32 9 38 10 46 C 12 58 34 56 47 50 Z")),
    accent(both_sides(circle(23, 39, 6))),
    body(both_sides(circle(31, 63, 4.2))),
    line(
      both_sides(
        circle(23, 39, 2.6)
          + " M 46 43 Q 34 30 18 26 M 46 47 Q 38 45 30 42 M 46 49 Q 34 52 22 50 M 46 54 Q 42 64 36 71"
      )
    ),
    line(both_sides(scallops(9, 24, 16, 50, 5))),
    body("M 50 46 C 56 48 55 66 50 74 C 45 66 44 48 50 46 Z"),
    accent(oval(50, 44, 5, 6.5) + " " + circle(50, 35.5, 3.4)),
    line("M 46 55 L 54 55 M 46 60 L 54 60 M 47 65 L 53 65"),
    accent(both_sides("M 48 32 Q 47 20 37 14 Q 38 26 48 32 Z")),
  ],
}
