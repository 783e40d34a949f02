// Sketches of things from the kitchen and the house.
import ./motifs { both_sides, circle, oval, scallops, tube }
import ./sketch { Sketch, accent, body, key_point, line }

pub const ladle = Sketch {
  tints: (:rust, :umber),
  keys: [
    key_point(96, 17, "the hook"),
    key_point(78, 17, "the grip"),
    key_point(61, 37, "the middle of the handle"),
    key_point(47, 60, "the root of the handle"),
    key_point(30, 86, "the bottom of the bowl"),
    key_point(4, 60, "the lip"),
  ],
  links: [[0, 1, 2, 3, 4, 5, 3]],
  strokes: [
    accent(
      "M 43 60 C 54 46 62 28 75 14 C 83 5 96 6 98 16 C 99 24 90 27 87 21 Q 87 18 90 19 C 92 21 95 19 94 16 C 92 11 85 12 81 19 C 70 32 60 46 50 65 Z"
    ),
    body("M 4 60 C 4 76 15 87 28 87 C 42 87 52 76 52 60 Z"),
    body(oval(28, 60, 24, 7.5)),
    accent(oval(28, 60.5, 20, 4.8)),
    line("M 6 69 Q 28 82 50 69 M 8 73 Q 28 86 48 73 M 72 20 L 77 24 M 70 23 L 74 27"),
    line("M 18 50 C 12 44 22 40 17 33 M 28 48 C 21 40 34 35 27 25 M 37 50 C 32 44 41 41 37 35"),
  ],
}

pub const kettle = Sketch {
  tints: (:teal, :ochre),
  keys: [
    key_point(7, 40, "the spout"),
    key_point(58, 9, "the handle"),
    key_point(58, 38, "the lid"),
    key_point(32, 86, "the near foot"),
    key_point(88, 82, "the far side"),
  ],
  links: [[2, 0, 3, 4, 2, 1]],
  strokes: [
    accent(tube("M 35 52 C 22 -5 94 -5 81 52", 2.2, 2.2)),
    body("M 30 78 C 14 76 17 56 12 48 L 3 41 Q 8 37 13 39 C 24 46 20 60 32 60 Z"),
    body("M 42 46 C 24 52 20 76 30 88 Q 58 94 86 88 C 96 76 92 52 74 46 Z"),
    accent("M 40 47 Q 58 30 76 47 Q 58 53 40 47 Z " + circle(58, 35, 3.6)),
    accent("M 24.5 67 Q 58 77 91.5 67 L 91.5 74 Q 58 84 24.5 74 Z"),
    line(scallops(34, 55, 82, 55, 6) + " M 28 84 Q 58 91 88 84"),
    line("M 7 34 C 1 28 12 24 6 16 M 14 33 C 10 27 20 23 15 13"),
  ],
}

pub const lantern = Sketch {
  tints: (:indigo, :ochre),
  keys: [
    key_point(50, 3, "the ring"),
    key_point(23, 36, "one eave"),
    key_point(77, 36, "the other eave"),
    key_point(50, 60, "the flame"),
    key_point(50, 95, "the base"),
  ],
  links: [[1, 0, 2, 3, 1, 4, 2]],
  strokes: [
    line(both_sides("M 23 48 L 14 44 M 24 59 L 12 59 M 26 70 L 16 75")),
    body(tube("M 48 17 C 34 12 42 3 50 3 C 58 3 66 12 52 17", 1.4, 1.4)),
    accent("M 28 38 L 72 38 L 66 84 L 34 84 Z"),
    body(both_sides("M 27 38 L 31 38 L 37 84 L 33 84 Z")),
    body("M 46 68 L 54 68 L 54 84 L 46 84 Z"),
    line("M 50 68 C 40 62 47 54 50 46 C 53 54 60 62 50 68 M 50 68 Q 46 63 50 58 Q 54 63 50 68"),
    line(both_sides("M 32 50 Q 36 42 50 39")),
    body("M 44 16 L 56 16 C 58 26 68 31 78 35 L 76 39 L 24 39 L 22 35 C 32 31 42 26 44 16 Z"),
    body("M 31 83 L 69 83 L 69 87 Q 63 89 72 93 L 72 96 L 28 96 L 28 93 Q 37 89 31 87 Z"),
    line("M 24 35 L 76 35 M 31 87 L 69 87 M 50 18 L 50 35 " + both_sides("M 47 18 Q 45 29 37 35")),
  ],
}
