// Sketches of things from the kitchen and the house.
import ./motifs { oval }
import ./sketch { Sketch, accent, body, key_point, line }

pub const ladle = Sketch {
  tints: (:rust, :umber),
  keys: [
    key_point(96, 17, "the hook"),
    key_point(78, 17, "the grip"),
    key_point(61, 37, "the middle of the handle"),
    key_point(47, 60, "the root of the handle"),
    key_point(30, 86, "the bottom of the bowl"),
    key_point(4, 60, "the lip"),
  ],
  links: [[0, 1, 2, 3, 4, 5, 3]],
  strokes: [
    accent(
      "M 43 60 C 54 46 62 28 75 14 C 83 5 96 6 98 16 C 99 24 90 27 87 21 Q 87 18 90 19 C 92 21 95 19 94 16 C 92 11 85 12 81 19 C 70 32 60 46 50 65 Z"
    ),
    body("M 4 60 C 4 76 15 87 28 87 C 42 87 52 76 52 60 Z"),
    body(oval(28, 60, 24, 7.5)),
    accent(oval(28, 60.5, 20, 4.8)),
    line("M 6 69 Q 28 82 50 69 M 8 73 Q 28 86 48 73 M 72 20 L 77 24 M 70 23 L 74 27"),
    line("M 18 50 C 12 44 22 40 17 33 M 28 48 C 21 40 34 35 27 25 M 37 50 C 32 44 41 41 37 35"),
  ],
}
