// Drawings for the tests. Their places are given in hundredths of the board's width.
import random
import ./drawing { Drawing, Key, Mark, PenStroke, squared_distance }
import ./sketch { Tint }

pub fn mark(x: Int, y: Int) -> Mark { (10 * x, 10 * y) }

pub fn key_at(x: Int, y: Int, part: Str = "") -> Key { Key { at: mark(x, y), part } }

pub fn stroke_through(places: [(Int, Int)], tint: Tint? = none) -> PenStroke {
  PenStroke { marks: places.map(((x, y)) => mark(x, y)), tint }
}

pub const raven = Drawing {
  name: "The Raven",
  latin: "Corvus",
  strokes: [
    stroke_through([(5, 30), (28, 15), (50, 38), (95, 60), (50, 85), (25, 50)], tint: :indigo),
  ],
  keys: [
    key_at(5, 30, "the beak"),
    key_at(28, 15, "the crown"),
    key_at(95, 60, "the tail"),
    key_at(50, 85, "the foot"),
    key_at(50, 50),
  ],
}

pub const staff = Drawing {
  name: "The Staff",
  latin: "Baculum",
  strokes: [stroke_through([(50, 5), (50, 95)])],
  keys: [key_at(50, 5), key_at(50, 95), key_at(50, 35), key_at(50, 65)],
}

// A square whose middle is blacked in by zigzag lines.
pub fn well(lines: Int = 48) -> Drawing {
  corners: List<(Int, Int)> = [(5, 5), (95, 5), (95, 95), (5, 95)]
  shading = List.filled_by(lines, line => PenStroke {
    marks: List.filled_by(200, i => (350 + 300 * (i % 2), 350 + (14 * i + 5) / 10 + line % 20)),
  })

  Drawing {
    name: "The Well",
    latin: "Puteus",
    strokes: [stroke_through(corners, tint: :indigo)] + shading,
    keys: corners.map(((x, y)) => key_at(x, y)),
  }
}

// The same drawing at a third of its size, in the board's top left corner.
pub fn shrunk(drawing: Drawing) -> Drawing {
  Drawing {
    ..drawing,
    strokes: drawing.strokes.map(stroke => PenStroke { ..stroke, marks: stroke.marks.map(third) }),
    keys: drawing.keys.map(key => Key { ..key, at: third(key.at) }),
  }
}

fn third(at: Mark) -> Mark { (at.0 / 3, at.1 / 3) }

// A few strokes and key points anywhere on the board, or in a band across it.
pub fn doodle(seed: Int) -> Drawing {
  var rng = random.new(seed)
  height = [1001, 1001, 200, 1][rng.below(4)]
  strokes = List.filled_by(1 + rng.below(6), _ => PenStroke {
    marks: List.filled_by(1 + rng.below(6), _ => (rng.below(1001), rng.below(height))),
    tint: if rng.chance(0.5) { :teal } else { none },
  })

  var keys = List<Key>()
  count = 4 + rng.below(5)
  while keys.size < count {
    at: Mark = (rng.below(1001), rng.below(height))
    if keys.all(key => squared_distance(key.at, at) >= 2500) { keys.push(Key { at }) }
  }

  Drawing { name: "Doodle {seed}", latin: "Nugae {seed}", strokes, keys }
}

// As much as a drawing can hold: 60 shapes, each of which crosses the board 200 times.
pub fn scribble(seed: Int) -> Drawing {
  var rng = random.new(seed)
  strokes = List.filled_by(60, i => PenStroke {
    marks: List.filled_by(200, _ => (rng.below(1001), rng.below(1001))),
    tint: Tint.all[i % Tint.all.size],
  })

  Drawing { ..raven, name: "Scribble {seed}", latin: "Chaos {seed}", strokes }
}
