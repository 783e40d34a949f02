// Makes a sketch of her drawing, so that it's found, bent and engraved as the kit's are.
import unicode
import ../rules/plane { Point, distance, point }
import ./drawing { Drawing, Mark, PenStroke, board_width }
import ./motifs { circle, through }
import ./sketch { KeyPoint, Pen, Sketch, Stroke, Tint }
import ./words { is_blank }

// Which part of the board a sketch shows, and how much it's enlarged.
pub data Framing { middle: Point, scale: F64 }

pub const whole_board = Framing {
  middle: place_of((board_width / 2, board_width / 2)),
  scale: 100.0 / F64(board_width),
}

pub fn place_of(mark: Mark) -> Point { point(F64(mark.0), F64(mark.1)) }

pub fn Framing.place(self, mark: Mark) -> Point { (place_of(mark) - @middle) * @scale + 50.0 }

// However small it is, and wherever on the board, it fills the square as the kit's sketches do.
pub fn framing_of(drawing: Drawing) -> Framing {
  var box = Extent {}
  for stroke in drawing.strokes {
    for mark in stroke.marks { box.take_in(mark) }
  }

  // A key point needn't be on any stroke, and is part of the figure all the same.
  for key in drawing.keys { box.take_in(key.at) }
  Framing {
    middle: point(F64(box.left + box.right), F64(box.top + box.bottom)) / 2.0,
    scale: 96.0 / F64(max(box.right - box.left, box.bottom - box.top)),
  }
}

data Extent { left: Int = board_width, top: Int = board_width, right: Int = 0, bottom: Int = 0 }

fn Extent.take_in(edit self, mark: Mark) {
  (@left, @right) = (min(@left, mark.0), max(@right, mark.0))
  (@top, @bottom) = (min(@top, mark.1), max(@bottom, mark.1))
}

pub fn sketch_of(drawing: Drawing) -> Sketch {
  framing = framing_of(drawing)
  tint = boldest_tint(drawing)
  Sketch {
    tints: (tint, tint),
    keys: List.filled_by(drawing.keys.size, i => {
      KeyPoint { at: framing.place(drawing.keys[i].at), part: part_of(drawing, i) }
    }),
    links: [List.filled_by(drawing.keys.size, i => i)],
    strokes: drawing.strokes.map(stroke => framing.stroke(stroke)),
    grain: grain_of(drawing.strokes, framing),
  }
}

pub fn part_of(drawing: Drawing, index: Int) -> Text {
  words = unicode.trim(drawing.keys[index].part)
  if is_blank(words) { "point {index + 1}" } else { words }
}

const dot_radius = 1.5

pub fn Framing.stroke(self, stroke: PenStroke) -> Stroke {
  points = stroke.marks.map(mark => @place(mark))
  path = match points {
    [only] => circle(only.x, only.y, dot_radius)
    else => if stroke.tint is none { through(points) } else { "{through(points)} Z" }
  }

  pen: Pen = if stroke.tint is not none { :body } else if points.size == 1 { :ink } else { :line }
  Stroke { pen, path, tint: stroke.tint }
}

// A dense scribble is engraved more coarsely, so that no drawing can hold up the page. That starts
// once its strokes would cross the square a hundred times.
pub fn grain_of(strokes: [PenStroke], framing: Framing) -> F64 {
  max(1.0, strokes.sum(length_of) * framing.scale / 10_000.0)
}

fn length_of(stroke: PenStroke) -> F64 {
  var length = 0.0
  for i in 1..stroke.marks.size {
    length += distance(place_of(stroke.marks[i - 1]), place_of(stroke.marks[i]))
  }

  length
}

// The tint of its longest shape, for its territory's wash. Cream would be lost against the paper.
pub fn boldest_tint(drawing: Drawing) -> Tint {
  shapes = drawing.strokes.filter(stroke => stroke.tint is some(tint) and tint != :cream)
  shapes.max_by(length_of)?.tint else :umber
}
