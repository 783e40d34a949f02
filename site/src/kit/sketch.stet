// How a figure is described in the kit, before it's bent to any stars. A sketch fills a square of
// 100 units, and its strokes are SVG paths that use only M, L, Q, C and Z.
import ../rules/plane { Point, point }

// A point that has to land on a star. The star index calls that star by its `part`.
pub data KeyPoint { at: Point, part: Text }

// A `body` and an `accent` are shapes in two tints, which are shaded and hide what's behind them.
// A `line` is a detail, and `ink` is a small solid shape such as an eye.
pub type Pen = body | accent | line | ink

// A `body` that she has drawn has a `tint` of its own.
pub data Stroke { pen: Pen, path: Text, tint: Tint? = none }

// The colorist's watercolors.
pub table Tint | color: Literal {
  cream        | "#ecd9a8"
  ochre        | "#e2ab3c"
  rust         | "#d2733a"
  rose         | "#d0605e"
  plum         | "#9a6aa2"
  indigo       | "#5b84b8"
  teal         | "#4fa09a"
  moss         | "#7b9c48"
  umber        | "#a47a4e"
}

// The `tints` are for the body and the accents. Each of the `links` is a run of key points, whose
// stars the chart joins with straight lines. The steps of its tracing and the gaps in its shading
// are `grain` times the usual.
pub data Sketch {
  tints: (Tint, Tint),
  keys: List<KeyPoint>,
  links: List<List<Int>>,
  strokes: List<Stroke>,
  grain: F64 = 1.0,
}

// Cream would be lost against the paper.
pub fn Sketch.boldest_tint(self) -> Tint {
  if @tints.0 == :cream { @tints.1 } else { @tints.0 }
}

pub fn key_point(x: F64, y: F64, part: Str) -> KeyPoint { KeyPoint { at: point(x, y), part } }

pub fn body(path: Str) -> Stroke { Stroke { pen: :body, path } }
pub fn accent(path: Str) -> Stroke { Stroke { pen: :accent, path } }
pub fn line(path: Str) -> Stroke { Stroke { pen: :line, path } }
pub fn ink(path: Str) -> Stroke { Stroke { pen: :ink, path } }
