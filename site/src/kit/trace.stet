// Turns a sketch's paths into runs of closely spaced points, which can be bent one at a time.
import ../rules/plane { Point, distance, point }
import ./sketch { Sketch }

// The longest step between two points, in a sketch's units.
const longest_step = 1.6

// There's a run for each M in the path. A closed one ends where it began.
pub fn trace(path: Str, grain: F64 = 1.0) -> List<List<Point>> {
  var runs = List<List<Point>>()
  for (letter, points) in commands(path) {
    if letter == "M" {
      runs.push(points)
      continue
    }

    edit run = runs[runs.size - 1]
    controls = [run[run.size - 1]] + if letter == "Z" { [run[0]] } else { points }
    run.append(follow_curve(controls, longest_step * grain))
  }

  runs
}

pub fn traced_points(sketch: Sketch) -> List<Point> {
  sketch.strokes.flat_map(stroke => trace(stroke.path, grain: sketch.grain).flat_map(run => run))
}

fn commands(path: Str) -> List<(Text, List<Point>)> {
  var found = List<(Text, List<F64>)>()
  for word in path.words() {
    if word.to_float() is some(number) {
      found[found.size - 1].1.push(number)
    } else {
      found.push((word, []))
    }
  }

  found.map(((letter, numbers)) => {
    if numbers.size != number_count(letter) { panic("a path has a malformed command") }
    (letter, List.filled_by(numbers.size / 2, i => point(numbers[2 * i], numbers[2 * i + 1])))
  })
}

fn number_count(letter: Str) -> Int {
  match letter {
    "Z" => 0
    "M" | "L" => 2
    "Q" => 4
    "C" => 6
    else => panic("a path has an unknown command")
  }
}

// The points along a Bézier curve of any degree, apart from its start.
fn follow_curve(controls: [Point], step: F64) -> List<Point> {
  var length = 0.0
  for i in 1..controls.size { length += distance(controls[i - 1], controls[i]) }

  // Even the smallest curve gets a few steps, or an eye would come out square.
  fewest = if controls.size > 2 { 3 } else { 0 }
  steps = (length / step).ceil().to_int_clamped(fewest, 200)
  List.filled_by(steps, i => point_on_curve(controls, F64(i + 1) / F64(steps)))
}

fn point_on_curve(controls: [Point], share: F64) -> Point {
  var points = controls.map(control => control)
  for count in reverse 1..points.size {
    for i in 0..count { points[i] = points[i].mix(points[i + 1], share) }
  }

  points[0]
}
