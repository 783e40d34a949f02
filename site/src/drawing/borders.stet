// The outline of each territory. A landmark's cell is all that's nearer to it than to any other,
// and a territory is the union of its figure's cells.
import ../kit/figures { Figure }
import ../rules/plane { Point, distance, point }
import ../rules/star { chart_radius }
import ../rules/territory { Landmark }
import ./paths { line_through, polygon }

// Both are path data. A border is in the `frontier` of just one of the two territories beside it,
// so that its dots are drawn once. Each runs past the equator, and has to be clipped there.
pub data Region { key figure: Figure, outline: Text, frontier: Text }

// `beyond` is the figure on the other side, or none at the edge of the sheet.
data Edge { from: Point, to: Point, beyond: Figure? }

pub fn regions(landmarks: [Landmark]) -> List<Region> {
  var edges = Map<Figure, List<Edge>>()
  for landmark in landmarks {
    outer = cell_of(landmark, landmarks).filter(edge => edge.beyond != landmark.figure)
    edges.get_or_insert(landmark.figure, []).append(outer)
  }

  edges.map((figure, outer) => Region {
    figure,
    outline: chains(outer).map(chain => polygon(chain)).join(""),
    frontier: chains(outer.filter(edge => is_kept_by(figure, edge)))
      .map(chain => line_through(chain))
      .join(""),
  })
}

fn is_kept_by(figure: Figure, edge: Edge) -> Bool {
  edge.beyond is some(neighbor)
    and (figure.rank(), figure.slug()) < (neighbor.rank(), neighbor.slug())
}

fn cell_of(landmark: Landmark, landmarks: [Landmark]) -> List<Edge> {
  far = chart_radius + 20.0
  corners = [point(-far, -far), point(far, -far), point(far, far), point(-far, far)]
  var cell =
    List.filled_by(4, i => Edge { from: corners[i], to: corners[(i + 1) % 4], beyond: none })
  for rival in landmarks {
    (middle, outward) = (landmark.at.mix(rival.at, 0.5), rival.at - landmark.at)
    if cell.any(edge => (edge.from - middle).dot(outward) > 0.0) {
      cell = trimmed(cell, middle, outward, rival.figure)
    }
  }

  cell.filter(edge => distance(edge.from, edge.to) > touching)
}

// Cuts a convex cell along the line through `middle`, and drops the part that's `outward` of it.
fn trimmed(cell: [Edge], middle: Point, outward: Point, rival: Figure) -> List<Edge> {
  var kept = List<Edge>(), exit: Point? = none, entry: Point? = none
  for edge in cell {
    (start, end) = ((edge.from - middle).dot(outward), (edge.to - middle).dot(outward))
    if start <= 0.0 and end <= 0.0 {
      kept.push(edge)
    } else if start <= 0.0 {
      crossing = edge.from.mix(edge.to, start / (start - end))
      kept.push(Edge { ..edge, to: crossing })
      exit = crossing
    } else if end <= 0.0 {
      crossing = edge.from.mix(edge.to, start / (start - end))
      kept.push(Edge { ..edge, from: crossing })
      entry = crossing
    }
  }

  if exit is some(from) and entry is some(to) { kept.push(Edge { from, to, beyond: rival }) }
  kept
}

// Neighboring cells work out their shared corners separately, so those agree only this closely.
const touching = 1e-6

// Joins edges end to end, into as few runs of points as it can.
fn chains(take edges: List<Edge>) -> List<List<Point>> {
  var found = List<List<Point>>()
  while edges.pop() is some(first) {
    var chain: List<Point> = [first.from, first.to]
    while edges.find_where(edge => meet(edge.from, chain[chain.size - 1])) is some(next) {
      chain.push(edges.swap_remove(next).to)
    }

    while edges.find_where(edge => meet(edge.to, chain[0])) is some(previous) {
      chain.insert(0, edges.swap_remove(previous).from)
    }

    found.push(chain)
  }

  found
}

fn meet(a: Point, b: Point) -> Bool { distance(a, b) < 100.0 * touching }
