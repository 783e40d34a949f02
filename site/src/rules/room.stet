// Whether a figure has room on the chart. Which test applies depends on how it came to be there:
//
// - `obstacle_to` is for one that she has redrawn or given another star. It's the most lenient.
// - `Clearing.judge` is for a new place that a search proposes, which needs a gap all round it.
// - `Clearing.takes_back` is for its old place, when a search has found no new one.
import ../kit/figures { Figure }
import ../kit/model { Model }
import ../kit/trace { traced_points }
import ./fit { Bend, Fit }
import ./footprint { Footprint, edge_of, footprint_of, outline_of, silhouette }
import ./plane { Point, distance }
import ./sky { Sky }
import ./star { Hemisphere, chart_radius }
import ./star_grid { Spot, StarGrid }
import ./territory { landmark_points }

pub type Obstacle = rim | neighbor(Figure)

pub fn has_room(fit: Fit, placed: [Fit]) -> Bool { obstacle_to(fit, placed) is none }

// It's none if a drawing is inside the rim and off the others. A search also leaves a gap round it,
// but here it's enough that the border can still run between them.
pub fn obstacle_to(fit: Fit, placed: [Fit]) -> Obstacle? {
  (ink, edge) = (ink_of(fit), edge_of(fit))
  (landmarks, footprint) = (landmark_points(fit, edge), Footprint(fit.points() + edge))
  if not ink.all(at => at.length() < chart_radius) { return :rim }
  neighbors = placed.filter(it => it.figure != fit.figure and it.hemisphere() == fit.hemisphere())
  met = try neighbors.first_where(neighbor => {
    theirs = landmark_points(neighbor, edge_of(neighbor))
    is_surrounded = neighbor.points().all(at => footprint.distance_to(at) < 0.0)
    is_surrounded
      or not is_nearer(ink, landmarks, theirs)
      or not is_nearer(ink_of(neighbor), theirs, landmarks)
  })

  :neighbor(met.figure)
}

pub fn ink_of(fit: Fit) -> List<Point> { fit.bend().apply(traced_points(fit.model().sketch())) }

// Whether all of a drawing is nearer to its own landmarks than to a rival's.
fn is_nearer(ink: [Point], own: [Point], rival: [Point]) -> Bool {
  ink.all(at => least_squared_distance(at, own) < least_squared_distance(at, rival))
}

pub fn least_squared_distance(at: Point, others: [Point]) -> F64 {
  var least = F64.infinity()
  for other in others { least = min(least, (other - at).length_squared()) }
  least
}

// The least that a search leaves between two footprints, and between a footprint and the equator.
const gap = 15.0
const margin = 8.0

// Some part of her figure is at least this far from the equator.
const name_room = 70.0

// What's left of a hemisphere round the figures that it has, and the bright stars that are `free`
// there. Only the `older` neighbors, from before this search, can have stars that she chose.
pub type Clearing {
  hemisphere: Hemisphere,
  pub readonly neighbors: List<Fit>,
  older: List<Fit>,
  taken: List<Footprint>,
  pub readonly free: StarGrid,
}

pub fn Clearing.new(hemisphere: Hemisphere, sky: Sky, placed: [Fit], older: [Fit]) -> Clearing {
  neighbors = placed.filter(fit => fit.hemisphere() == hemisphere)
  taken = neighbors.map(fit => footprint_of(fit))
  bright = sky.stars.filter(star => star.is_bright() and star.hemisphere() == hemisphere)
  spots = bright.map(star => Spot { star, at: star.point() })
  free = spots.filter(spot => not taken.any(footprint => footprint.distance_to(spot.at) < gap))
  Clearing {
    hemisphere,
    older: neighbors.filter(fit => older.has(fit)),
    neighbors,
    taken,
    free: StarGrid(free),
  }
}

// The points of a sketch by which each fit is judged. They're too slow to work out for every one.
// The ink is in short runs, so that a fit can be turned down before all of it has been bent.
pub type Shape {
  keys: List<Point>,
  pub readonly silhouette: List<Point>,
  outline: List<Point>,
  ink: List<List<Point>>,
}

pub fn Shape.new(model: Model) -> Shape {
  Shape {
    keys: model.key_places(),
    silhouette: silhouette(model),
    outline: outline_of(model),
    ink: traced_points(model.sketch()).chunks(64).map(run => run.map(at => at)),
  }
}

// The next fit is likely to stray where the last one did, so looking there first saves time.
pub fn Shape.look_first_at(edit self, run: Int) { @ink[..=run].rotate_right(1) }

// It's quick to find that a fit is `cramped`, and slow to find any of the others.
pub type Verdict = has_room | cramped | strays(run: Int) | crowds_a_neighbor

pub fn Clearing.judge(self, fit: Fit, shape: Shape) -> Verdict {
  bend = Bend(fit, shape.keys)

  // The silhouette is a few of the outline's points, which are enough to turn most fits down.
  if not @holds(Footprint(fit.points() + bend.apply(shape.silhouette))) { return :cramped }
  edge = bend.apply(shape.outline)
  footprint = Footprint(fit.points() + edge)
  if not @holds(footprint) or not leaves_room_for_name(fit, edge) { return :cramped }
  landmarks = landmark_points(fit, edge)
  stray = shape.ink.find_where(run => not stays_at_home(bend.apply(run), footprint, landmarks))
  if stray is some(run) { return :strays(run) }
  if @older.all(neighbor => spares(fit, neighbor)) { :has_room } else { :crowds_a_neighbor }
}

// She may have chosen its stars, so it only has to stay at home beside these very neighbors.
pub fn Clearing.takes_back(self, former: Fit) -> Bool {
  former.hemisphere() == @hemisphere
    and @holds(footprint_of(former))
    and @older.all(neighbor => spares(former, neighbor))
    and @neighbors.all(neighbor => spares(neighbor, former))
}

// The distances to the two nearest obstacles, counting the rim. It's least in a corner.
pub fn Clearing.slack_at(self, at: Point) -> F64 {
  to_rim = chart_radius - at.length()
  distances = ([to_rim] + @taken.map(footprint => footprint.distance_to(at))).sorted()
  distances[0] + distances[min(1, distances.size - 1)]
}

fn Clearing.holds(self, footprint: Footprint) -> Bool {
  footprint.reach <= chart_radius - margin and @taken.all(it => it.is_clear_of(footprint, gap))
}

// A thin figure of her own could lie along the rim, where its name would have nowhere to go.
fn leaves_room_for_name(fit: Fit, edge: [Point]) -> Bool {
  fit.drawing is none or edge.any(at => at.length() <= chart_radius - name_room)
}

// A long side can bow out of a figure's footprint. This asks that every point of the ink is still
// in its own territory, however close to it a neighbor's landmarks may be set.
fn stays_at_home(ink: [Point], footprint: Footprint, landmarks: [Point]) -> Bool {
  ink.all(at => {
    to_neighbor = gap - footprint.distance_to(at)
    at.length() < chart_radius and landmarks.any(landmark => distance(landmark, at) < to_neighbor)
  })
}

// A figure whose stars she chose may bow out too far to stay at home beside just any neighbor. This
// asks that it does beside this one. Her own drawings don't bow, as their landmarks follow the ink.
fn spares(neighbor: Fit, fit: Fit) -> Bool {
  if fit.drawing is not none { return true }
  (footprint, landmarks) = (footprint_of(neighbor), landmark_points(fit, edge_of(fit)))
  ink_of(fit).all(at => {
    to_neighbor = footprint.distance_to(at)
    landmarks.any(landmark => distance(landmark, at) < to_neighbor)
  })
}
