// Looks for a figure among the stars. This only proposes a fit, and the Atlas decides on it.
//
// Any two bright stars fix a pose for the sketch, by standing for its two farthest key points. Each
// other key point then takes the star that's nearest to where it falls.
import math
import random
import ../kit/drawing { Drawing }
import ../kit/figures { Figure }
import ../kit/model { Model }
import ../kit/trace { traced_points }
import ./fit { Bend, Fit, Limit, key_points, to_distortion }
import ./footprint { Footprint, edge_of, footprint_of, outline_of, silhouette }
import ./plane { Point, distance, point }
import ./pose { Pose, misfit }
import ./room { ink_of }
import ./sky { Sky }
import ./star { Hemisphere, chart_radius }
import ./star_grid { Spot, StarGrid }
import ./territory { landmark_points }

// The least room between two footprints, and between a footprint and the equator.
const gap = 15.0
const margin = 8.0

// Some part of her figure is at least this far from the equator.
const name_room = 70.0

// The share of the sky that the drawings aim to cover between them.
const coverage = 0.38

// Up to this much is added to each fit's cost at random, so that the same few don't always win.
const whim = 5.0

// `size` is a share of the ideal one, and `lean` is the most degrees from upright. Each pair of
// stars has only a `chance` of being tried, which saves time while there are plenty of fits.
data Attempt { size: F64, lean: F64, chance: F64, is_last_resort: Bool = false }

// A heavily shaded figure of her own has few landmarks, and strays from them unless it's small.
// Finding that out is slow. So after this many refusals at one size, only smaller ones are tried,
// down to a last resort that no other figure is given.
const patience = 16

// The search grows less choosy as it goes on.
const attempts = [
  Attempt { size: 1.0, lean: 45.0, chance: 0.5 },
  Attempt { size: 0.8, lean: 60.0, chance: 0.7 },
  Attempt { size: 0.8, lean: 180.0, chance: 1.0 },
  Attempt { size: 0.6, lean: 180.0, chance: 1.0 },
  Attempt { size: 0.46, lean: 180.0, chance: 1.0 },
  Attempt { size: 1.1, lean: 180.0, chance: 1.0 },
  Attempt { size: 0.33, lean: 180.0, chance: 1.0, is_last_resort: true },
]

// `company` is the number of figures that will share the sky. If the figure has just left a
// `former` place, it goes back there only when nothing else turns up. Only a fit that's `older`
// than this search can have stars that she chose.
pub data Request {
  figure: Figure,
  drawing: Frozen<Drawing>? = none,
  limit: Limit,
  company: Int,
  former: Fit? = none,
  older: List<Fit> = [],
}

fn Request.model(self) -> Model { Model { figure: @figure, drawing: @drawing } }

// What's left of a hemisphere, around the figures that it has.
data Room { taken: List<Footprint>, free: StarGrid, density: Int }

// The points of a sketch by which each fit is judged. They're too slow to work out for every one.
// The ink is in short runs, so that a fit can be turned down before all of it has been bent.
data Shape {
  keys: List<Point>,
  silhouette: List<Point>,
  outline: List<Point>,
  ink: List<List<Point>>,
}

fn shape_of(model: Model) -> Shape {
  Shape {
    keys: model.key_places(),
    silhouette: silhouette(model),
    outline: outline_of(model),
    ink: traced_points(model.sketch()).chunks(64).map(run => run.map(at => at)),
  }
}

data Candidate { fit: Fit, cost: F64 }

pub fn find(sky: Sky, placed: [Fit], request: Request, edit rng: random.Rng) -> Fit? {
  var rooms = Hemisphere.all.map(hemisphere => room_in(hemisphere, sky, placed))
  rng.shuffle(edit rooms)
  rooms.sort_by(room => room.taken.size)
  var shape = shape_of(request.model())
  scale = ideal_scale(shape.silhouette, request.company)
  older = placed.filter(fit => request.older.has(fit))
  var too_large = F64.infinity()
  for attempt in attempts {
    if attempt.is_last_resort and too_large == F64.infinity() { continue }
    for room in rooms {
      if attempt.size >= too_large { break }
      var refusals = 0
      for candidate in candidates(room, request, scale, attempt, edit rng) {
        fit = candidate.fit
        if is_near_former(fit, request) or not room.has_space_for(fit, shape) { continue }
        if not leaves_room_for_name(fit, shape) { continue }
        if stays_at_home(fit, edit shape) and older.all(other => spares(fit, other)) { return fit }
        refusals += 1
        if request.drawing is not none and refusals == patience {
          too_large = attempt.size
          break
        }
      }
    }
  }

  former = try request.former
  if room_in(former.hemisphere(), sky, placed).has_space_for(former, shape)
      and older.all(other => spares(former, other))
      and placed.all(other => spares(other, former)) {
    former
  } else {
    none
  }
}

fn is_near_former(fit: Fit, request: Request) -> Bool {
  request.former is some(former) and fit.stars.count(star => former.stars.has(star)) > 1
}

fn room_in(hemisphere: Hemisphere, sky: Sky, placed: [Fit]) -> Room {
  here = placed.filter(fit => fit.hemisphere() == hemisphere)
  taken = here.map(fit => footprint_of(fit))
  bright = sky.stars.filter(star => star.is_bright() and star.hemisphere() == hemisphere)
  spots = bright.map(star => Spot { star, at: star.point() })
  free = spots.filter(spot => not taken.any(footprint => footprint.distance_to(spot.at) < gap))
  Room { taken, free: StarGrid(free), density: sky.recipe.density }
}

// The silhouette is a few of the outline's points, which are enough to turn most fits down.
fn Room.has_space_for(self, fit: Fit, shape: Shape) -> Bool {
  bend = Bend(fit, shape.keys)
  @holds(fit.points() + bend.apply(shape.silhouette))
    and @holds(fit.points() + bend.apply(shape.outline))
}

fn Room.holds(self, points: [Point]) -> Bool {
  footprint = Footprint(points)
  footprint.reach <= chart_radius - margin and @taken.all(it => it.is_clear_of(footprint, gap))
}

// A thin figure of her own could lie along the rim, where its name would have nowhere to go.
fn leaves_room_for_name(fit: Fit, shape: Shape) -> Bool {
  fit.drawing is none
    or Bend(fit, shape.keys).apply(shape.outline).any(at => at.length() <= chart_radius - name_room)
}

// A long side can bow out of a figure's footprint. This asks that every point of the drawing is
// still in its own territory, however close to it a neighbor's landmarks may be set. The next fit
// is likely to stray where this one did, so that run is moved to the front of the ink.
fn stays_at_home(fit: Fit, edit shape: Shape) -> Bool {
  bend = Bend(fit, shape.keys)
  edge = bend.apply(shape.outline)
  (footprint, landmarks) = (Footprint(fit.points() + edge), landmark_points(fit, edge))
  stray = shape.ink.find_where(run => {
    not bend.apply(run).all(at => {
      to_neighbor = gap - footprint.distance_to(at)
      at.length() < chart_radius and landmarks.any(landmark => distance(landmark, at) < to_neighbor)
    })
  })

  if stray is some(index) { shape.ink[..=index].rotate_right(1) }
  stray is none
}

// A figure whose stars she chose may bow out too far to stay at home beside just any neighbor. This
// asks that it does beside this one. Her own drawings don't bow, as their landmarks follow the ink.
fn spares(neighbor: Fit, fit: Fit) -> Bool {
  if fit.drawing is not none or fit.hemisphere() != neighbor.hemisphere() { return true }
  (footprint, landmarks) = (footprint_of(neighbor), landmark_points(fit, edge_of(fit)))
  ink_of(fit).all(at => {
    to_neighbor = footprint.distance_to(at)
    landmarks.any(landmark => distance(landmark, at) < to_neighbor)
  })
}

// The distances to the two nearest obstacles, counting the rim. It's least in a corner.
fn Room.slack_at(self, at: Point) -> F64 {
  to_rim = chart_radius - at.length()
  distances = ([to_rim] + @taken.map(footprint => footprint.distance_to(at))).sorted()
  distances[0] + distances[min(1, distances.size - 1)]
}

// The scale at which a figure takes its share of the sky. A small company doesn't get giants.
fn ideal_scale(outline: [Point], company: Int) -> F64 {
  share = coverage * 2.0 * math.pi * chart_radius * chart_radius / F64(max(company, 8))
  var area = 0.0
  for i, corner in outline { area += corner.cross(outline[(i + 1) % outline.size]) / 2.0 }

  // A straight line has no area, so it's sized as if it were nearly as stout as the Ladle.
  (first, last) = farthest_pair(outline)
  (share / max(area.abs(), 0.25 * (last - first).length_squared())).sqrt()
}

// The fits that pass the limit, with the most pleasing first.
fn candidates(
  room: Room,
  request: Request,
  scale: F64,
  attempt: Attempt,
  edit rng: random.Rng,
) -> List<Candidate> {
  var found = List<Candidate>()
  for is_mirrored in [false, true] {
    keys = key_points(request.model(), is_mirrored)
    for pose in poses(room.free, keys, scale * attempt.size, attempt.lean) {
      if not rng.chance(attempt.chance) { continue }
      spots = snap(room.free, keys, pose, request.limit) else continue
      missed = misfit(keys, spots.map(spot => spot.at))
      if to_distortion(missed) > request.limit * 10 { continue }
      fit = Fit {
        figure: request.figure,
        drawing: request.drawing,
        is_mirrored,
        stars: spots.map(spot => spot.star),
      }

      waste = room.slack_at(pose.apply(point(50.0, 50.0))) * thrift(request.company, room.density)
      found.push(Candidate { fit, cost: ugliness(fit, missed, pose) + waste + whim * rng.float() })
    }
  }

  found.sorted_by(candidate => candidate.cost)
}

// This is in points of distortion. Stars that are a whole magnitude brighter are worth three, and
// standing upright rather than sideways is worth two.
fn ugliness(fit: Fit, missed: F64, pose: Pose) -> F64 {
  magnitude = F64(fit.stars.sum(star => star.magnitude)) / F64(100 * fit.stars.size)
  lean = pose.turn.y.atan2(pose.turn.x).abs().to_degrees()
  100.0 * missed + 3.0 * magnitude + lean / 45.0
}

// What a unit of slack costs. A few figures can spread out, but a crowd has to pack in snugly,
// unless the stars are so dense that any gap will hold a figure.
fn thrift(company: Int, density: Int) -> F64 {
  F64(max(company - 9, 0)) * 0.016 * min(1.0, 1400.0 / F64(density)).powi(3)
}

// Every pose of about this scale that puts the two farthest key points on stars.
fn poses(free: StarGrid, keys: [Point], scale: F64, lean: F64) -> List<Pose> {
  (first, last) = farthest_pair(keys)
  span = last - first
  (least, most) = ((span * scale * 0.87).length_squared(), (span * scale * 1.15).length_squared())
  upright = lean.to_radians().cos()
  var found = List<Pose>()
  for start in free.spots {
    for end in free.spots {
      stride = end.at - start.at
      if not least <= stride.length_squared() <= most { continue }
      turn = Point { x: span.dot(stride), y: span.cross(stride) } / span.length_squared()
      if turn.x >= upright * turn.length() { found.push(Pose { from: first, to: start.at, turn }) }
    }
  }

  found
}

fn farthest_pair(keys: [Point]) -> (Point, Point) {
  pairs = keys.flat_map(a => keys.map(b => (a, b)))
  pairs.max_by(((a, b)) => distance(a, b)) else panic("a figure has key points")
}

// Gives each key point the nearest star. One that has none nearby can't pass, so this stops there.
fn snap(free: StarGrid, keys: [Point], pose: Pose, limit: Limit) -> List<Spot>? {
  reach = 1.3 * pose.turn.length() * F64(limit)
  var chosen = List<Int>()
  for key in keys {
    nearest = try free.nearest(pose.apply(key), reach)
    if chosen.has(nearest) { return none }
    chosen.push(nearest)
  }

  chosen.map(i => free.spots[i])
}
