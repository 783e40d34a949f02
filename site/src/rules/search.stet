// Looks for a figure among the stars. This only proposes fits. Whether one has room is for
// room.stet to judge, and the Atlas decides on the one that's found.
//
// Any two bright stars fix a pose for the sketch, by standing for its two farthest key points. Each
// other key point then takes the star that's nearest to where it falls.
import math
import random
import ../kit/drawing { Drawing }
import ../kit/figures { Figure }
import ../kit/model { Model }
import ./fit { Fit, Limit, key_points, to_distortion }
import ./plane { Point, distance, point }
import ./pose { Pose, misfit }
import ./room { Clearing, Shape }
import ./sky { Sky }
import ./star { Hemisphere, chart_radius }
import ./star_grid { Spot, StarGrid }

// The share of the sky that the drawings aim to cover between them.
const coverage = 0.38

// Up to this much is added to each fit's cost at random, so that the same few don't always win.
const whim = 5.0

// `size` is a share of the ideal one, and `lean` is the most degrees from upright. Each pair of
// stars has only a `chance` of being tried, which saves time while there are plenty of fits.
data Attempt { size: F64, lean: F64, chance: F64 }

// The search grows less choosy as it goes on.
const attempts = [
  Attempt { size: 1.0, lean: 45.0, chance: 0.5 },
  Attempt { size: 0.8, lean: 60.0, chance: 0.7 },
  Attempt { size: 0.8, lean: 180.0, chance: 1.0 },
  Attempt { size: 0.6, lean: 180.0, chance: 1.0 },
  Attempt { size: 0.46, lean: 180.0, chance: 1.0 },
  Attempt { size: 1.1, lean: 180.0, chance: 1.0 },
]

// A heavily shaded figure of her own has few landmarks, and strays from them unless it's small.
// Finding that out is slow, so after this many such refusals a size is given up as too large.
const patience = 16

// Only a figure that has proved too large is ever tried so small.
const last_resort = Attempt { size: 0.33, lean: 180.0, chance: 1.0 }

// The attempts that are still worth making, once a figure has proved too large at this size. If it
// has done so before, the last resort is among the `untried` already.
fn smaller_than(size: F64, untried: [Attempt]) -> List<Attempt> {
  (untried.filter(it => it != last_resort) + [last_resort]).filter(it => it.size < size)
}

// `company` is the number of figures that will share the sky. If the figure has just left a
// `former` place, it goes back there only when nothing else turns up. Only a fit that's `older`
// than this search can have stars that she chose.
pub data Request {
  figure: Figure,
  drawing: Frozen<Drawing>? = none,
  limit: Limit,
  company: Int,
  former: Fit? = none,
  older: List<Fit> = [],
}

fn Request.model(self) -> Model { Model { figure: @figure, drawing: @drawing } }

// What stays the same from one attempt to the next. The emptier hemisphere's clearing is first.
data Search { request: Request, clearings: List<Clearing>, scale: F64, thrift: F64 }

data Candidate { fit: Fit, cost: F64 }

type Outcome = found(Fit) | no_fit | too_large

pub fn find(sky: Sky, placed: [Fit], request: Request, edit rng: random.Rng) -> Fit? {
  var clearings = Hemisphere.all.map(side => Clearing(side, sky, placed, request.older))
  rng.shuffle(edit clearings)
  clearings.sort_by(clearing => clearing.neighbors.size)
  var shape = Shape(request.model())
  search = Search {
    request,
    clearings,
    scale: ideal_scale(shape.silhouette, request.company),
    thrift: thrift(request.company, sky.recipe.density),
  }

  search.new_place(attempts, edit shape, edit rng) else search.former_place()
}

fn Search.new_place(self, untried: [Attempt], edit shape: Shape, edit rng: random.Rng) -> Fit? {
  for at, attempt in untried {
    for clearing in @clearings {
      match @first_with_room(@candidates(clearing, attempt, edit rng), clearing, edit shape) {
        :found(fit) => return fit
        :no_fit => {}
        :too_large => {
          return @new_place(smaller_than(attempt.size, untried[at + 1..]), edit shape, edit rng)
        }
      }
    }
  }

  none
}

fn Search.former_place(self) -> Fit? {
  former = try @request.former
  if @clearings.any(clearing => clearing.takes_back(former)) { former } else { none }
}

fn Search.first_with_room(
  self,
  candidates: [Candidate],
  clearing: Clearing,
  edit shape: Shape,
) -> Outcome {
  var slow_refusals = 0
  for candidate in candidates {
    if is_near_former(candidate.fit, @request) { continue }
    match clearing.judge(candidate.fit, shape) {
      :has_room => return :found(candidate.fit)
      :cramped => continue
      :strays(run) => shape.look_first_at(run)
      :crowds_a_neighbor => {}
    }

    slow_refusals += 1
    if @request.drawing is not none and slow_refusals == patience { return :too_large }
  }

  :no_fit
}

fn is_near_former(fit: Fit, request: Request) -> Bool {
  request.former is some(former) and fit.stars.count(star => former.stars.has(star)) > 1
}

// The scale at which a figure takes its share of the sky. A small company doesn't get giants.
fn ideal_scale(outline: [Point], company: Int) -> F64 {
  share = coverage * 2.0 * math.pi * chart_radius * chart_radius / F64(max(company, 8))
  var area = 0.0
  for i, corner in outline { area += corner.cross(outline[(i + 1) % outline.size]) / 2.0 }

  // A straight line has no area, so it's sized as if it were nearly as stout as the Ladle.
  (first, last) = farthest_pair(outline)
  (share / max(area.abs(), 0.25 * (last - first).length_squared())).sqrt()
}

// The fits that pass the limit, with the most pleasing first.
fn Search.candidates(
  self,
  clearing: Clearing,
  attempt: Attempt,
  edit rng: random.Rng,
) -> List<Candidate> {
  var found = List<Candidate>()
  for is_mirrored in [false, true] {
    keys = key_points(@request.model(), is_mirrored)
    for pose in poses(clearing.free, keys, @scale * attempt.size, attempt.lean) {
      if not rng.chance(attempt.chance) { continue }
      spots = snap(clearing.free, keys, pose, @request.limit) else continue
      missed = misfit(keys, spots.map(spot => spot.at))
      if to_distortion(missed) > @request.limit * 10 { continue }
      fit = Fit {
        figure: @request.figure,
        drawing: @request.drawing,
        is_mirrored,
        stars: spots.map(spot => spot.star),
      }

      waste = clearing.slack_at(pose.apply(point(50.0, 50.0))) * @thrift
      found.push(Candidate { fit, cost: ugliness(fit, missed, pose) + waste + whim * rng.float() })
    }
  }

  found.sorted_by(candidate => candidate.cost)
}

// This is in points of distortion. Stars that are a whole magnitude brighter are worth three, and
// standing upright rather than sideways is worth two.
fn ugliness(fit: Fit, missed: F64, pose: Pose) -> F64 {
  magnitude = F64(fit.stars.sum(star => star.magnitude)) / F64(100 * fit.stars.size)
  lean = pose.turn.y.atan2(pose.turn.x).abs().to_degrees()
  100.0 * missed + 3.0 * magnitude + lean / 45.0
}

// What a unit of slack costs. A few figures can spread out, but a crowd has to pack in snugly,
// unless the stars are so dense that any gap will hold a figure.
fn thrift(company: Int, density: Int) -> F64 {
  F64(max(company - 9, 0)) * 0.016 * min(1.0, 1400.0 / F64(density)).powi(3)
}

// Every pose of about this scale that puts the two farthest key points on stars.
fn poses(free: StarGrid, keys: [Point], scale: F64, lean: F64) -> List<Pose> {
  (first, last) = farthest_pair(keys)
  span = last - first
  (least, most) = ((span * scale * 0.87).length_squared(), (span * scale * 1.15).length_squared())
  upright = lean.to_radians().cos()
  var found = List<Pose>()
  for start in free.spots {
    for end in free.spots {
      stride = end.at - start.at
      if not least <= stride.length_squared() <= most { continue }
      turn = Point { x: span.dot(stride), y: span.cross(stride) } / span.length_squared()
      if turn.x >= upright * turn.length() { found.push(Pose { from: first, to: start.at, turn }) }
    }
  }

  found
}

fn farthest_pair(keys: [Point]) -> (Point, Point) {
  pairs = keys.flat_map(a => keys.map(b => (a, b)))
  pairs.max_by(((a, b)) => distance(a, b)) else panic("a figure has key points")
}

// Gives each key point the nearest star. One that has none nearby can't pass, so this stops there.
fn snap(free: StarGrid, keys: [Point], pose: Pose, limit: Limit) -> List<Spot>? {
  reach = 1.3 * pose.turn.length() * F64(limit)
  var chosen = List<Int>()
  for key in keys {
    nearest = try free.nearest(pose.apply(key), reach)
    if chosen.has(nearest) { return none }
    chosen.push(nearest)
  }

  chosen.map(i => free.spots[i])
}
