import ../kit/samples { well }
import ./atlas { Atlas }
import ./helpers { usual_recipe }
import ./sky { Density, Recipe, min_density }

fn find_duck(sky: Sky, limit: Limit, former: Fit? = none) -> Fit? {
  var rng = random.new(1)
  find(sky, [], Request { figure: :duck, limit, company: 12, former }, edit rng)
}

test "the search finds a duck in any sky, and the atlas accepts it" (seed: u8, density: Density) {
  sky = Sky(Recipe { ..usual_recipe, seed: "{seed}", density })
  var atlas = Atlas(sky, 18, Set.of([Figure.duck]))
  expect find_duck(sky, 18) is some(fit) and atlas.place(fit)
}

test "the search comes back empty when the limit is too strict for a thin sky" {
  expect find_duck(Sky(Recipe { ..usual_recipe, density: min_density }), 4) is none
}

test "a figure that has just left a place is found somewhere else" {
  sky = Sky(usual_recipe)
  first = find_duck(sky, 15) else panic("there's a duck")
  expect find_duck(sky, 15) == first
  expect find_duck(sky, 15, former: first) is some(second)
    and second.stars.count(star => first.stars.has(star)) <= 1
}

test "a heavily shaded figure is found at a size where it keeps to its landmarks" {
  set_time_limit(2m)
  var rng = random.new(1)
  drawing = Frozen.of(well(lines: each(40, 47, 48, 59)))
  request = Request { figure: :own(1), drawing, limit: 18, company: 1 }
  sky = Sky(usual_recipe)
  expect find(sky, [], request, edit rng) is some(fit)
    and Clearing(fit.hemisphere(), sky, [], []).judge(fit, Shape(request.model())) == :has_room
}

test "a figure that has proved too large is tried only smaller, and just once at the last resort" {
  after_first = smaller_than(1.0, attempts[1..])
  expect after_first.map(attempt => attempt.size) == [0.8, 0.8, 0.6, 0.46, 0.33]
  expect smaller_than(0.8, after_first[1..]).map(attempt => attempt.size) == [0.6, 0.46, 0.33]
  expect smaller_than(1.1, []) == [last_resort] and smaller_than(0.33, []) == []
}
