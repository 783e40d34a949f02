import ../kit/drawing { Drawing }
import ../kit/figures { kit_figures }
import ../kit/samples { raven, shrunk, staff }
import ./band { Band }
import ./footprint { footprint_of }
import ./helpers { atlas_of, cramped_atlas, full_atlas, usual_recipe, with_own }
import ./opening { opening_atlas }
import ./plane { distance }
import ./record { record_of }
import ./redrawing
import ./sky { Density, Recipe }

test "the whole kit finds a place at the usual settings" {
  atlas = full_atlas(recipe: Recipe { ..usual_recipe, seed: "sky {each(0..6)}" })
  expect atlas.fits.size == kit_figures.size
}

test "searching again moves every figure but the locked one" {
  before = full_atlas()
  var after = copy before
  after.lock(:duck)
  search_again(edit after, kit_figures, 1)
  expect after.fits.filter(fit => before.fits.has(fit)).map(fit => fit.figure) == [:duck]
  expect after.fits.size == before.fits.size
}

test "a figure that's put away loses its lock, and a search doesn't bring it back" {
  var atlas = full_atlas()
  atlas.lock(:egg)
  put_away(edit atlas, :egg)
  search_again(edit atlas, kit_figures, 1)
  expect atlas.fit_of(:egg) is none and atlas.locked.is_empty()
  choose(edit atlas, :egg, 2)
  expect atlas.fit_of(:egg) is not none
}

test "putting one figure away leaves the others locked, chosen and where they were" {
  var atlas = full_atlas()
  atlas.lock(:duck)
  others = atlas.fits.filter(fit => fit.figure != :egg)
  put_away(edit atlas, :egg)
  expect atlas.locked.keys() == [:duck] and atlas.fits == others
  expect kit_figures.filter(figure => not atlas.chosen.has(figure)) == [:egg]
}

test "figures that a strict limit left out stay chosen, and are found again when it's eased" {
  strict = carried_to(opening_atlas(), opening_atlas().sky, 4, 1)
  expect strict.fits.size < 10 and strict.chosen == opening_atlas().chosen
  eased = carried_to(strict, strict.sky, 18, 2)
  expect Set.of(eased.fits.map(fit => fit.figure)) == opening_atlas().chosen
}

test "more stars, another band and a looser limit leave every figure and lock alone" {
  var atlas = full_atlas()
  atlas.lock(:ladle)
  recipe = Recipe { ..usual_recipe, density: 1500, band: Band { tilt: 10, crossing: 300 } }
  next = carried_to(atlas, Sky(recipe), 25, 1)
  expect next.fits == atlas.fits and next.locked == atlas.locked
}

test "a locked figure is let go when it no longer passes the limit, or loses its stars" {
  var atlas = full_atlas()
  atlas.lock(:duck)
  duck = atlas.fit_of(:duck) else panic("there's a duck")
  stricter = carried_to(atlas, atlas.sky, (duck.distortion() - 1) / 10, 1)
  expect not stricter.fits.has(duck) and stricter.locked.is_empty()
  elsewhere = carried_to(atlas, Sky(Recipe { ..usual_recipe, seed: "other" }), 18, 1)
  expect elsewhere.fit_of(:duck) is not none and elsewhere.locked.is_empty()
}

test "a figure that can't be found anywhere else stays where it was" {
  // In so thin a sky, with so strict a limit, most figures have only the one place. They're also
  // looked for at another size now, since there are fewer of them than there were.
  var atlas = full_atlas(recipe: Recipe { ..usual_recipe, density: 600 }, limit: 8)
  for figure in kit_figures {
    if atlas.fit_of(figure) is none { put_away(edit atlas, figure) }
  }

  for figure in atlas.chosen.keys() {
    search_again(edit atlas, [figure], 1)
    expect atlas.fit_of(figure) is not none
  }
}

test "a figure that has the sky to itself keeps turning up in new places" {
  var atlas = Atlas(Sky(usual_recipe), 18, Set()), places = Set<Fit>()
  choose(edit atlas, :duck, 0)
  for variation in 1..=12 {
    search_again(edit atlas, [:duck], variation)
    _ = places.add(atlas.fits[0])
  }

  expect places.size >= 10
}

fn expect_drawings_apart(atlas: Atlas) {
  for a in atlas.fits {
    neighbors = atlas.fits.filter(b => b != a and b.hemisphere() == a.hemisphere())
    expect neighbors.all(b => footprint_of(a).is_clear_of(footprint_of(b), 10.0))
  }
}

test "in a thin sky no search drops a figure, most move several, and missing ones still turn up" {
  set_time_limit(2m)
  var atlas = opening_atlas(), lively_searches = 0
  has_whole_kit = each(false, true)
  if has_whole_kit {
    for figure in kit_figures { choose(edit atlas, figure, 0) }
  }

  atlas = carried_to(atlas, Sky(Recipe { ..atlas.sky.recipe, density: 600 }), 18, 0)
  found_at_first = atlas.fits.size
  for variation in 1..=30 {
    before = copy atlas
    search_again(edit atlas, kit_figures, variation)
    expect before.fits.all(fit => atlas.fit_of(fit.figure) is not none)
    expect_drawings_apart(atlas)
    if before.fits.count(fit => not atlas.fits.has(fit)) >= 3 { lively_searches += 1 }
  }

  expect lively_searches > 20 and atlas.fits.size > found_at_first
}

test "drawings that a link has overlapped stay in the sky, even with nowhere else to go" {
  var atlas = cramped_atlas()
  apart = atlas.fits.size
  for figure in kit_figures {
    if atlas_of([figure], recipe: atlas.sky.recipe, limit: atlas.limit).fit_of(figure)
        is some(fit) {
      atlas.place(fit)
    }
  }

  placed = atlas.fits.map(fit => fit.figure)
  expect placed.size > apart
  for figures in placed.chunks(each(1, placed.size)) {
    search_again(edit atlas, figures, 1)
    expect placed.all(figure => atlas.fit_of(figure) is not none)
  }
}

type Step =
  | search
  | lock(Figure)
  | add(Figure)
  | remove(Figure)
  | set_density(Density)
  | set_limit(Limit)
  | draw(is_staff: Bool)
  | delete

test "however an atlas is worked on, its drawings keep apart and it can be saved" (
  steps: [Step; 5],
) {
  set_time_limit(3m)
  var atlas = opening_atlas()
  for variation, step in steps {
    match step {
      :search => search_again(edit atlas, kit_figures, variation)
      :lock(figure) => atlas.lock(figure)
      :add(figure) => choose(edit atlas, figure, variation)
      :remove(figure) => put_away(edit atlas, figure)
      :set_density(density) =>
        atlas = carried_to(atlas, Sky(Recipe { ..usual_recipe, density }), atlas.limit, variation)
      :set_limit(limit) => atlas = carried_to(atlas, atlas.sky, limit, variation)
      :draw(is_staff) =>
        redrawing.save(edit atlas, 0, Frozen.of(if is_staff { staff } else { raven }), variation)
      :delete => redrawing.delete(edit atlas, 0)
    }
  }

  expect record_of(atlas).restore() == atlas
  expect_drawings_apart(atlas)
}

test "her figure is found among the fourteen, whatever the search's luck, even a straight line" {
  set_time_limit(2m)
  drawing = each(raven, shrunk(raven), staff)
  for variation in 0..20 {
    expect with_own(opening_atlas(), [drawing], variation: variation).fits.size == 15
  }
}

// How far apart the beak and the tail are on the chart, on average.
fn mean_span(drawing: Drawing) -> F64 {
  spans = List.filled_by(10, variation => {
    stars = with_own(atlas_of([:duck]), [drawing], variation: variation).fits[1].points()
    distance(stars[0], stars[2])
  })

  spans.sum() / 10.0
}

test "a small drawing in a corner comes out as large as one that fills the board" {
  expect mean_span(raven) > 300.0
    and (mean_span(shrunk(raven)) / mean_span(raven)).is_near(1.0, 0.1)
}

test "her figure is searched for, carried to a new sky and put away as any other is" {
  var atlas = with_own(atlas_of([:duck]), [raven])
  first = copy atlas.fits[1]
  search_again(edit atlas, [:own(1)], 1)
  expect atlas.fit_of(:own(1)) is some(second) and second.stars != first.stars
  atlas = carried_to(atlas, Sky(Recipe { ..usual_recipe, seed: "other" }), 12, 1)
  expect atlas.fit_of(:own(1)) is some(third) and third.distortion() <= 120
  put_away(edit atlas, :own(1))
  expect atlas.fits.size == 1 and atlas.folio.kit().last() == :own(1)
}
