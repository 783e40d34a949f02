// What a storyteller does to an atlas that sets off a search. Each function takes a `variation`,
// and a different one gives different finds.
import ../kit/figures { Figure }
import ./atlas { Atlas, stands_in }
import ./fit { Fit, Limit }
import ./search { Request }
import ./sky { Recipe, Sky, numbers_for, settings_move_no_star }

// The stars and the locks are as they were, and so is every locked figure.
pub spec fn respects(before: Atlas, after: Atlas) -> Bool {
  identical(after.sky, before.sky)
    and after.limit == before.limit
    and identical(after.folio, before.folio)
    and identical(after.locked, before.locked)
    and every fit in before.fits {
      if before.locked.has(fit.figure) { after.fits.has(fit) }
    }
}

// A chosen figure is either in the sky, or has just been looked for.
spec fn is_seen_to(figure: Figure, atlas: Atlas) -> Bool {
  not atlas.chosen.has(figure)
    or (any fit in atlas.fits { fit.figure == figure })
    or any search.find(_, _, request, _) returned _ { request.figure == figure }
}

// At most these figures have moved, and every figure that had a place still has one.
pub spec fn only_moves(figures: [Figure], before: Atlas, after: Atlas) -> Bool {
  respects(before, after)
    and identical(after.chosen, before.chosen)
    and (every fit in before.fits { figures.has(fit.figure) or after.fits.has(fit) })
    and every fit in before.fits {
      any kept in after.fits { kept.figure == fit.figure }
    }
}

// The sky and the limit are as they were, and every other figure keeps its drawing, place, lock and
// choice.
pub spec fn touches_only(figure: Figure, before: Atlas, after: Atlas) -> Bool {
  identical(after.sky, before.sky)
    and after.limit == before.limit
    and (every fit in before.fits { fit.figure == figure or after.fits.has(fit) })
    and every other: Figure {
      if other != figure {
        after.locked.has(other) == before.locked.has(other)
          and after.chosen.has(other) == before.chosen.has(other)
          and after.folio.drawing_of(other) == before.folio.drawing_of(other)
      }
    }
}

// The same figures are on the same stars, whatever the order in which they were found.
fn have_same_places(a: Atlas, b: Atlas) -> Bool {
  a.fits.all(fit => b.fits.has(fit)) and b.fits.all(fit => a.fits.has(fit))
}

// Finds new places for these figures, apart from any that are locked.
pub fn search_again(edit atlas: Atlas, figures: [Figure], variation: Int) {
  claim only_moves(figures, old atlas, atlas)
  claim every figure in figures { is_seen_to(figure, atlas) }

  // A search that moves nothing changes nothing, so it's no step to undo.
  claim if have_same_places(old atlas, atlas) { identical(atlas, old atlas) }

  former = copy atlas
  if not move_together(edit atlas, figures, variation) {
    move_in_groups(edit atlas, figures, variation)
  }

  if have_same_places(former, atlas) { atlas = former }
}

// Lifts these figures and looks for them all. If that would leave out one that had a place, it
// changes nothing and returns false.
fn move_together(edit atlas: Atlas, figures: [Figure], variation: Int) -> ignorable Bool {
  claim only_moves(figures, old atlas, atlas)
  claim every figure in figures { is_seen_to(figure, atlas) }

  var next = copy atlas
  for figure in figures { next.lift(figure) }
  place_missing(edit next, figures, atlas.fits, variation)
  if atlas.fits.any(fit => next.fit_of(fit.figure) is none) { return false }
  atlas = next
  true
}

// In a tight sky a figure can seldom move alone, but a few can trade places. Those that haven't
// moved are tried in ever smaller groups, so one that has to stay holds no other back.
fn move_in_groups(edit atlas: Atlas, figures: [Figure], variation: Int) {
  claim only_moves(figures, old atlas, atlas)

  former = copy atlas
  var rng = numbers_for(atlas.sky.recipe.seed, :search, variation: variation)
  var waiting = figures.filter(figure => atlas.chosen.has(figure) and not atlas.locked.has(figure))
  for size in [4, 2, 1] {
    invariant only_moves(figures, former, atlas) and every figure in waiting { figures.has(figure) }

    rng.shuffle(edit waiting)
    for group in waiting.chunks(size) {
      invariant only_moves(figures, former, atlas)

      move_together(edit atlas, group, variation)
    }

    waiting.retain(figure => atlas.fit_of(figure) == former.fit_of(figure))
  }
}

// Adds a figure from the kit, and leaves the others where they are.
pub fn choose(edit atlas: Atlas, figure: Figure, variation: Int) {
  claim respects(old atlas, atlas)
  claim every fit in old atlas.fits { atlas.fits.has(fit) }
  claim is_seen_to(figure, atlas)
  claim every other: Figure {
    atlas.chosen.has(other)
      == ((other == figure and atlas.folio.offers(figure)) or (old atlas.chosen).has(other))
  }

  atlas.choose(figure)
  place_missing(edit atlas, [figure], [], variation)
}

// The figure loses its place and its lock, and the others keep theirs.
pub fn put_away(edit atlas: Atlas, figure: Figure) {
  claim identical(atlas.sky, old atlas.sky) and atlas.limit == old atlas.limit
  claim identical(atlas.folio, old atlas.folio)
  claim atlas.fits == (old atlas.fits).filter(fit => fit.figure != figure)
  claim every other: Figure {
    atlas.locked.has(other) == (other != figure and (old atlas.locked).has(other))
  }

  claim every other: Figure {
    atlas.chosen.has(other) == (other != figure and (old atlas.chosen).has(other))
  }

  atlas.unlock(figure)
  atlas.lift(figure)
  atlas.unchoose(figure)
}

spec fn survives(fit: Fit, sky: Sky, limit: Limit) -> Bool {
  stands_in(fit, sky) and fit.distortion() <= limit * 10
}

// The same figures are drawn and chosen. Each that still has its stars and passes the limit is
// where it was, and locked if it was.
pub spec fn carries_over(before: Atlas, after: Atlas) -> Bool {
  identical(after.folio, before.folio)
    and identical(after.chosen, before.chosen)
    and every fit in before.fits {
      if survives(fit, after.sky, after.limit) {
        after.fits.has(fit) and if before.locked.has(fit.figure) { after.locked.has(fit.figure) }
      }
    }
}

pub spec fn is_gentle(atlas: Atlas, recipe: Recipe, limit: Limit) -> Bool {
  recipe.seed == atlas.sky.recipe.seed
    and recipe.density >= atlas.sky.recipe.density
    and limit >= atlas.limit
}

proof fn all_survive(atlas: Atlas, sky: Sky, limit: Limit) {
  claim if is_gentle(atlas, sky.recipe, limit) {
    every fit in atlas.fits { survives(fit, sky, limit) }
  }

  if is_gentle(atlas, sky.recipe, limit) { settings_move_no_star(atlas.sky, sky) }
}

// The atlas for another sky or limit. The figures that can't stay are searched for afresh.
pub fn carried_to(atlas: Atlas, sky: Sky, limit: Limit, variation: Int) -> Atlas {
  claim identical(result.sky, sky) and result.limit == limit
  claim carries_over(atlas, result)
  claim every figure: Figure { is_seen_to(figure, result) }

  // Turning the band, adding stars and easing the limit never cost a figure its place or its lock.
  claim if is_gentle(atlas, sky.recipe, limit) {
    (every fit in atlas.fits { result.fits.has(fit) })
      and every figure in atlas.locked { result.locked.has(figure) }
  }

  // A lock never passes to a place that she didn't lock.
  claim every fit in result.fits {
    if result.locked.has(fit.figure) { atlas.fits.has(fit) and atlas.locked.has(fit.figure) }
  }

  proof all_survive(atlas, sky, limit)
  var next = Atlas(sky, limit, atlas.chosen, atlas.folio)
  for at, fit in atlas.fits {
    invariant every kept in next.fits {
      any i in 0..at { atlas.fits[i] == kept }
    }

    invariant every figure in next.locked { atlas.locked.has(figure) }
    invariant every done in atlas.fits[..at] {
      if survives(done, sky, limit) { next.fits.has(done) }
    }

    invariant every done in atlas.fits[..at] {
      if survives(done, sky, limit) and atlas.locked.has(done.figure) {
        next.locked.has(done.figure)
      }
    }

    if next.place(fit) and atlas.locked.has(fit.figure) { next.lock(fit.figure) }
  }

  place_missing(edit next, atlas.folio.kit(), [], variation)
  next
}

// Searches for each of these figures that's chosen and isn't in the sky.
fn place_missing(edit atlas: Atlas, figures: [Figure], former: [Fit], variation: Int) {
  claim respects(old atlas, atlas) and identical(atlas.chosen, old atlas.chosen)
  claim every fit in old atlas.fits { atlas.fits.has(fit) }
  claim every figure in figures { is_seen_to(figure, old atlas) }

  var rng = numbers_for(atlas.sky.recipe.seed, :search, variation: variation)
  var missing = figures.filter(figure => atlas.chosen.has(figure) and atlas.fit_of(figure) is none)

  // Whoever goes first gets the pick of the sky, so it shouldn't always be the duck. Those
  // with the fewest key points go last, since they're the easiest to find in a small gap.
  rng.shuffle(edit missing)
  missing.sort_by(figure => -atlas.folio.model_of(figure).key_count())
  older = atlas.fits + former
  for figure in missing {
    request = Request {
      figure,
      drawing: atlas.folio.drawing_of(figure),
      limit: atlas.limit,
      company: atlas.chosen.size,
      former: former.first_where(fit => fit.figure == figure),
      older: copy older,
    }

    if search.find(atlas.sky, atlas.fits, request, edit rng) is some(fit) { atlas.place(fit) }
  }
}
