// A sky and the figures that have been placed in it. The claims on Atlas hold for every atlas that
// the page can have, however its figures were found, since only this file can change one.
import ../kit/drawing { Drawing }
import ../kit/figures { Figure }
import ../kit/folio { Folio }
import ./band { Band }
import ./fit { Fit, Limit }
import ./sky { Recipe, Sky }
import ./star { Star }

// A figure that's `chosen` but has no fit is one that the search couldn't place.
pub type Atlas {
  pub readonly sky: Sky,
  pub readonly limit: Limit,
  pub readonly fits: List<Fit> = [],
  pub readonly locked: Set<Figure> = Set(),
  pub readonly chosen: Set<Figure>,
  pub readonly folio: Folio,
}
  // A figure stands on bright stars of this very sky, and passes the distortion limit.
  claim every fit in @fits { stands_in(fit, @sky) and fit.distortion() <= @limit * 10 }
  // This holds whatever `stands_in` may say.
  claim every fit in @fits { are_proper(fit.stars, @sky) }
  // The drawing that was measured is the one that the figure has now.
  claim every fit in @fits { fit.drawing == @folio.drawing_of(fit.figure) }
  claim every figure in @chosen { @folio.offers(figure) }
  // No figure is placed twice, and no star serves two figures.
  claim every i, a in @fits {
    every j, b in @fits { i == j or are_apart(a, b) }
  }
  // Only a figure that's chosen can be in the sky, and only one that's in the sky can be locked.
  claim every fit in @fits { @chosen.has(fit.figure) }
  claim every figure in @locked {
    any fit in @fits { fit.figure == figure }
  }
  // No method changes a star or the limit, or moves a locked figure, and only one opens a lock. One
  // gives a locked figure a new drawing, and claims that it keeps its stars.
  claim every method { identical(@sky, old @sky) and @limit == old @limit }
  claim every method except [redraw] {
    every fit in old @fits {
      if (old @locked).has(fit.figure) { @fits.has(fit) }
    }
  }
  claim every method except [unlock] {
    every figure in old @locked { @locked.has(figure) }
  }

// Whether each key point has a bright star of its own, all in one hemisphere of the sky.
pub fn stands_in(fit: Fit, sky: Sky) -> Bool {
  // It asks for all of that, and no more, so the atlas can't keep its rules by refusing everything.
  claim result == (fit.stars.size == fit.model().key_count() and are_proper(fit.stars, sky))

  fit.stars.size == fit.model().key_count()
    and fit.stars.all(star => sky.stars.has(star) and star.is_bright())
    and fit.stars.all(star => star.hemisphere() == fit.stars[0].hemisphere())
    and fit.stars.all(star => fit.stars.count(other => other == star) == 1)
}

// None was moved, made up or brightened, none is used twice, and the equator doesn't part them.
spec fn are_proper(stars: [Star], sky: Sky) -> Bool {
  (every star in stars { sky.stars.has(star) and star.magnitude < 450 }) and every i, a in stars {
    every j, b in stars { (a.latitude < 0) == (b.latitude < 0) and (i == j or a != b) }
  }
}

spec fn are_apart(a: Fit, b: Fit) -> Bool {
  a.figure != b.figure and every star in a.stars { not b.stars.has(star) }
}

pub fn Atlas.new(
  take sky: Sky,
  limit: Limit,
  take chosen: Set<Figure>,
  folio: Folio = Folio(),
) -> Atlas {
  proved require every figure in chosen { folio.offers(figure) }
  claim identical(result.sky, sky) and result.limit == limit and identical(result.chosen, chosen)
  claim result.fits.is_empty() and result.locked.is_empty() and identical(result.folio, folio)

  Atlas { sky, limit, chosen, folio }
}

pub fn Atlas.fit_of(self, figure: Figure) -> read Fit? {
  @fits.first_where(fit => fit.figure == figure)
}

// A figure that has been deleted can't be chosen.
pub fn Atlas.choose(edit self, figure: Figure) {
  claim every other: Figure {
    @chosen.has(other) == ((other == figure and @folio.offers(figure)) or (old @chosen).has(other))
  }

  claim identical(self, Atlas { ..old self, chosen: @chosen })

  if @folio.offers(figure) { _ = @chosen.add(figure) }
}

pub fn Atlas.unchoose(edit self, figure: Figure) {
  proved require every fit in @fits { fit.figure != figure }
  claim every other: Figure {
    @chosen.has(other) == (other != figure and (old @chosen).has(other))
  }

  claim identical(self, Atlas { ..old self, chosen: @chosen })

  _ = @chosen.swap_remove(figure)
}

// This is the only way in for a figure. It returns false, and changes nothing, for a fit that would
// break a rule.
pub fn Atlas.place(edit self, fit: Fit) -> ignorable Bool {
  spec is_free = every other in old @fits { are_apart(other, fit) }
  spec is_fair = stands_in(fit, old @sky) and fit.distortion() <= old @limit * 10
  spec is_current = fit.drawing == (old @folio).drawing_of(fit.figure)
  claim result == (@chosen.has(fit.figure) and is_current and is_fair and is_free)
  claim @fits == if result { old @fits + [fit] } else { old @fits }
  claim identical(self, Atlas { ..old self, fits: @fits })

  if not @chosen.has(fit.figure) or fit.drawing != @folio.drawing_of(fit.figure) { return false }
  if not stands_in(fit, @sky) or fit.distortion() > @limit * 10 { return false }
  if @fits.any(other => clash(other, fit)) { return false }
  @fits.push(fit)
  true
}

fn clash(a: Fit, b: Fit) -> Bool {
  a.figure == b.figure or a.stars.any(star => b.stars.has(star))
}

// Takes a figure out of the sky, unless it's locked.
pub fn Atlas.lift(edit self, figure: Figure) {
  claim @fits == (old @fits).filter(fit => fit.figure != figure or @locked.has(figure))
  claim identical(self, Atlas { ..old self, fits: @fits })

  if not @locked.has(figure) { @fits.retain(fit => fit.figure != figure) }
}

pub fn Atlas.lock(edit self, figure: Figure) {
  claim @locked.has(figure) == any fit in @fits { fit.figure == figure }
  claim every other: Figure {
    other == figure or @locked.has(other) == (old @locked).has(other)
  }

  claim identical(self, Atlas { ..old self, locked: @locked })

  if @fits.any(fit => fit.figure == figure) { _ = @locked.add(figure) }
}

pub fn Atlas.unlock(edit self, figure: Figure) {
  claim every other: Figure {
    @locked.has(other) == (other != figure and (old @locked).has(other))
  }

  claim identical(self, Atlas { ..old self, locked: @locked })

  _ = @locked.swap_remove(figure)
}

// Adds a figure of her own to the kit, or redraws one that isn't in the sky.
pub fn Atlas.draw(edit self, id: Int, drawing: Frozen<Drawing>) {
  proved require @folio.accepts(id, drawing.value)
  proved require every fit in @fits { fit.figure != :own(id) }
  claim @folio.drawings.get(id) == drawing and @folio.differs_only_at(id, old @folio)
  claim identical(self, Atlas { ..old self, folio: @folio })

  @folio.put(id, drawing)
}

// Whether a figure could stand on these stars, if no other were in the way.
pub fn Atlas.would_bear(self, fit: Fit) -> Bool {
  stands_in(fit, @sky) and fit.distortion() <= @limit * 10
}

// Redraws the figure that's at this position in `fits`, which keeps its stars and its lock.
pub fn Atlas.redraw(edit self, at: Int, id: Int, drawing: Frozen<Drawing>, is_mirrored: Bool) {
  proved require 0 <= at < @fits.size and @fits[at].figure == :own(id)
  proved require @folio.accepts(id, drawing.value)
  proved require @would_bear(Fit { ..@fits[at], drawing, is_mirrored })
  claim @folio.drawings.get(id) == drawing and @folio.differs_only_at(id, old @folio)
  claim @fits.size == old @fits.size and @fits[at] == Fit { ..old @fits[at], drawing, is_mirrored }
  claim every i, fit in old @fits { i == at or @fits[i] == fit }
  claim identical(self, Atlas { ..old self, fits: @fits, folio: @folio })

  @folio.put(id, drawing)
  @fits[at].drawing = drawing
  @fits[at].is_mirrored = is_mirrored
}

// Moves one key point of the figure that's at this position in `fits`. The figure keeps that
// position, since the names are set out in that order.
pub fn Atlas.move_key(edit self, at: Int, from: Star, to: Star) {
  proved require 0 <= at < @fits.size and not @locked.has(@fits[at].figure)
  proved require every fit in @fits { not fit.stars.has(to) }
  proved require @would_bear(@fits[at].with_star(from, to))
  claim @fits.size == old @fits.size and @fits[at] == (old @fits[at]).with_star(from, to)
  claim every i, fit in old @fits { i == at or @fits[i] == fit }
  claim identical(self, Atlas { ..old self, fits: @fits })

  @fits[at] = @fits[at].with_star(from, to)
}

// Takes a figure of hers out of the kit, once it has been put away.
pub fn Atlas.erase(edit self, id: Int) {
  proved require not @chosen.has(:own(id))
  claim not @folio.drawings.has(id) and @folio.differs_only_at(id, old @folio)
  claim identical(self, Atlas { ..old self, folio: @folio })

  @folio.remove(id)
}

// A claim about a var is proved only if the var's type is known to have a value, so here's one.
pub spec fn example_atlas() -> Atlas {
  Atlas(Sky(Recipe { seed: "", density: 600, band: Band { tilt: 0, crossing: 0 } }), 18, Set())
}
