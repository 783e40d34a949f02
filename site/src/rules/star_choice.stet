// Moving one key point of a figure to a star that she has chosen.
import ./atlas { Atlas, stands_in }
import ./fit { Distortion, Fit }
import ./room { Obstacle, has_room, obstacle_to }
import ./star { Star }

pub type Refusal =
  | locked
  | no_bright_star
  | taken
  | across_the_equator
  | too_bent(Distortion)
  | no_room(Obstacle)

// The key point that was on `from` is on `to`, and nothing else in the atlas has changed.
pub spec fn moves_only(from: Star, to: Star, before: Atlas, after: Atlas) -> Bool {
  identical(after.sky, before.sky)
    and after.limit == before.limit
    and identical(after.folio, before.folio)
    and identical(after.chosen, before.chosen)
    and identical(after.locked, before.locked)
    and after.fits.size == before.fits.size
    and every i, fit in before.fits { follows(from, to, fit, after.fits[i]) }
}

spec fn follows(from: Star, to: Star, before: Fit, after: Fit) -> Bool {
  after == Fit { ..before, stars: after.stars }
    and after.stars.size == before.stars.size
    and every key, star in before.stars {
      after.stars[key] == if star == from { to } else { star }
    }
}

// The rules of any atlas would still hold, and the drawing would have room.
pub spec fn may_move(atlas: Atlas, fit: Fit, from: Star, to: Star) -> Bool {
  moved = fit.with_star(from, to)
  not atlas.locked.has(fit.figure)
    and (every other in atlas.fits { not other.stars.has(to) })
    and stands_in(moved, atlas.sky)
    and moved.distortion() <= atlas.limit * 10
    and has_room(moved, atlas.fits)
}

// Moves the key point that's on `from`, or else says why it can't.
pub fn choose(edit atlas: Atlas, from: Star, to: Star) -> Refusal? {
  claim if result is none { moves_only(from, to, old atlas, atlas) }
  claim if result is not none { identical(atlas, old atlas) }
  claim every fit in old atlas.fits {
    if fit.stars.has(from) { (result is none) == may_move(old atlas, fit, from, to) }
  }

  // Whatever she clicks, a figure that's locked or that she didn't mark is just as it was.
  claim every fit in old atlas.fits {
    if (old atlas.locked).has(fit.figure) or not fit.stars.has(from) { atlas.fits.has(fit) }
  }

  at = atlas.fits.find_where(fit => fit.stars.has(from)) else panic("it's a key star")
  moved = atlas.fits[at].with_star(from, to)
  if atlas.locked.has(moved.figure) { return :locked }
  if not atlas.sky.stars.has(to) or not to.is_bright() { return :no_bright_star }
  if atlas.fits.any(fit => fit.stars.has(to)) { return :taken }
  if not stands_in(moved, atlas.sky) { return :across_the_equator }
  if moved.distortion() > atlas.limit * 10 { return :too_bent(moved.distortion()) }
  if obstacle_to(moved, atlas.fits) is some(obstacle) { return :no_room(obstacle) }
  atlas.move_key(at, from, to)
  none
}
