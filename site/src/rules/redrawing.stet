// What saving a drawing, or deleting one, does to an atlas.
import ../kit/drawing { Drawing }
import ../kit/figures { Figure }
import ./atlas { Atlas, stands_in }
import ./finding { touches_only }
import ./fit { Fit }
import ./room { has_room }

// It's on the stars that it had, in their order, and is locked if it was.
pub spec fn stays_put(figure: Figure, before: Atlas, after: Atlas) -> Bool {
  after.locked.has(figure) == before.locked.has(figure) and every fit in before.fits {
    if fit.figure == figure {
      any kept in after.fits { kept.figure == figure and kept.stars == fit.stars }
    }
  }
}

spec fn could_stay(atlas: Atlas, fit: Fit) -> Bool {
  stands_in(fit, atlas.sky) and fit.distortion() <= atlas.limit * 10 and has_room(fit, atlas.fits)
}

// Saves a new figure, or a new drawing of an old one.
pub fn save(edit atlas: Atlas, id: Int, drawing: Frozen<Drawing>, variation: Int) {
  proved require atlas.folio.accepts(id, drawing.value)
  claim atlas.folio.drawings.get(id) == drawing
  claim touches_only(:own(id), old atlas, atlas)

  // A new figure is chosen, and one that was put away stays so.
  claim atlas.chosen.has(:own(id))
    == ((old atlas.chosen).has(:own(id)) or not (old atlas.folio).drawings.has(id))

  // A lock never passes to stars that she didn't lock.
  claim if atlas.locked.has(:own(id)) { stays_put(:own(id), old atlas, atlas) }

  // It isn't searched for afresh if it could stay.
  claim every fit in old atlas.fits {
    if fit.figure == :own(id) and could_stay(old atlas, Fit { ..fit, drawing }) {
      stays_put(:own(id), old atlas, atlas)
    }
  }

  figure = Figure.own(id)
  is_new = not atlas.folio.drawings.has(id)
  is_reshaped =
    not (atlas.folio.drawings.get(id) is some(former) and drawing.value.has_shape_of(former.value))
  if atlas.fits.find_where(fit => fit.figure == figure) is some(at) {
    if facing_in_place(atlas, atlas.fits[at], drawing, is_reshaped) is some(is_mirrored) {
      return atlas.redraw(at, id, drawing, is_mirrored)
    }
  } else if not is_reshaped {
    return atlas.draw(id, drawing)
  }

  is_wanted = is_new or atlas.chosen.has(figure)
  finding.put_away(edit atlas, figure)
  atlas.draw(id, drawing)
  if is_wanted { finding.choose(edit atlas, figure, variation) }
}

// Whether the new drawing has to be mirrored to keep the old stars, or none if it can't keep them.
// It faces as it did if it can.
fn facing_in_place(
  atlas: Atlas,
  former: Fit,
  drawing: Frozen<Drawing>,
  is_reshaped: Bool,
) -> Bool? {
  claim if result is some(is_mirrored) { atlas.would_bear(Fit { ..former, drawing, is_mirrored }) }
  claim if could_stay(atlas, Fit { ..former, drawing }) { result == former.is_mirrored }

  var fit = Fit { ..former, drawing }
  for is_mirrored in [former.is_mirrored, not former.is_mirrored] {
    fit.is_mirrored = is_mirrored
    if atlas.would_bear(fit) and (not is_reshaped or has_room(fit, atlas.fits)) {
      return is_mirrored
    }
  }

  none
}

// The figure leaves the sky and the kit.
pub fn delete(edit atlas: Atlas, id: Int) {
  claim not atlas.folio.drawings.has(id) and touches_only(:own(id), old atlas, atlas)
  claim atlas.fits == (old atlas.fits).filter(fit => fit.figure != :own(id))

  finding.put_away(edit atlas, :own(id))
  atlas.erase(id)
}
