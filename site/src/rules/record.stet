// What has to be written down to make an atlas again. The stars aren't, since the recipe gives
// them.
import json { Json }
import ../kit/figures { Figure }
import ../kit/folio { Folio }
import ./atlas { Atlas }
import ./fit { Fit, Limit }
import ./sky { Recipe, Sky }
import ./star { Star }

pub data Find { figure: Figure, is_mirrored: Bool, star_ids: List<Int>, is_locked: Bool }

pub data Record {
  recipe: Recipe,
  limit: Limit,
  chosen: List<Figure>,
  finds: List<Find>,
  folio: Folio = Folio(),
}

pub Find is Json
pub Record is Json

spec fn describes(find: Find, fit: Fit) -> Bool {
  find.figure == fit.figure
    and find.is_mirrored == fit.is_mirrored
    and find.star_ids == fit.stars.map(star => star.id)
}

pub spec fn is_record_of(record: Record, atlas: Atlas) -> Bool {
  record.recipe == atlas.sky.recipe
    and record.limit == atlas.limit
    and identical(record.folio, atlas.folio)
    and (every figure: Figure { record.chosen.has(figure) == atlas.chosen.has(figure) })
    and record.finds.size == atlas.fits.size
    and every i, find in record.finds {
      describes(find, atlas.fits[i]) and find.is_locked == atlas.locked.has(find.figure)
    }
}

// The two differ at most in the order in which figures were chosen or locked.
pub spec fn are_alike(a: Atlas, b: Atlas) -> Bool {
  identical(a.sky, b.sky)
    and identical(a.folio, b.folio)
    and a.limit == b.limit
    and a.fits == b.fits
    and every figure: Figure {
      a.locked.has(figure) == b.locked.has(figure) and a.chosen.has(figure) == b.chosen.has(figure)
    }
}

pub fn record_of(atlas: Atlas) -> Record {
  claim is_record_of(result, atlas)

  Record {
    recipe: atlas.sky.recipe,
    limit: atlas.limit,
    chosen: atlas.chosen.keys(),
    finds: atlas.fits.map(fit => Find {
      figure: fit.figure,
      is_mirrored: fit.is_mirrored,
      star_ids: fit.stars.map(star => star.id),
      is_locked: atlas.locked.has(fit.figure),
    }),
    folio: atlas.folio,
  }
}

spec fn Record.has_lock_on(self, figure: Figure) -> Bool {
  any find in @finds { find.figure == figure and find.is_locked }
}

// A record may have been edited by hand, so each find has to earn its place as a new one would.
pub fn Record.restore(self) -> Atlas {
  claim every saved: Atlas {
    if is_record_of(self, saved) { are_alike(result, saved) }
  }

  // These hold even for a record that no atlas has.
  claim result.sky.recipe == @recipe and result.limit == @limit and identical(result.folio, @folio)
  claim every figure: Figure {
    result.chosen.has(figure) == (@chosen.has(figure) and @folio.offers(figure))
  }

  claim every figure in result.locked { @has_lock_on(figure) }

  chosen = Set.of(@chosen.filter(figure => @folio.offers(figure)))
  var atlas = Atlas(Sky(@recipe), @limit, chosen, @folio)
  stars_by_id = Map.of(atlas.sky.stars, star => (star.id, star))
  for at, find in @finds {
    invariant every saved: Atlas {
      if is_record_of(self, saved) { atlas.fits == saved.fits[..at] }
    }

    invariant every saved: Atlas {
      if is_record_of(self, saved) {
        every done in @finds[..at] {
          if done.is_locked { atlas.locked.has(done.figure) }
        }
      }
    }

    invariant every figure in atlas.locked { @has_lock_on(figure) }

    prove if find.is_locked { @has_lock_on(find.figure) }
    fit = find.fit_among(stars_by_id, @folio)
    prove every star in atlas.sky.stars { stars_by_id.get(star.id) == star }
    prove every saved: Atlas {
      if is_record_of(self, saved) { fit == saved.fits[at] }
    }

    if atlas.place(fit) and find.is_locked { atlas.lock(find.figure) }
  }

  prove every saved: Atlas {
    if is_record_of(self, saved) {
      every figure in atlas.locked { saved.locked.has(figure) }
    }
  }

  prove every saved: Atlas {
    if is_record_of(self, saved) {
      every figure in saved.locked { atlas.locked.has(figure) }
    }
  }

  atlas
}

fn Find.fit_among(self, stars_by_id: Map<Int, Star>, folio: Folio) -> Fit {
  claim result.figure == @figure
  claim every fit: Fit {
    if describes(self, fit)
        and fit.drawing == folio.drawing_of(@figure)
        and fit.stars.all(star => stars_by_id.get(star.id) == star) {
      result == fit
    }
  }

  stars = @star_ids.filter_map(id => stars_by_id.get(id))
  Fit { figure: @figure, drawing: folio.drawing_of(@figure), is_mirrored: @is_mirrored, stars }
}

// Whatever the atlas, its record gives back its sky, its limit, her drawings, its figures and its
// locks.
pub proof fn comes_back(atlas: Atlas) {
  claim if record_of(atlas).restore() returns restored { are_alike(restored, atlas) }
}

// The browser keeps a record as JSON.
pub proof fn reads_back(record: Record) {
  claim json.try_decode<Record>(json.encode(record)) == record
}
