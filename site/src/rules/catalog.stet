// The star index, which gives every star its territory and its number there.
import ./atlas { Atlas }
import ./fit { Fit }
import ./star { Star }
import ./territory { Territory, landmarks_of, territory_of }

pub data Entry { star: Star, territory: Territory, number: Int }

// Each entry's number is one more than the count of those before it in its territory. So a
// territory's numbers run 1, 2, 3 and so on, with no gap or repeat.
spec fn is_counted(entries: [Entry]) -> Bool {
  every i, entry in entries {
    entry.number == 1 + entries[..i].count(earlier => earlier.territory == entry.territory)
  }
}

spec fn numbers_rise(entries: [Entry]) -> Bool {
  every later in 0..entries.size {
    every earlier in 0..later {
      entries[earlier].territory != entries[later].territory
        or entries[earlier].number < entries[later].number
    }
  }
}

spec fn is_at_home(star: Star, territory: Territory, fits: [Fit]) -> Bool {
  match territory {
    :figure(figure) => any fit in fits {
      fit.figure == figure and fit.hemisphere() == star.hemisphere()
    }
    :uncharted(hemisphere) => hemisphere == star.hemisphere()
      and every fit in fits { fit.hemisphere() != hemisphere }
  }
}

// Lists the whole sky, from the brightest star to the faintest.
pub fn catalog(atlas: Atlas) -> List<Entry> {
  // Every star has exactly one entry, and so exactly one territory. None is moved or made up.
  claim is_permutation(result.map(entry => entry.star), atlas.sky.stars)
  claim is_counted(result)
  claim every later in 0..result.size {
    every earlier in 0..later {
      result[earlier].star.magnitude <= result[later].star.magnitude
    }
  }

  // With that order, a reader never meets two stars with one name, nor a faint star that's
  // numbered ahead of a brighter one.
  claim numbers_rise(result)

  // A star's territory is that of a figure that's in the sky, in the star's own hemisphere. It's
  // uncharted only if that hemisphere has no figure.
  claim every entry in result { is_at_home(entry.star, entry.territory, atlas.fits) }

  // No figure loses one of its own stars to a neighbor.
  claim every entry in result {
    every fit in atlas.fits {
      if fit.stars.has(entry.star) { entry.territory == :figure(fit.figure) }
    }
  }

  (north, south) = (landmarks_of(atlas.fits, :north), landmarks_of(atlas.fits, :south))
  stars = atlas.sky.stars.sorted_by(star => star.magnitude)
  var entries = List<Entry>(), counts = Map<Territory, Int>()
  for at, star in stars {
    invariant entries.map(entry => entry.star) == stars[..at]
    invariant is_counted(entries) and numbers_rise(entries)
    invariant every entry in entries { entry.number <= (counts.get(entry.territory) else 0) }
    invariant every territory: Territory {
      (counts.get(territory) else 0) == entries.count(entry => entry.territory == territory)
    }

    territory =
      territory_of(star, atlas.fits, if star.hemisphere() == :north { north } else { south })
    number = (counts.get(territory) else 0) + 1
    counts[territory] = number
    entries.push(Entry { star, territory, number })
  }

  entries
}
