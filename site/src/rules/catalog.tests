import ./finding
import ./helpers { full_atlas, usual_recipe }
import ./sky { Sky }

test "each territory's stars are numbered from brightest to faintest, with ties in the sky's order" {
  atlas = full_atlas()
  entries = catalog(atlas)
  expect entries.size == atlas.sky.stars.size
  for entry in entries {
    rank = (entry.star.magnitude, entry.star.id)
    neighbors = entries.filter(other => other.territory == entry.territory)
    expect entry.number == neighbors.count(other => (other.star.magnitude, other.star.id) <= rank)
  }
}

test "a star's territory is in its own hemisphere" {
  atlas = full_atlas()
  for entry in catalog(atlas) {
    expect entry.territory is :figure(figure)
      and atlas.fit_of(figure)?.hemisphere() == entry.star.hemisphere()
  }
}

test "a hemisphere with no figures is uncharted, and one figure takes the whole of its own" {
  var atlas = Atlas(Sky(usual_recipe), 15, Set())
  expect catalog(atlas).all(entry => entry.territory == :uncharted(entry.star.hemisphere()))

  finding.choose(edit atlas, :egg, 0)
  home = atlas.fits[0].hemisphere()
  for entry in catalog(atlas) {
    side = entry.star.hemisphere()
    expect entry.territory == if side == home { :figure(:egg) } else { :uncharted(side) }
  }
}
