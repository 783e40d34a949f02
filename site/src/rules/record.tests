import ./helpers { full_atlas }
import ./star { Star }

test "an atlas comes back from its record as it was" {
  var atlas = full_atlas()
  atlas.lock(:whale)
  expect json.decode<Record>(json.encode(record_of(atlas))).restore() == atlas
}

test "a find that has been tampered with is left out, and the rest are kept" {
  var record = record_of(full_atlas())
  record.finds[0].star_ids.swap(0, 3)
  record.finds[1].star_ids[0] = 999_999
  record.finds[2].star_ids.clear()
  record.finds[2].is_locked = true
  record.chosen.retain(figure => figure != record.finds[3].figure)
  atlas = record.restore()
  expect atlas.fits == full_atlas().fits[4..] and atlas.locked.is_empty()
}

// People's saved atlases name stars by id, so a change to how a sky is scattered would wreck them.
test "the stars of a known seed are where they have always been" {
  stars = full_atlas().sky.stars
  expect stars[0] == Star { id: 0, longitude: 3443, latitude: 605, magnitude: 548 }
  expect stars[1] == Star { id: 1, longitude: 1047, latitude: -369, magnitude: 413 }
}
