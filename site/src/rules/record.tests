import ../kit/figures { kit_figures }
import ../kit/samples { raven, staff }
import ./catalog { catalog }
import ./finding
import ./helpers { atlas_of, full_atlas, usual_recipe, with_own }
import ./index { chapters }

test "an atlas comes back from its record as it was" {
  var atlas = full_atlas()
  atlas.lock(:whale)
  expect json.decode<Record>(json.encode(record_of(atlas))).restore() == atlas
}

test "so do her own figures, whether they're locked or put away, in their order" {
  var atlas = with_own(atlas_of([:duck]), [raven, staff])
  atlas.lock(:own(2))
  finding.put_away(edit atlas, :own(1))
  restored = json.decode<Record>(json.encode(record_of(atlas))).restore()
  expect restored == atlas and restored.folio.kit()[20..] == [:own(1), :own(2)]
}

test "a figure of hers whose drawing is missing, or no longer fits its stars, isn't in the sky" {
  record = record_of(with_own(atlas_of([:duck]), [raven]))
  expect Record { ..record, folio: Folio() }.restore() == atlas_of([:duck])
  var moved = raven
  moved.keys[0].at = (900, 100)
  atlas = Record { ..record, folio: with_own(atlas_of([]), [moved]).folio }.restore()
  expect atlas.fits == atlas_of([:duck]).fits and atlas.chosen.has(:own(1))
}

test "a find that has been tampered with is left out, and the rest are kept" {
  var record = record_of(full_atlas())
  record.finds[0].star_ids.swap(0, 3)
  record.finds[1].star_ids[0] = 999_999
  record.finds[2].star_ids.clear()
  record.finds[2].is_locked = true
  record.chosen.retain(figure => figure != record.finds[3].figure)
  atlas = record.restore()
  expect atlas.fits == full_atlas().fits[4..] and atlas.locked.is_empty()
}

// People's saved atlases name stars by id, so a change to how a sky is scattered would wreck them.
test "the stars of a known seed are where they have always been" {
  stars = full_atlas().sky.stars
  expect stars[0] == Star { id: 0, longitude: 3443, latitude: 605, magnitude: 548 }
  expect stars[1] == Star { id: 1, longitude: 1047, latitude: -369, magnitude: 413 }
}

test "so are all the rest of them, with those of the band" {
  stars = Sky(usual_recipe).stars
  expect stars.size == 1959
  expect stars.sum(star => star.longitude) == 3_448_607
  expect stars.sum(star => star.latitude) == -26_728
  expect stars.sum(star => star.magnitude) == 967_605
  expect stars.last() == Star { id: 6585, longitude: 2106, latitude: 146, magnitude: 611 }
}

// The whole kit, as the first edition of the page saved it. Don't write this file afresh: if a
// changed sketch or measure fails the test below, it would also cost people their locked figures.
const first_edition: [u8] = embed "first_edition.json"

test "an atlas that the first edition saved still has every figure and lock, bent as it was" {
  atlas = json.decode<Record>(first_edition.utf8_lossy()).restore()
  expect atlas.locked == Set.of([Figure.whale, :duck])
  expect atlas.fits.map(fit => fit.distortion()) == [
    135, 149, 103, 124, 168, 92, 123, 66, 150, 156, 128, 172, 151, 151, 171, 82, 110, 125, 131, 160,
  ]
}

test "a record whose limit was edited down keeps only the finds that pass it" {
  atlas = Record { ..record_of(full_atlas()), limit: 11 }.restore()
  expect atlas.fits == full_atlas().fits.filter(fit => fit.distortion() <= 110)
  expect not atlas.fits.is_empty() and atlas.chosen.size == kit_figures.size
}

// A reader may have the printed index of a saved atlas, so its stars have to keep their names.
test "the territories of the first edition's atlas still have as many stars as they had" {
  atlas = json.decode<Record>(first_edition.utf8_lossy()).restore()
  expect chapters(catalog(atlas)).map(chapter => chapter.entries.size)
    == [75, 153, 138, 88, 88, 66, 100, 76, 105, 104, 49, 190, 132, 53, 92, 90, 72, 80, 156, 52]
}
