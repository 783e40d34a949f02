import ../kit/drawing { Drawing }
import ../kit/figures { Figure }
import ../kit/samples { raven, staff }
import ../reading { distortion_of }
import ./catalog { catalog }
import ./finding
import ./helpers { atlas_of, bent_by_hand, star_named, with_own }
import ./opening { opening_atlas }
import ./record { record_of }
import ./redrawing

// Stars are named as they are in the opening atlas.
fn choose_named(edit atlas: Atlas, from: Str, to: Str) -> Refusal? {
  choose(edit atlas, star_named(opening_atlas(), from), star_named(opening_atlas(), to))
}

fn size_of(atlas: Atlas, figure: Figure) -> Int {
  catalog(atlas).count(entry => entry.territory == :figure(figure))
}

test "the Serpent's head moves to its brightest star, and takes some of the Egg's sky" {
  var atlas = opening_atlas()
  expect choose_named(edit atlas, "26 Anguis", "1 Anguis") is none
  expect atlas.fit_of(:serpent)?.distortion() == 57
  expect size_of(atlas, :serpent) == 164 and size_of(atlas, :egg) == 79
}

test "moving a key point back gives the very atlas that there was" {
  var atlas = opening_atlas()
  expect choose_named(edit atlas, "15 Anatis", "6 Anatis") is none and atlas != opening_atlas()
  expect choose_named(edit atlas, "6 Anatis", "15 Anatis") is none and atlas == opening_atlas()
}

test "a locked figure keeps its stars, and another's lock is no hindrance" {
  var atlas = opening_atlas()
  for figure in [Figure.duck, Figure.egg] { atlas.lock(figure) }
  expect choose_named(edit atlas, "15 Anatis", "6 Anatis") == :locked
  expect atlas.fits == opening_atlas().fits
  expect choose_named(edit atlas, "26 Anguis", "1 Anguis") is none and atlas.locked.size == 2
}

test "the limit is the atlas's own" {
  var atlas = opening_atlas()
  expect choose_named(edit atlas, "15 Noctuae", "3 Noctuae") is none
  var strict = finding.carried_to(atlas, atlas.sky, 11, 0)
  expect choose_named(edit strict, "3 Noctuae", "15 Noctuae") == :too_bent(115)
  expect choose_named(edit atlas, "3 Noctuae", "15 Noctuae") is none
}

test "every star of the sky is taken or refused for the plain reason, and moves nothing else" {
  set_time_limit(3m)
  before = opening_atlas()
  at = each(0..before.fits.size)
  fit = before.fits[at]
  key = at % fit.stars.size
  for to in before.sky.stars {
    var after = copy before
    refusal = choose(edit after, fit.stars[key], to)
    var expected = copy before.fits
    expected[at].stars[key] = to
    bent = distortion_of(fit.model().key_places(), expected[at].points())
    if to.magnitude >= 450 {
      expect refusal == :no_bright_star
    } else if before.fits.any(other => other.stars.has(to)) {
      expect refusal == :taken
    } else if (to.latitude < 0) != (fit.stars[0].latitude < 0) {
      expect refusal == :across_the_equator
    } else {
      expect (refusal is some(:too_bent(_))) == (bent > 18.0)
    }

    expect after.fits == if refusal is none { expected } else { before.fits }
  }
}

test "a star that passes the limit is refused if the drawing would have no room" {
  var atlas = opening_atlas()
  expect choose_named(edit atlas, "26 Anguis", "1 Ovi") == :no_room(:neighbor(:egg))
  expect choose_named(edit atlas, "3 Clavis", "7 Clavis") == :no_room(:rim)
  expect atlas == opening_atlas()
}

test "her own figures keep their drawings, and new words leave them on the stars that she chose" {
  before = with_own(atlas_of([]), [raven, staff])
  var atlas = bent_by_hand(before, 40)
  expect atlas.folio == before.folio
  for i, fit in atlas.fits { expect fit.stars != before.fits[i].stars }
  chosen = atlas.fits.map(fit => fit.stars)
  redrawing.save(edit atlas, 1, Frozen.of(Drawing { ..raven, latin: "Corax" }), 0)
  expect atlas.fits.map(fit => fit.stars) == chosen
}

test "the stars that she chose come back from a record, and outlast an easier limit" {
  atlas = bent_by_hand(with_own(opening_atlas(), [raven]), 100, seed: each(0..3))
  expect record_of(atlas).restore() == atlas
  expect finding.carried_to(atlas, atlas.sky, 30, 0).fits == atlas.fits
}
