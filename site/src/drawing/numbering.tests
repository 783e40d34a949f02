import random
import ../rules/catalog { catalog }
import ../rules/helpers { star_named }
import ../rules/opening { opening_atlas }
import ../rules/plane { distance }

// These stars are numbered from 1, and are all within `spread` tenths of a degree of one place.
fn cluster(count: Int, spread: Int, seed: Int = 0) -> List<Entry> {
  var rng = random.new(seed)
  List.filled_by(count, i => {
    (longitude, latitude) = (900 + rng.below(spread + 1), 300 + rng.below(spread + 1))
    star = Star { id: i, longitude, latitude, magnitude: 200 + i }
    Entry { star, territory: :figure(:duck), number: i + 1 }
  })
}

fn numbers_of(numbering: Numbering) -> List<Int> {
  numbering.numerals.map(numeral => numeral.entry.number).sorted()
}

test "a star by itself has its number at its upper right" {
  [lone] = cluster(1, 0) else panic("there's one")
  [numeral] = number_stars([], [lone], []).numerals else panic("it has room")
  expect distance(numeral.at, lone.star.point() + point(6.0, -6.0)) < 0.1 and numeral.drop == 0.0
}

test "of stars that are all in one place, the brightest and the key stars keep their numbers" {
  stars = cluster(12, 0)
  expect numbers_of(number_stars([], stars, [])) == [1, 2, 3, 4]
  expect numbers_of(number_stars(stars[10..], stars[..10], [])) == [1, 2, 11, 12]
  expect numbers_of(number_stars(stars, [], [])).size == 12
}

test "a number is left out only if key stars and brighter ones fill every side" (seed: u8) {
  stars = cluster(30, 80, seed: seed)
  (keys, others) = (stars.filter(it => it.number % 7 == 0), stars.filter(it => it.number % 7 != 0))
  numerals = number_stars(keys, others, []).numerals
  for entry in others.filter(entry => numerals.all(numeral => numeral.entry != entry)) {
    betters = numerals.filter(it => keys.has(it.entry) or it.entry.number < entry.number)
    for place in places_round(entry, :standing, usual_clearance(entry.star), []) {
      expect betters.any(better => not are_apart(better.bounds, place.bounds))
    }
  }
}

test "picking a territory moves no number that was there" (seed: u8) {
  stars = cluster(30, 80, seed: seed)
  before = number_stars(stars[..2], stars[2..8], []).numerals
  expect number_stars(stars[..2], stars[2..8], stars[8..]).numerals[..before.size] == before
}

test "by the Serpent's head and the Tree's root, each number is nearest to its own star" {
  atlas = opening_atlas()
  close =
    each(["1 Anguis", "4 Anguis"], ["10 Arboris", "41 Arboris"]).map(it => star_named(atlas, it))
  entries = catalog(atlas).filter(entry => close.has(entry.star))
  for numeral in number_stars(entries, [], []).numerals {
    expect close.min_by(star => distance(star.point(), numeral.bounds.middle()))
      == numeral.entry.star
  }
}
