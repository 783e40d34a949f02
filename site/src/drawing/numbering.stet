// Setting each star's number beside it, clear of all the others. Lengths are in the chart's own
// units, so what's clear at one size is clear at any zoom, and on paper.
import ../rules/catalog { Entry }
import ../rules/plane { Point, point, polar }
import ../rules/star { Star }
import ./glyphs { glyph_radius }

// A `faint` number is shown only while its territory is picked.
pub table Weight | font_size: F64 {
  standing       | 10.5
  faint          | 8.0
}

// The end of a number that's at its point, and the share of its width that's left of there.
pub table Anchor | share_before: F64 {
  start          | 0.0
  middle         | 0.5
  end            | 1.0
}

// Its baseline is `drop` below the point that it's `at`.
pub data Numeral {
  entry: Entry,
  weight: Weight,
  at: Point,
  anchor: Anchor,
  drop: F64,
  bounds: Bounds,
}

// The box round a number, with half of the space that keeps it from running into the next.
pub data Bounds { left: F64, top: F64, right: F64, bottom: F64 }

// These are in ems. The box is large enough for the widest figures of the page's fonts.
const digit_width = 0.64
const digit_height = 0.7
const ascent = 0.92
const descent = 0.28
const half_space = 0.2

// Where a number may go, best first, in degrees clockwise from its star's right.
table Side    | angle: F64 | anchor: Anchor | drop: F64 {
  upper_right | -45.0      | :start         | 0.0
  upper_left  | -135.0     | :end           | 0.0
  lower_right | 45.0       | :start         | digit_height
  lower_left  | 135.0      | :end           | digit_height
  right       | 0.0        | :start         | digit_height / 2.0
  left        | 180.0      | :end           | digit_height / 2.0
  above       | -90.0      | :middle        | 0.0
  below       | 90.0       | :middle        | digit_height
}

pub type Numbering { pub readonly numerals: List<Numeral> = [] }
  // No number is written over another.
  claim every later in 0..@numerals.size {
    every earlier in 0..later {
      are_apart(@numerals[earlier].bounds, @numerals[later].bounds)
    }
  }

fn are_apart(a: Bounds, b: Bounds) -> Bool {
  a.right <= b.left or b.right <= a.left or a.bottom <= b.top or b.bottom <= a.top
}

spec fn Numbering.has(self, entry: Entry) -> Bool {
  any numeral in @numerals { numeral.entry == entry }
}

// Numbers the stars of one hemisphere, whose lists run from brightest to faintest. A number that
// finds no room is left out, so the key stars go first. The `faint` go last, and move no other.
pub fn number_stars(keys: [Entry], standing: [Entry], faint: [Entry]) -> Numbering {
  claim every entry in keys { result.has(entry) }

  var numbering = Numbering {}
  var rivals = (keys + standing).map(entry => entry.star.point())
  for entry in keys {
    // Only other key stars' numbers can hem it in, and then it stands a little farther off.
    var clearance = usual_clearance(entry.star)
    while not numbering.put(places_round(entry, :standing, clearance, rivals)) { clearance += 1.0 }
  }

  for entry in standing {
    numbering.put(places_round(entry, :standing, usual_clearance(entry.star), rivals))
  }

  rivals.extend(faint.map(entry => entry.star.point()))
  for entry in faint { numbering.put(places_round(entry, :faint, 3.0, rivals)) }
  numbering
}

fn usual_clearance(star: Star) -> F64 { max(glyph_radius(star.class()), 8.0) }

// Takes the first of these that has room, or returns false if none has.
fn Numbering.put(edit self, places: [Numeral]) -> ignorable Bool {
  for place in places {
    if @numerals.all(other => are_apart(other.bounds, place.bounds)) {
      @numerals.push(place)
      return true
    }
  }

  false
}

// A place that's nearer to a rival star could be taken for that one's, so those come last.
fn places_round(entry: Entry, weight: Weight, clearance: F64, rivals: [Point]) -> List<Numeral> {
  claim every place in result { place.entry == entry }

  star = entry.star.point()
  places = Side.all.map(side => place_on(side, entry, weight, clearance))
  reach = places.map(place => (place.bounds.middle() - star).length_squared()).max() else 0.0
  near = rivals.filter(rival => (rival - star).length_squared() < 4.0 * reach)
  places.sorted_by(place => {
    middle = place.bounds.middle()
    near.any(rival => (rival - middle).length_squared() < (star - middle).length_squared())
  })
}

fn place_on(side: Side, entry: Entry, weight: Weight, clearance: F64) -> Numeral {
  em = weight.font_size
  at = (entry.star.point() + polar(clearance, side.angle)).map(it => it.round_to(1))
  drop = (side.drop * em).round_to(1)
  width = F64("{entry.number}".size) * digit_width * em
  left = at.x - side.anchor.share_before * width
  bounds = Bounds {
    left: left - half_space * em,
    top: at.y + drop - ascent * em,
    right: left + width + half_space * em,
    bottom: at.y + drop + descent * em,
  }

  Numeral { entry, weight, at, anchor: side.anchor, drop, bounds }
}

fn Bounds.middle(self) -> Point { point(@left + @right, @top + @bottom) / 2.0 }
