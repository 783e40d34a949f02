import ../kit/samples { key_at, mark, raven, staff, stroke_through }
import ./catalog { catalog }
import ./helpers { atlas_of, hers, nearest_bright, rough_fit, with_own }
import ./opening { opening_atlas }
import ./plane { point, polar }
import ./room { ink_of, least_squared_distance, obstacle_to }
import ./star { Hemisphere, chart_radius }
import ./territory { landmarks_of }

// The opening atlas with the Raven locked in it, and the limit eased to 30%.
fn locked_raven(variation: Int = 0) -> Atlas {
  var atlas = with_own(opening_atlas(), [raven], variation: variation)
  atlas.lock(hers)
  finding.carried_to(atlas, atlas.sky, 30, 0)
}

fn saved(take atlas: Atlas, drawing: Drawing) -> Atlas {
  expect atlas.folio.faults(1, drawing) == []
  save(edit atlas, 1, Frozen.of(drawing), 7)
  expect atlas.folio.drawing_of(hers)?.value == drawing
  atlas
}

fn is_kept(before: Atlas, after: Atlas) -> Bool {
  after.locked.has(hers) and after.fit_of(hers)?.stars == before.fit_of(hers)?.stars
}

fn reworded(drawing: Drawing) -> Drawing {
  var next = Drawing { ..drawing, name: "Old Crow", latin: "Corax" }
  next.keys[4].part = "the heart"
  next.strokes[0].tint = :rust
  next
}

test "new words and tints change no place, lock, border or number" {
  before = locked_raven(each(0..4))
  after = saved(before, reworded(raven))
  expect is_kept(before, after) and catalog(after) == catalog(before)
  for side in Hemisphere.all {
    expect landmarks_of(after.fits, side) == landmarks_of(before.fits, side)
  }
}

test "nor do they move one that a link has overlapped, or look for one that has no place" {
  var overlapped = with_own(atlas_of([]), [raven])
  overlapped.lock(hers)
  for fit in opening_atlas().fits {
    overlapped.choose(fit.figure)
    overlapped.place(fit)
  }

  expect not has_room(overlapped.fits[0], overlapped.fits)
  expect is_kept(overlapped, saved(overlapped, reworded(raven)))

  var unplaced = with_own(atlas_of([]), [raven])
  unplaced.lift(hers)
  expect saved(unplaced, reworded(raven)).fits == []
  expect saved(unplaced, staff).fits.size == 1
}

test "an eye and a nudged key point keep the stars and the lock, wherever the Raven was found" {
  set_time_limit(2m)
  before = locked_raven(each(0..25))
  var drawing = raven
  drawing.strokes.push(stroke_through([(27, 27)]))
  drawing.keys[4].at = mark(51, 50)
  expect is_kept(before, saved(before, drawing))
}

test "the same drawing, made facing the other way, keeps them too" {
  var drawing = raven
  for edit key in drawing.keys { key.at.0 = 1000 - key.at.0 }
  for edit at in drawing.strokes[0].marks { at.0 = 1000 - at.0 }
  expect is_kept(locked_raven(), saved(locked_raven(), drawing))
}

test "key points that don't suit the old stars cost the lock, and move no other figure" {
  before = locked_raven()
  var drawing = raven
  match each("moved", "added", "removed", "reordered") {
    "moved" => drawing.keys[0].at = mark(90, 10)
    "added" => drawing.keys.push(key_at(56, 50))
    "removed" => drawing.keys.truncate(4)
    else => drawing.keys.swap(0, 2)
  }

  after = saved(before, drawing)
  expect after.locked.is_empty() and after.chosen.has(hers)
  expect after.fits.filter(fit => fit.figure != hers) == opening_atlas().fits
}

// The Raven has a stroke added, from its middle to a place on the board.
fn with_quill(x: Int, y: Int) -> Drawing {
  Drawing { ..raven, strokes: raven.strokes + [stroke_through([(50, 50), (x, y)])] }
}

test "a new stroke keeps the lock if it's well clear, and not if it meets the rim or a drawing" {
  set_time_limit(3m)
  var outcomes = Set<Text>()
  for variation in 0..8 {
    before = locked_raven(variation)
    former = before.fit_of(hers) else panic("there's a raven")
    neighbors = opening_atlas().fits.filter(fit => fit.hemisphere() == former.hemisphere())
    theirs = neighbors.flat_map(ink_of)
    for (x, y) in [(0, 0), (50, 0), (100, 0), (100, 50), (100, 100), (50, 100), (0, 100), (0, 50)] {
      fit = Fit { ..former, drawing: Frozen.of(with_quill(x, y)) }
      to_rim = chart_radius - (ink_of(fit).map(at => at.length()).max() else 0.0)
      to_others = ink_of(fit).map(at => least_squared_distance(at, theirs).sqrt()).min() else 0.0
      outcome = if to_rim < 0.0 {
        "rim"
      } else if to_others < 2.0 {
        "touching"
      } else if to_others > 15.0 {
        "clear"
      } else {
        continue
      }

      expect is_kept(before, saved(before, with_quill(x, y))) == (outcome == "clear")
      expect (obstacle_to(fit, before.fits) == :rim) == (outcome == "rim")
      _ = outcomes.add(outcome)
    }
  }

  expect outcomes.size == 3
}

test "a shape that's drawn right round a neighbor isn't off it" {
  sky = opening_atlas().sky
  ring = stroke_through([(0, 0), (100, 0), (100, 100), (0, 100)], tint: :moss)
  keys = [key_at(10, 10), key_at(90, 10), key_at(90, 90), key_at(10, 90)]
  stars = [45.0, 135.0, 225.0, 315.0].map(angle => nearest_bright(sky, polar(330.0, angle)))
  drawing = Frozen.of(Drawing { ..raven, strokes: [ring], keys })
  fit = Fit { figure: hers, drawing, is_mirrored: false, stars }
  expect has_room(fit, [])
  expect obstacle_to(fit, [rough_fit(sky, :duck, point(-150.0, -150.0))]) == :neighbor(:duck)
}

test "a figure that's put away stays so when it's redrawn" {
  var atlas = locked_raven()
  finding.put_away(edit atlas, hers)
  expect saved(atlas, staff).fits == opening_atlas().fits
    and not saved(atlas, staff).chosen.has(hers)
}

test "deleting a figure leaves the atlas that there was without it" {
  var atlas = saved(opening_atlas(), raven)
  atlas.lock(hers)
  expect atlas.locked.size == 1
  delete(edit atlas, 1)
  expect atlas == opening_atlas()
}
