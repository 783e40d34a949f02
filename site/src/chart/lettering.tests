import test_tabs { BrowserTab, css, open_tab, wait }
import ../kit/figures { kit_figures }
import ../reading { open_with }
import ../rules/atlas { Atlas }
import ../rules/catalog { catalog }
import ../rules/finding
import ../rules/helpers { atlas_of, usual_recipe }
import ../rules/opening { opening_atlas }
import ../rules/sky { Recipe, Sky }
import ./pointing { as_drawn }

with test_tabs

// The pairs of numbers that overlap as the browser has set them, or are so near on one line that
// they would read as one. A space is about a quarter of a line's height.
fn clashes(tab: BrowserTab) -> List<(Text, Text)> {
  (numbers, boxes) = (tab.texts(css(".numbers text")), tab.bounding_boxes(css(".numbers text")))
  var found = List<(Text, Text)>()
  for i, a in boxes {
    for j, b in boxes[..i] {
      if a.y >= b.y + b.height or b.y >= a.y + a.height { continue }
      apart = max(a.x - b.x - b.width, b.x - a.x - a.width)
      if apart < max(a.height, b.height) / 4.0 { found.push((numbers[j], numbers[i])) }
    }
  }

  found
}

test "the opening atlas has its 226 numbers, and none is on another, at any zoom or in print" {
  set_time_limit(2m)
  tab = open_tab("/")
  match each("wide", "phone", "zoomed", "print") {
    "wide" => tab.resize(1440, 900)
    "phone" => tab.resize(390, 760)
    "zoomed" => for _ in 0..4 { tab.click("Zoom in") }
    else => tab.set_printing(true)
  }

  wait(1s)
  expect tab.texts(css(".numbers text")).size == 226 and clashes(tab) == []
}

// Each number that's shown is beside a star that has it, and each key star has its own.
fn expect_numbers_by_their_stars(tab: BrowserTab, atlas: Atlas, side: Hemisphere) {
  (numbers, drawn) = (css(".{side.name} .numbers text"), as_drawn(tab, side))
  entries = catalog(atlas).filter(entry => entry.star.hemisphere() == side)
  var numbered = List<Entry>()
  texts = tab.texts(numbers)
  for i, box in tab.bounding_boxes(numbers) {
    owners = entries.filter(entry => {
      at = drawn.in_window(entry.star.point())
      nearest = point(at.x.clamp(box.x, box.x + box.width), at.y.clamp(box.y, box.y + box.height))
      entry.number == texts[i].to_int() and distance(at, nearest) < 11.5 * drawn.scale
    })

    expect not owners.is_empty()
    numbered.extend(owners)
  }

  keys = entries.filter(entry => atlas.fits.any(fit => fit.stars.has(entry.star)))
  expect keys.all(entry => numbered.has(entry))
}

fn expect_legible(atlas: Atlas, picked: Str) {
  tab = open_with(atlas)
  tab.click("Show {picked} on the chart")
  wait(1s)
  expect clashes(tab) == [] and tab.count(css(".numbers.faint text")) > 20
  for side in Hemisphere.all { expect_numbers_by_their_stars(tab, atlas, side) }
  tab.set_printing(true)
  expect clashes(tab) == []
}

test "nor with the Serpent or the Tree picked, or at a density of 2,400" {
  set_time_limit(2m)
  (picked, density) = each(("The Serpent", 1400), ("The Tree", 1400), ("The Serpent", 2400))
  opening = opening_atlas()
  sky = Sky(Recipe { ..opening.sky.recipe, density })
  expect_legible(finding.carried_to(opening, sky, opening.limit, 0), picked)
}

test "in any sky, no two numbers meet, each is by its star, and each key star has one" {
  set_time_limit(2m)
  (density, count) = each((600, 20), (1800, 8), (2400, 20), (2400, 2))
  recipe = Recipe { ..usual_recipe, seed: "numbers {density} {count}", density }
  atlas = atlas_of(kit_figures[..count], recipe: recipe, limit: 30)
  expect_legible(atlas, atlas.fits[0].figure.title)
}
