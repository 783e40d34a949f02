// Reading the page back, for its tests.
import json
import test_tabs { BrowserTab, css, open_tab }
import ./kit/drawing { Drawing }
import ./kit/figures { Figure, kit_figures }
import ./rules/atlas { Atlas }
import ./rules/plane { Point, point, polar }
import ./rules/record { Record, record_of }

// Opens the page with this atlas as its saved one.
pub fn open_with(atlas: Atlas) -> BrowserTab {
  tab = open_tab("/")
  tab.store(:local, "atlas", json.encode(record_of(atlas)))
  tab
}

pub fn link_from(tab: BrowserTab) -> Text {
  tab.click("Copy link")
  "/#{tab.copied()?.cut('#').1 else ""}"
}

// What the question about a lock or a deletion says, if it's open.
pub fn asked(tab: BrowserTab) -> Text? { tab.texts(css("#loss-cost")).first() }

pub fn placed_figures(tab: BrowserTab) -> List<Figure> {
  kit_figures.filter(figure => tab.count(css(".plate .figure[data-figure={figure.slug()}]")) == 1)
}

// Where the chart rings a figure's stars, in the order of its key points.
pub fn stars_of(tab: BrowserTab, figure: Figure) -> List<Point> {
  drawn_runs(tab, ".plate .figure[data-figure={figure.slug()}] .halos").map(run => run[0])
}

pub fn drawn_runs(tab: BrowserTab, selector: Str) -> List<List<Point>> {
  runs_of(tab.attribute(css(selector), "d") else panic("the element is a path"))
}

fn read_point(pair: Str) -> Point {
  [x, y] = pair.words().list().filter_map(word => word.to_float()) else panic("it's a point")
  point(x, y)
}

pub fn middle_of(points: [Point]) -> Point {
  var sum = point(0.0, 0.0)
  for at in points { sum += at }
  sum / F64(points.size)
}

// The runs of points in some path data. Only moves and straight lines are read.
pub fn runs_of(path: Str) -> List<List<Point>> {
  path.split('M').list()[1..].map(run => {
    run.cut('m').0.cut('h').0.replace("Z", "").split('L').list().map(read_point)
  })
}

pub fn encloses(outlines: [List<Point>], at: Point) -> Bool {
  var is_inside = false
  for outline in outlines {
    for i, from in outline {
      to = outline[(i + 1) % outline.size]
      if (from.y > at.y) != (to.y > at.y)
          and at.x < from.mix(to, (at.y - from.y) / (to.y - from.y)).x {
        is_inside = not is_inside
      }
    }
  }

  is_inside
}

// Paths are rounded to a tenth of a unit, so a point that's closer to a border may be on either
// side.
pub fn nearly_encloses(outlines: [List<Point>], at: Point) -> Bool {
  encloses(outlines, at) or any i in 0..8 { encloses(outlines, at + polar(0.15, 45.0 * F64(i))) }
}

// The atlas that the browser has kept.
pub fn kept_atlas(tab: BrowserTab) -> Atlas {
  json.decode<Record>(tab.stored(:local, "atlas") else panic("there's a save")).restore()
}

pub fn kept_drawings(tab: BrowserTab) -> List<Drawing> {
  kept_atlas(tab).folio.drawings.values().map(drawing => drawing.value)
}

// Distortion by another route than the rules take: what's left once the correlation between the two
// shapes is taken out. A drawing may face either way.
pub fn distortion_of(keys: [Point], stars: [Point]) -> F64 {
  (from, to) = (keys.map(at => at - middle_of(keys)), stars.map(at => at - middle_of(stars)))
  sizes = from.sum(at => at.length_squared()) * to.sum(at => at.length_squared())
  matches = [1.0, -1.0].map(facing => {
    var sum = point(0.0, 0.0)
    for i, at in from {
      faced = point(at.x * facing, at.y)
      sum += point(faced.dot(to[i]), faced.cross(to[i]))
    }

    sum.length_squared() / sizes
  })

  100.0 * (1.0 - max(matches[0], matches[1])).sqrt()
}
