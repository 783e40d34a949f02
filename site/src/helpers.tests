// Reading the page back, for its tests.
import test_tabs { BrowserTab, css }
import ./rules/plane { Point, point }

// The runs of points in a path that the page has drawn. Only moves and straight lines are read.
pub fn drawn_runs(tab: BrowserTab, selector: Str) -> List<List<Point>> {
  path = tab.attribute(css(selector), "d") else panic("the element is a path")
  path.split('M').list()[1..].map(run => {
    run.cut('m').0.cut('h').0.replace("Z", "").split('L').list().map(read_point)
  })
}

fn read_point(pair: Str) -> Point {
  [x, y] = pair.words().list().filter_map(word => word.to_float()) else panic("it's a point")
  point(x, y)
}

pub fn middle_of(points: [Point]) -> Point {
  var sum = point(0.0, 0.0)
  for at in points { sum += at }
  sum / F64(points.size)
}
