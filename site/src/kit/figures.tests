import ../rules/plane { distance }
import ./trace { trace }

test "every stroke can be traced, and stays within its square" {
  for figure in kit_figures {
    for stroke in figure.sketch().strokes {
      points = trace(stroke.path).flat_map(run => run)
      expect points.all(at => 0.0 <= at.x <= 100.0 and 0.0 <= at.y <= 100.0)
    }
  }
}

test "a figure has enough key points to be a find, and they're well apart" {
  for figure in kit_figures {
    keys = figure.sketch().keys
    expect 5 <= keys.size <= 7
    expect keys.all(key => keys.count(other => distance(key.at, other.at) < 15.0) == 1)
  }
}

test "the links join up every key point" {
  for figure in kit_figures {
    linked = Set.of(figure.sketch().links.flat_map(run => run))
    expect linked.size == figure.sketch().keys.size
    expect linked.all(index => 0 <= index < linked.size)
  }
}

test "the kit lists each of the twenty once, under the name that it's saved by" {
  expect Set.of(kit_figures).size == 20
  expect kit_figures.all(figure => json.encode(figure) == "\"{figure.slug()}\"")
}
