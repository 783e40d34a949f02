import test_tabs { BoundingBox, BrowserTab, css, open_tab, wait }
import ../reading { open_with }
import ../rules/helpers { atlas_of, usual_recipe }
import ../rules/plane { Point, distance, point }
import ../rules/sky { Recipe }

with test_tabs

fn open_crowded_sky(seed: Str) -> BrowserTab {
  recipe = Recipe { ..usual_recipe, seed, density: 2400 }
  open_with(atlas_of(Figure.all.reversed(), recipe: recipe, limit: 30))
}

test "on a phone, a press on the edge of a padlock locks its own figure and not the next one" {
  set_time_limit(2m)
  tab = open_crowded_sky("s 8")
  tab.resize(390, 1400)
  (figure, share) = (each(Figure.cockerel, Figure.tortoise), each(0.1, 0.9))
  seal = tab.bounding_box(css(".label[data-figure={figure.name}] .seal"))
  easel = tab.bounding_box(css(".easel"))
  (x, y) = (seal.x + seal.width / 2.0, seal.y + seal.height * share)
  tab.point_at(css(".easel"), x - easel.x, y - easel.y)
  tab.pointer_down()
  tab.pointer_up()
  expect tab.texts(css(".tile:has(.locked)")).map(name => "The {name}") == [figure.title]
}

test "no two padlocks' targets overlap, and each covers its own padlock, on any screen" {
  set_time_limit(2m)
  tab = open_crowded_sky("s {each(8, 68, 104)}")
  for width in [390, 800, 1440] {
    tab.resize(width, 900)
    (targets, seals) = (tab.bounding_boxes(css(".reach")), tab.bounding_boxes(css(".seal")))
    expect targets.size == Figure.all.size
    for i, target in targets {
      expect target.width > 1.5 * seals[i].width
      for other in targets[..i] {
        expect distance(middle(target), middle(other)) > (target.width + other.width) / 2.0 - 0.1
      }
    }
  }
}

fn middle(box: BoundingBox) -> Point { point(box.x + box.width / 2.0, box.y + box.height / 2.0) }

fn is_inside(box: BoundingBox, frame: BoundingBox) -> Bool {
  frame.x <= box.x
    and frame.y <= box.y
    and box.x + box.width <= frame.x + frame.width
    and box.y + box.height <= frame.y + frame.height
}

test "on a zoomed chart, Tab shows each padlock, and Enter locks its figure" {
  set_time_limit(3m)
  tab = open_tab("/")
  for _ in 0..3 { tab.click("Zoom in") }
  tab.focus(css(".toolbar .primary"))
  tab.press("tab")
  for _ in 0..14 {
    tab.press("tab")
    wait(1s)
    expect is_inside(tab.bounding_box(css(".padlock:focus .seal")), tab.bounding_box(css(".easel")))
    tab.press("enter")
  }

  expect tab.is_visible("Every figure is locked. Your atlas is ready to print.")
  expect tab.bounding_box(css(".plate")).width > 7.9 * tab.bounding_box(css(".easel")).width
}
