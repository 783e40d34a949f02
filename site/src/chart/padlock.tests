import test_tabs { BoundingBox, BrowserTab, css, open_tab, wait }
import ../kit/figures { kit_figures }
import ../reading { open_with }
import ../rules/helpers { atlas_of, usual_recipe }
import ../rules/plane { distance, point }
import ../rules/sky { Recipe }
import ./pointing { click_easel, middle, on_easel }

with test_tabs

fn open_crowded_sky(seed: Str) -> BrowserTab {
  recipe = Recipe { ..usual_recipe, seed, density: 2400 }
  open_with(atlas_of(kit_figures.reversed(), recipe: recipe, limit: 30))
}

test "on a phone, a press on the edge of a padlock locks its own figure and not the next one" {
  set_time_limit(2m)
  tab = open_crowded_sky("s 8")
  tab.resize(390, 1400)
  (figure, share) = (each(Figure.cockerel, Figure.tortoise), each(0.1, 0.9))
  seal = tab.bounding_box(css(".label[data-figure={figure.slug()}] .seal"))
  click_easel(tab, on_easel(tab, point(middle(seal).x, seal.y + seal.height * share)))
  expect tab.texts(css(".tile:has(.locked)")).map(name => "The {name}") == [figure.title]
}

test "no two padlocks' targets overlap, and each covers its own padlock, on any screen" {
  set_time_limit(2m)
  tab = open_crowded_sky("s {each(8, 68, 104)}")
  for width in [390, 800, 1440] {
    tab.resize(width, 900)
    (targets, seals) = (tab.bounding_boxes(css(".reach")), tab.bounding_boxes(css(".seal")))
    expect targets.size == kit_figures.size
    for i, target in targets {
      expect target.width > 1.5 * seals[i].width
      for other in targets[..i] {
        expect distance(middle(target), middle(other)) > (target.width + other.width) / 2.0 - 0.1
      }
    }
  }
}

fn is_inside(box: BoundingBox, frame: BoundingBox) -> Bool {
  frame.x <= box.x
    and frame.y <= box.y
    and box.x + box.width <= frame.x + frame.width
    and box.y + box.height <= frame.y + frame.height
}

test "on a zoomed chart, Tab shows each padlock, and Enter locks its figure" {
  set_time_limit(3m)
  tab = open_tab("/")
  for _ in 0..3 { tab.click("Zoom in") }
  tab.focus(css(".toolbar .primary"))
  tab.press("tab")
  for _ in 0..14 {
    tab.press("tab")
    wait(1s)
    expect is_inside(tab.bounding_box(css(".padlock:focus .seal")), tab.bounding_box(css(".easel")))
    expect tab.bounding_box(css(".easel")).y >= tab.bounding_box(css(".masthead")).height
    tab.press("enter")
  }

  expect tab.is_visible("Every figure is locked. Your atlas is ready to print.")
  expect tab.bounding_box(css(".plate")).width > 7.9 * tab.bounding_box(css(".easel")).width
}

const screens = [(1280, 800), (1280, 450), (800, 400), (360, 740)]

// It's in the window and the chart's frame, and nothing that stays over the chart lies on it.
fn expect_focus_in_view(tab: BrowserTab, width: Int, height: Int) {
  seal = tab.bounding_box(css(".padlock:focus .seal"))
  expect is_inside(seal, BoundingBox { x: 0.0, y: 0.0, width: F64(width), height: F64(height) })
  expect is_inside(seal, tab.bounding_box(css(".easel")))
  covers = tab.bounding_boxes(css(".masthead, .toolbar, .inspector, .easel button"))
  expect not covers.any(cover => cover.overlaps(seal))

  // The plate still fills its frame, to within a pixel.
  (frame, plate) = (tab.bounding_box(css(".easel")), tab.bounding_box(css(".plate")))
  expect is_inside(
    BoundingBox {
      x: frame.x + 1.0,
      y: frame.y + 1.0,
      width: frame.width - 2.0,
      height: frame.height - 2.0,
    },
    plate,
  )
}

test "a padlock that takes the focus can be seen on any screen, at any zoom, with a card open" {
  set_time_limit(3m)
  (width, height) = screens[each(0..screens.size)]
  cast = kit_figures[..8]
  tab = open_with(atlas_of(cast))
  tab.resize(width, height)
  tab.paste("Legend of The Duck", "Quack.\n".repeat(20))
  for zooms in [0, 1, 3] {
    tab.click("Show The Duck on the chart")
    for _ in 0..zooms { tab.press_in("Zoom in", "enter") }
    is_backward = zooms != 1
    tab.focus(if is_backward { "Zoom in" } else { css(".zoomable-frame") })
    for _ in cast {
      tab.press(if is_backward { "shift+tab" } else { "tab" })
      wait(300ms)
      expect_focus_in_view(tab, width, height)
    }
  }
}

test "a click on a padlock leaves a zoomed chart where it is" {
  set_time_limit(2m)
  tab = open_with(atlas_of([:duck]))
  tab.click("Zoom in")
  tab.focus(css(".zoomable-frame"))
  for key in ["tab", "shift+tab", "right"] { tab.press(key) }
  wait(1s)
  plate = tab.bounding_box(css(".plate"))
  tab.click("Lock The Duck")
  wait(1s)
  expect tab.attribute("Lock The Duck", "aria-pressed") == "true"
  expect tab.bounding_box(css(".plate")) == plate
}
