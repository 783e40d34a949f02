import test_tabs { BrowserTab, css, open_blank_tab, open_tab, wait }
import ./kit/figures { Figure, kit_figures }
import ./panels/hand { Hand }
import ./reading { drawn_runs, kept_atlas, kept_drawings, link_from, open_with, stars_of }
import ./rules/helpers { atlas_of, bent_by_hand, star_named, with_own }
import ./rules/opening { opening_atlas }
import ./rules/star { Hemisphere }

with test_tabs

// Stars are named as they are in the opening atlas.
fn star(name: Str) -> Star { star_named(opening_atlas(), name) }

fn open_wide() -> BrowserTab {
  tab = open_tab("/")
  tab.resize(1440, 900)
  tab
}

fn pick(tab: BrowserTab, name: Str) {
  tab.click("Show {name} on the chart")
  wait(1s)
}

// Where a place in the sky is drawn, in pixels from the easel's corner. This goes by the parallel
// of 15°, whose radius is 375.
fn on_easel(tab: BrowserTab, side: Hemisphere, at: Point) -> Point {
  ring = tab.bounding_box(css(".{side.name} .graticule circle:first-child"))
  easel = tab.bounding_box(css(".easel"))
  point(ring.x - easel.x, ring.y - easel.y) + (at + 375.0) * (ring.width / 750.0)
}

fn place_of(tab: BrowserTab, star: Star) -> Point { on_easel(tab, star.hemisphere(), star.point()) }

fn press_at(tab: BrowserTab, at: Point, hand: Hand = :mouse) {
  if hand == :finger {
    tab.finger_down(css(".easel"), at.x, at.y)
    tab.finger_up()
  } else {
    tab.point_at(css(".easel"), at.x, at.y)
    tab.pointer_down()
    tab.pointer_up()
  }

  wait(500ms)
}

fn click_stars(tab: BrowserTab, names: [Str], hand: Hand = :mouse) {
  for name in names { press_at(tab, place_of(tab, star(name)), hand: hand) }
}

// Spreads two fingers, or turns the wheel, about a star.
fn zoom_in_on(tab: BrowserTab, name: Str, hand: Hand = :mouse) {
  (at, width) = (place_of(tab, star(name)), tab.bounding_box(css(".plate")).width)
  if hand == :finger {
    for (finger, side) in [(1, -1.0), (2, 1.0)] {
      tab.finger_down(css(".easel"), at.x + 20.0 * side, at.y, finger: finger)
    }

    for (finger, side) in [(1, -1.0), (2, 1.0)] {
      tab.finger_move(css(".easel"), at.x + 60.0 * side, at.y, finger: finger)
    }

    for finger in [1, 2] { tab.finger_up(finger: finger) }
  } else {
    tab.point_at(css(".easel"), at.x, at.y)
    tab.double_click(css(".easel"))
  }

  wait(1s)
  expect tab.bounding_box(css(".plate")).width > 1.5 * width
}

fn prompt(tab: BrowserTab) -> List<Text> { tab.texts(css(".star-prompt p")) }

fn is_waiting(tab: BrowserTab) -> Bool {
  expect tab.count(css(".mark")) == min(1, prompt(tab).size)
  tab.count(css(".mark")) == 1
}

fn facts(tab: BrowserTab, figure: Figure) -> List<Text> {
  tab.texts(css(".leaves .constellation[data-figure={figure.slug()}] .facts p"))
}

fn printed(tab: BrowserTab, selector: Str) -> List<Text> {
  tab.set_printing(true)
  texts = tab.texts(css(selector))
  tab.set_printing(false)
  texts
}

fn is_on(tab: BrowserTab, figure: Figure, name: Str) -> Bool {
  stars_of(tab, figure).any(at => distance(at, star(name).point()) < 0.1)
}

const asks_for_bill = "Choose a star for the tip of the bill."

fn waiting_for_bill() -> BrowserTab {
  tab = open_wide()
  pick(tab, "The Duck")
  click_stars(tab, ["15 Anatis"])
  expect prompt(tab) == [asks_for_bill] and is_waiting(tab)
  tab
}

fn move_the_head(tab: BrowserTab) {
  pick(tab, "The Serpent")
  zoom_in_on(tab, "26 Anguis")
  click_stars(tab, ["26 Anguis"])
  expect prompt(tab) == ["Choose a star for the head."]
  at = star("26 Anguis").point()
  expect tab.attribute(css(".south .mark"), "transform")
    == "translate({at.x.round_to(1)} {at.y.round_to(1)})"
  click_stars(tab, ["1 Anguis"])
}

test "case 1: the Serpent's head moves to the great star, and the card and the index follow" {
  set_time_limit(2m)
  tab = open_wide()
  others = opening_atlas().fits.map(fit => fit.figure).filter(figure => figure != :serpent)
  (places, serpent) = (others.map(figure => stars_of(tab, figure)), stars_of(tab, :serpent))
  expect facts(tab, :serpent) == ["Anguis · Southern · 155 stars", "Bent 4.9% of 18%"]
  expect facts(tab, :egg)[0] == "Ovum · Southern · 85 stars"
  move_the_head(tab)
  expect tab.texts(css(".inspector .facts p"))
    == ["Anguis · Southern · 164 stars", "Bent 5.7% of 18%"]
  expect not is_waiting(tab) and facts(tab, :egg)[0] == "Ovum · Southern · 79 stars"
  expect others.size == 13 and others.map(figure => stars_of(tab, figure)) == places
  expect is_on(tab, :serpent, "1 Anguis") and stars_of(tab, :serpent)[1..] == serpent[1..]
  expect printed(tab, ".chapter[data-figure=serpent] ul li")[0] == "1 Anguis the head"
  rows = printed(tab, ".chapter ol li").map(row => Text(row.cut(' ').1 else ""))
  expect rows.size == 1947 and Set.of(rows).size == 1947
  tab.click("Star index")
  tab.type(css("input[type=search]"), "1 Anguis")
  wait(1s)
  expect tab.texts(css(".star-index tbody tr"))
    .has("1 Anguis The Serpent 0.26 347.9° 50.7° S the head")
}

// The southern figures, borders and numbers.
fn southern_sky(tab: BrowserTab) -> (List<Point>, List<List<Point>>, List<Text>) {
  (stars_of(tab, :serpent), drawn_runs(tab, ".south .frontiers"), printed(tab, ".chapter li"))
}

test "case 2: it's one step of Undo, and comes back in a reload, another tab and a link" {
  set_time_limit(2m)
  (tab, already_open) = (open_wide(), open_tab("/"))
  before = southern_sky(tab)
  move_the_head(tab)
  after = southern_sky(tab)
  expect after.0 != before.0 and after.1 != before.1 and after.2 != before.2
  tab.click("Undo")
  expect southern_sky(tab) == before and tab.is_disabled("Undo")
  tab.click("Redo")
  expect southern_sky(tab) == after
  friend = open_tab(link_from(tab), browser: "friend")
  tab.reload()
  for other in [tab, already_open, open_tab("/"), friend] {
    expect is_on(other, :serpent, "1 Anguis") and southern_sky(other) == after
  }
}

test "case 3: the Duck's bill and then its tail move, and Undo takes back only the tail" {
  set_time_limit(2m)
  tab = waiting_for_bill()
  click_stars(tab, ["6 Anatis"])
  expect facts(tab, :duck)[1] == "Bent 12.6% of 18%"
  click_stars(tab, ["24 Anatis"])
  expect prompt(tab) == ["Choose a star for the tip of the tail."]
  click_stars(tab, ["12 Anatis"])
  expect facts(tab, :duck) == ["Anas · Northern · 117 stars", "Bent 15.1% of 18%"]
  expect facts(tab, :hare)[0] == "Lepus · Northern · 113 stars"
  parts = printed(tab, ".chapter[data-figure=duck] ul li")
  expect parts.has("6 Anatis the tip of the bill") and parts.has("12 Anatis the tip of the tail")
  tab.click("Undo")
  expect is_on(tab, :duck, "6 Anatis") and is_on(tab, :duck, "24 Anatis")
}

test "case 4: on a phone, the Owl's ear moves by touch, and no star's number changes" {
  set_time_limit(2m)
  tab = open_blank_tab()
  tab.add_touch_screen()
  tab.resize(390, 844)
  tab.visit("/")
  numbers = printed(tab, ".chapter ol li")
  expect facts(tab, :owl)[1] == "Bent 11.5% of 18%"
  click_stars(tab, ["12 Noctuae"], hand: :finger)
  expect tab.value(css(".inspector input")) == "The Owl" and not is_waiting(tab)
  zoom_in_on(tab, "15 Noctuae", hand: :finger)
  click_stars(tab, ["15 Noctuae"], hand: :finger)
  expect prompt(tab) == ["Choose a star for the near ear."]
  expect not tab.overflows_horizontally(css("html, .inspector"))
  click_stars(tab, ["3 Noctuae"], hand: :finger)
  expect is_on(tab, :owl, "3 Noctuae") and facts(tab, :owl)[1] == "Bent 11.0% of 18%"
  expect printed(tab, ".chapter ol li") == numbers
}

test "case 5: bare sky goes on waiting, and Escape, Cancel or the marked star ends the wait" {
  set_time_limit(2m)
  tab = waiting_for_bill()
  press_at(tab, on_easel(tab, :north, Hemisphere.north.project(259.0, 2.2)))
  expect prompt(tab) == [asks_for_bill, "There’s no bright star near that spot."]
  match each("escape", "cancel", "star") {
    "escape" => tab.press("escape")
    "cancel" => tab.click("Cancel")
    else => click_stars(tab, ["15 Anatis"])
  }

  expect not is_waiting(tab) and tab.value(css(".inspector input")) == "The Duck"
  expect tab.is_disabled("Undo") and tab.stored(:local, "atlas") is none
  tab.press("escape")
  expect tab.count(css(".inspector")) == 0
}

test "case 6: putting another figure away ends the wait" {
  set_time_limit(2m)
  tab = waiting_for_bill()
  duck = stars_of(tab, :duck)
  tab.click("Egg")
  expect not is_waiting(tab)
  click_stars(tab, ["6 Anatis"])
  expect stars_of(tab, :duck) == duck
}

test "a double click zooms, wherever it falls, and leaves the wait as it was" {
  set_time_limit(2m)
  tab = waiting_for_bill()
  for name in ["6 Anatis", "15 Anatis", "24 Anatis"] {
    zoom_in_on(tab, name)
    expect prompt(tab) == [asks_for_bill] and tab.is_disabled("Undo")
    tab.click("Show all")
    wait(1s)
  }

  tab.press("escape")
  zoom_in_on(tab, "15 Anatis")
  expect not is_waiting(tab) and tab.value(css(".inspector input")) == "The Duck"
}

test "a star is taken only once it's too late for the frame to hear a double click" {
  var pair = gestures.Taps.new()
  _ = pair.is_double(PointerEvent { time_stamp: 1000.0 })
  expect not pair.is_double(PointerEvent { time_stamp: 1001.0 + F64(double_click_time.ms()) })
}

test "a click that's hard on the heels of a choice doesn't lose it" {
  set_time_limit(2m)
  tab = waiting_for_bill()
  for name in ["6 Anatis", "24 Anatis"] {
    at = place_of(tab, star(name))
    tab.point_at(css(".easel"), at.x, at.y)
    tab.pointer_down()
    tab.pointer_up()
  }

  wait(1s)
  expect is_on(tab, :duck, "6 Anatis") and prompt(tab) == ["Choose a star for the tip of the tail."]
}

test "she can pan while the page waits, and a drag that ends on a star doesn't choose it" {
  set_time_limit(2m)
  tab = waiting_for_bill()
  zoom_in_on(tab, "15 Anatis")
  from = place_of(tab, star("6 Anatis"))
  tab.point_at(css(".easel"), from.x, from.y)
  tab.pointer_down()
  tab.point_at(css(".easel"), from.x + 30.0, from.y + 90.0)
  wait(500ms)
  tab.pointer_up()
  wait(1s)
  expect distance(place_of(tab, star("6 Anatis")), from) > 80.0
  expect prompt(tab) == [asks_for_bill] and tab.is_disabled("Undo")
  click_stars(tab, ["6 Anatis"])
  expect is_on(tab, :duck, "6 Anatis")
}
