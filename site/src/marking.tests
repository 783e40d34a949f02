import json
import test_tabs { BrowserTab, css, open_blank_tab, open_tab, wait }
import ./chart/pointing { as_drawn, click_easel, on_easel }
import ./kit/figures { Figure }
import ./kit/samples { raven }
import ./panels/hand { Hand }
import ./reading { drawn_runs, kept_atlas, kept_drawings, link_from, open_with, stars_of }
import ./rules/catalog { catalog }
import ./rules/helpers { atlas_of, star_named, with_own }
import ./rules/opening { opening_atlas }
import ./rules/record { record_of }
import ./rules/star { Hemisphere }

with test_tabs

// Stars are named as they are in the opening atlas.
fn star(name: Str) -> Star { star_named(opening_atlas(), name) }

fn open_wide() -> BrowserTab {
  tab = open_tab("/")
  tab.resize(1440, 900)
  tab
}

fn pick(tab: BrowserTab, name: Str) {
  tab.click("Show {name} on the chart")
  wait(1s)
}

// Where a place in the sky is drawn, in pixels from the easel's corner.
fn place_in(tab: BrowserTab, side: Hemisphere, at: Point) -> Point {
  on_easel(tab, as_drawn(tab, side).in_window(at))
}

fn place_of(tab: BrowserTab, star: Star) -> Point { place_in(tab, star.hemisphere(), star.point()) }

// Clicks, and waits until it's too late for a double click.
fn press_at(tab: BrowserTab, at: Point, hand: Hand = :mouse) {
  click_easel(tab, at, hand: hand)
  wait(500ms)
}

fn click_stars(tab: BrowserTab, names: [Str], hand: Hand = :mouse) {
  for name in names { press_at(tab, place_of(tab, star(name)), hand: hand) }
}

// Spreads two fingers, or turns the wheel, about a star.
fn zoom_in_on(tab: BrowserTab, name: Str, hand: Hand = :mouse) {
  (at, width) = (place_of(tab, star(name)), tab.bounding_box(css(".plate")).width)
  if hand == :finger {
    for (finger, side) in [(1, -1.0), (2, 1.0)] {
      tab.finger_down(css(".easel"), at.x + 20.0 * side, at.y, finger: finger)
    }

    for (finger, side) in [(1, -1.0), (2, 1.0)] {
      tab.finger_move(css(".easel"), at.x + 60.0 * side, at.y, finger: finger)
    }

    for finger in [1, 2] { tab.finger_up(finger: finger) }
  } else {
    tab.point_at(css(".easel"), at.x, at.y)
    tab.double_click(css(".easel"))
  }

  wait(1s)
  expect tab.bounding_box(css(".plate")).width > 1.5 * width
}

fn prompt(tab: BrowserTab) -> List<Text> { tab.texts(css(".star-prompt p")) }

fn is_waiting(tab: BrowserTab) -> Bool {
  expect tab.count(css(".marked")) == min(1, prompt(tab).size)
  tab.count(css(".marked")) == 1
}

fn facts(tab: BrowserTab, figure: Figure) -> List<Text> {
  tab.texts(css(".leaves .constellation[data-figure={figure.slug()}] .facts p"))
}

fn printed(tab: BrowserTab, selector: Str) -> List<Text> {
  tab.set_printing(true)
  texts = tab.texts(css(selector))
  tab.set_printing(false)
  texts
}

fn is_on(tab: BrowserTab, figure: Figure, name: Str) -> Bool {
  stars_of(tab, figure).any(at => distance(at, star(name).point()) < 0.1)
}

const asks_for_bill = "Choose a star for the tip of the bill."

fn waiting_for_bill() -> BrowserTab {
  tab = open_wide()
  pick(tab, "The Duck")
  click_stars(tab, ["15 Anatis"])
  expect prompt(tab) == [asks_for_bill] and is_waiting(tab)
  tab
}

fn move_the_head(tab: BrowserTab) {
  pick(tab, "The Serpent")
  zoom_in_on(tab, "26 Anguis")
  click_stars(tab, ["26 Anguis"])
  expect prompt(tab) == ["Choose a star for the head."]
  at = star("26 Anguis").point()
  expect tab.attribute(css(".south .marked"), "transform")
    == "translate({at.x.round_to(1)} {at.y.round_to(1)})"
  click_stars(tab, ["1 Anguis"])
}

test "the Serpent's head moves to the great star, and the card and the index follow" {
  set_time_limit(2m)
  tab = open_wide()
  others = opening_atlas().fits.map(fit => fit.figure).filter(figure => figure != :serpent)
  (places, serpent) = (others.map(figure => stars_of(tab, figure)), stars_of(tab, :serpent))
  expect facts(tab, :serpent) == ["Anguis · Southern · 155 stars", "Bent 4.9% of 18%"]
  expect facts(tab, :egg)[0] == "Ovum · Southern · 85 stars"
  move_the_head(tab)
  expect tab.texts(css(".inspector .facts p"))
    == ["Anguis · Southern · 164 stars", "Bent 5.7% of 18%"]
  expect not is_waiting(tab) and facts(tab, :egg)[0] == "Ovum · Southern · 79 stars"
  expect others.size == 13 and others.map(figure => stars_of(tab, figure)) == places
  expect is_on(tab, :serpent, "1 Anguis") and stars_of(tab, :serpent)[1..] == serpent[1..]
  expect printed(tab, ".chapter[data-figure=serpent] ul li")[0] == "1 Anguis the head"
  rows = printed(tab, ".chapter ol li").map(row => Text(row.cut(' ').1 else ""))
  expect rows.size == 1947 and Set.of(rows).size == 1947
  tab.click("Star index")
  tab.type(css("input[type=search]"), "1 Anguis")
  wait(1s)
  expect tab.texts(css(".star-index tbody tr"))
    .has("1 Anguis The Serpent 0.26 347.9° 50.7° S the head")
}

// The southern figures, borders and numbers.
fn southern_sky(tab: BrowserTab) -> (List<Point>, List<List<Point>>, List<Text>) {
  (stars_of(tab, :serpent), drawn_runs(tab, ".south .frontiers"), printed(tab, ".chapter li"))
}

test "choosing a star is one step of Undo, and comes back in a reload, another tab and a link" {
  set_time_limit(2m)
  (tab, already_open) = (open_wide(), open_tab("/"))
  before = southern_sky(tab)
  move_the_head(tab)
  after = southern_sky(tab)
  expect after.0 != before.0 and after.1 != before.1 and after.2 != before.2
  tab.click("Undo")
  expect southern_sky(tab) == before and tab.is_disabled("Undo")
  tab.click("Redo")
  expect southern_sky(tab) == after
  friend = open_tab(link_from(tab), browser: "friend")
  tab.reload()
  for other in [tab, already_open, open_tab("/"), friend] {
    expect is_on(other, :serpent, "1 Anguis") and southern_sky(other) == after
  }
}

test "the Duck's bill and then its tail move, and Undo takes back only the tail" {
  set_time_limit(2m)
  tab = waiting_for_bill()
  click_stars(tab, ["6 Anatis"])
  expect facts(tab, :duck)[1] == "Bent 12.6% of 18%"
  click_stars(tab, ["24 Anatis"])
  expect prompt(tab) == ["Choose a star for the tip of the tail."]
  click_stars(tab, ["12 Anatis"])
  expect facts(tab, :duck) == ["Anas · Northern · 117 stars", "Bent 15.1% of 18%"]
  expect facts(tab, :hare)[0] == "Lepus · Northern · 113 stars"
  parts = printed(tab, ".chapter[data-figure=duck] ul li")
  expect parts.has("6 Anatis the tip of the bill") and parts.has("12 Anatis the tip of the tail")
  tab.click("Undo")
  expect is_on(tab, :duck, "6 Anatis") and is_on(tab, :duck, "24 Anatis")
}

test "on a phone, the Owl's ear moves by touch, and no star's number changes" {
  set_time_limit(2m)
  tab = open_blank_tab()
  tab.add_touch_screen()
  tab.resize(390, 844)
  tab.visit("/")
  numbers = printed(tab, ".chapter ol li")
  expect facts(tab, :owl)[1] == "Bent 11.5% of 18%"
  click_stars(tab, ["12 Noctuae"], hand: :finger)
  expect tab.value(css(".inspector input")) == "The Owl" and not is_waiting(tab)
  zoom_in_on(tab, "15 Noctuae", hand: :finger)
  click_stars(tab, ["15 Noctuae"], hand: :finger)
  expect prompt(tab) == ["Choose a star for the near ear."]
  expect not tab.overflows_horizontally(css("html, .inspector"))
  click_stars(tab, ["3 Noctuae"], hand: :finger)
  expect is_on(tab, :owl, "3 Noctuae") and facts(tab, :owl)[1] == "Bent 11.0% of 18%"
  expect printed(tab, ".chapter ol li") == numbers
}

test "bare sky goes on waiting, and Escape, Cancel or the marked star ends the wait" {
  set_time_limit(2m)
  tab = waiting_for_bill()
  press_at(tab, place_in(tab, :north, Hemisphere.north.project(259.0, 2.2)))
  expect prompt(tab) == [asks_for_bill, "There’s no bright star near that spot."]
  match each("escape", "cancel", "star") {
    "escape" => tab.press("escape")
    "cancel" => tab.click("Cancel")
    else => click_stars(tab, ["15 Anatis"])
  }

  expect not is_waiting(tab) and tab.value(css(".inspector input")) == "The Duck"
  expect tab.is_disabled("Undo") and tab.stored(:local, "atlas") is none
  tab.press("escape")
  expect tab.count(css(".inspector")) == 0
}

test "putting another figure away ends the wait" {
  set_time_limit(2m)
  tab = waiting_for_bill()
  duck = stars_of(tab, :duck)
  tab.click("Egg")
  expect not is_waiting(tab)
  click_stars(tab, ["6 Anatis"])
  expect stars_of(tab, :duck) == duck
}

test "a double click zooms, wherever it falls, and leaves the wait as it was" {
  set_time_limit(2m)
  tab = waiting_for_bill()
  for name in ["6 Anatis", "15 Anatis", "24 Anatis"] {
    zoom_in_on(tab, name)
    expect prompt(tab) == [asks_for_bill] and tab.is_disabled("Undo")
    tab.click("Show all")
    wait(1s)
  }

  tab.press("escape")
  zoom_in_on(tab, "15 Anatis")
  expect not is_waiting(tab) and tab.value(css(".inspector input")) == "The Duck"
}

test "a star is taken only once it's too late for the frame to hear a double click" {
  var pair = gestures.Taps.new()
  _ = pair.is_double(PointerEvent { time_stamp: 1000.0 })
  expect not pair.is_double(PointerEvent { time_stamp: 1001.0 + F64(double_click_time.ms()) })
}

test "a click that's hard on the heels of a choice doesn't lose it" {
  set_time_limit(2m)
  tab = waiting_for_bill()
  for name in ["6 Anatis", "24 Anatis"] { click_easel(tab, place_of(tab, star(name))) }
  wait(1s)
  expect is_on(tab, :duck, "6 Anatis") and prompt(tab) == ["Choose a star for the tip of the tail."]
}

test "she can pan while the page waits, and a drag that ends on a star doesn't choose it" {
  set_time_limit(2m)
  tab = waiting_for_bill()
  zoom_in_on(tab, "15 Anatis")
  from = place_of(tab, star("6 Anatis"))
  tab.point_at(css(".easel"), from.x, from.y)
  tab.pointer_down()
  tab.point_at(css(".easel"), from.x + 30.0, from.y + 90.0)
  wait(500ms)
  tab.pointer_up()
  wait(1s)
  expect distance(place_of(tab, star("6 Anatis")), from) > 80.0
  expect prompt(tab) == [asks_for_bill] and tab.is_disabled("Undo")
  click_stars(tab, ["6 Anatis"])
  expect is_on(tab, :duck, "6 Anatis")
}

test "each star that can't be taken is refused with its reason, and the page goes on waiting" {
  set_time_limit(2m)
  tab = open_wide()
  tab.type("Name for The Egg", "Humpty")
  pick(tab, "The Serpent")
  click_stars(tab, ["26 Anguis"])
  for (name, reason) in [
    ("1 Ovi", "would take it too near Humpty."),
    ("48 Vulpis", "would bend it 93.8%, and the limit is 18%."),
    ("6 Anatis", "is in the other hemisphere."),
    ("15 Anatis", "is already the tip of the bill of The Duck."),
    ("9 Anguis", "is already the second coil of The Serpent."),
  ] {
    click_stars(tab, [name])
    expect prompt(tab) == ["Choose a star for the head.", "{name} {reason}"]
  }

  pick(tab, "The Key")
  click_stars(tab, ["3 Clavis", "7 Clavis"])
  expect prompt(tab)[1] == "7 Clavis would take it over the rim." and tab.is_disabled("Undo")
}

test "the card says that she can choose, but a locked figure keeps its stars until it's unlocked" {
  set_time_limit(2m)
  tab = open_wide()
  pick(tab, "The Duck")
  expect tab.texts(css(".star-hint")) == ["Click or tap a ringed star to choose another."]
  tab.click("Lock The Duck")
  expect tab.texts(css(".star-hint")) == ["Unlock it to choose its stars."]
  for name in ["15 Anatis", "6 Anatis"] {
    click_stars(tab, [name])
    expect prompt(tab) == [asks_for_bill, "The Duck is locked. Unlock it first."]
  }

  expect is_on(tab, :duck, "15 Anatis") and kept_atlas(tab).locked.has(:duck)
  tab.click(css(".inspector .lock"))
  click_stars(tab, ["15 Anatis", "6 Anatis"])
  expect is_on(tab, :duck, "6 Anatis")
}

test "the wait ends for good when the card closes or the atlas changes, here or in another tab" {
  set_time_limit(3m)
  tab = waiting_for_bill()
  other = open_tab("/")
  for step in ["Close", "Show The Fox on the chart", "Lock The Egg", "Undo", "Redo", "Harp"] {
    (if step == "Harp" { other } else { tab }).click(step)
    wait(1s)
    expect not is_waiting(tab)
    pick(tab, "The Duck")
    expect not is_waiting(tab)
    click_stars(tab, ["15 Anatis"])
    expect is_waiting(tab)
  }

  tab.type("Title", "Duck Soup")
  expect is_waiting(tab)
  tab.press("escape")
  expect not is_waiting(tab) and tab.is_visible(css(".inspector"))
}

test "a star that's about to be taken is dropped if another tab changes the atlas first" {
  set_time_limit(2m)
  tab = waiting_for_bill()
  click_easel(tab, place_of(tab, star("6 Anatis")))
  tab.store(:local, "atlas", json.encode(record_of(atlas_of([:duck]))))
  wait(1s)
  expect not is_waiting(tab) and kept_atlas(tab) == atlas_of([:duck])
}

test "while the page waits, the picked territory numbers just the stars that are bright enough" {
  set_time_limit(2m)
  tab = waiting_for_bill()
  ducks = catalog(opening_atlas()).filter(entry => entry.territory == :figure(:duck))
  expect tab.texts(css(".numbers.faint text")).last()
    == "{ducks.count(entry => entry.star.magnitude < 450)}"
  tab.press("escape")
  expect tab.texts(css(".numbers.faint text")).last() == "118"
}

test "neither the mark nor the prompt is printed" {
  set_time_limit(2m)
  tab = waiting_for_bill()
  click_stars(tab, ["1 Anguis"])
  parts = [".marked", ".tried", ".request", ".refusal"]
  expect parts.all(part => tab.is_visible(css(part)))
  tab.set_printing(true)
  expect not parts.any(part => tab.is_visible(css(part)))
}

test "other clicks pick a figure, or close its card, as they did" {
  set_time_limit(2m)
  tab = open_wide()
  for (name, picked) in [
    ("15 Anatis", "duck"),
    ("26 Anguis", "serpent"),
    ("1 Anguis", ""),
    ("6 Anatis", "duck"),
  ] {
    click_stars(tab, [name])
    expect not is_waiting(tab) and tab.count(css(".inspector")) == min(1, picked.size)
    expect picked.is_empty() or tab.attribute(css(".spotlit"), "data-figure") == picked
  }
}

test "a click reaches a star from 20 pixels away, at any zoom, and from off the sky" {
  set_time_limit(2m)
  tab = waiting_for_bill()
  bright = opening_atlas().sky.stars.filter(it => it.is_bright() and 1500 < it.longitude < 2100)
  edgemost = bright.min_by(it => if it.latitude < 0 { 900 } else { it.latitude })
    else panic("there are stars")
  for is_zoomed in [false, true] {
    if is_zoomed {
      at = place_of(tab, edgemost)
      tab.point_at(css(".easel"), at.x, at.y)
      tab.double_click(css(".easel"))
      wait(1s)
    }

    for (pixels, is_reached) in [(18.0, true), (22.0, false)] {
      press_at(tab, place_of(tab, edgemost) + edgemost.point() * pixels / edgemost.point().length())
      expect (prompt(tab)[1] != "There’s no bright star near that spot.") == is_reached
    }
  }
}

test "on a phone, a star that's in a padlock's reach can be had, and so can the padlock" {
  set_time_limit(2m)
  tab = open_tab("/")
  tab.resize(390, 844)
  click_stars(tab, ["15 Noctuae"], hand: :finger)
  expect tab.attribute("Lock The Owl", "aria-pressed") == "true"
  tab.click("Undo")
  click_stars(tab, ["12 Noctuae", "15 Noctuae"], hand: :finger)
  expect is_waiting(tab)
  tab.tap("Lock The Owl")
  expect tab.attribute("Lock The Owl", "aria-pressed") == "true" and not is_waiting(tab)
}

test "a point of her own figure moves too, and its drawing on the board is as it was" {
  set_time_limit(2m)
  atlas = with_own(atlas_of([]), [raven])
  from = atlas.fits[0].stars[4]
  to = atlas.sky.stars.first_where(it => {
    var trial = copy atlas
    star_choice.choose(edit trial, from, it) is none
  }) else panic("some star will do")

  tab = open_with(atlas)
  tab.resize(1440, 900)
  pick(tab, "The Raven")
  press_at(tab, place_of(tab, from))
  expect prompt(tab) == ["Choose a star for point 5."]
  press_at(tab, place_of(tab, to))
  tab.reload()
  expect kept_atlas(tab).fits[0].stars == atlas.fits[0].stars[..4] + [to]
  expect distance(stars_of(tab, :own(1))[4], to.point()) < 0.1 and kept_drawings(tab) == [raven]
}
