// Her own figure from the board to the sky and back, as she would go about it.
import test_tabs { BrowserTab, css, open_tab, wait }
import ./kit/figures { Figure, kit_figures }
import ./kit/samples { mark, raven, shrunk, staff }
import ./kit/sketching
import ./panels/hand { Hand, is_board_open }
import ./reading {
  asked, drawn_runs, encloses, kept_atlas, kept_drawings, distortion_of, open_with, stars_of,
}
import ./rules/finding
import ./rules/helpers { hers, with_own }
import ./rules/opening { opening_atlas }
import ./rules/plane { Point, distance }

with test_tabs

fn open_locked_raven() -> BrowserTab {
  tab = open_with(with_own(opening_atlas(), [raven]))
  tab.click("Lock The Raven")
  tab
}

fn newest(tab: BrowserTab) -> Figure {
  kept_atlas(tab).folio.kit().last() else panic("there's a kit")
}

fn is_locked(tab: BrowserTab, figure: Figure) -> Bool {
  tab.count(css(".tile[data-figure={figure.slug()}] .locked")) == 1
}

fn bent(tab: BrowserTab, figure: Figure) -> F64 {
  text = tab.texts(css(".constellation[data-figure={figure.slug()}] .distortion"))[0]
  text.replace("Bent ", "").cut('%').0.to_float() else panic("it's a number")
}

fn borders_and_numbers(tab: BrowserTab) -> (List<Text?>, List<Text>) {
  borders = ["north", "south"].map(side => tab.attribute(css(".{side} .frontiers"), "d"))
  (borders, tab.texts(css(".numbers text")))
}

fn drawn_ink(tab: BrowserTab, figure: Figure) -> List<Point> {
  path = ".plate .figure[data-figure={figure.slug()}] :is(.body, .line):not(.body ~ *)"
  drawn_runs(tab, path).flat_map(run => run)
}

test "the Raven joins fourteen locked figures, and has its chapter, all by touch on a phone" {
  set_time_limit(3m)
  var atlas = opening_atlas()
  for figure in kit_figures { atlas.lock(figure) }
  tab = open_with(atlas)
  tab.resize(390, 760)
  Hand.finger.draw(tab, raven)
  tab.tap("Save")
  expect tab.count(css("dialog")) == 0 and tab.is_visible("15 of 21 chosen")
  expect not tab.overflows_horizontally(css("html"))
  (figure, kept) = (newest(tab), kept_atlas(tab))
  expect stars_of(tab, figure).size == 5 and bent(tab, figure) <= 18.0
  expect kept.fits[..14] == atlas.fits and kept.locked == atlas.locked

  tab.set_printing(true)
  stars = tab.texts(css(".chapter ol li")).map(row => Text(row.cut(' ').1 else ""))
  expect stars.size == 1947 and Set.of(stars).size == 1947
  chapter = ".chapter:last-of-type"
  expect tab.texts(css("{chapter} h3")) == ["The Raven"] and tab.is_visible(css("{chapter} .body"))
  expect tab.is_visible(css(".plate .figure[data-figure={figure.slug()}] .hatching"))
  rows = tab.texts(css("{chapter} ol li")).map(row => row.words().list())
  expect rows.map(row => row[0].to_int()) == List.filled_by(rows.size, i => some(i + 1))
  expect rows.map(row => Text(row[1])) == rows.map(row => Text(row[1])).sorted()
  expect tab.texts(css("{chapter} ul li")).map(row => Text(row.cut(' ').1 else "")).sorted()
    == ["point 5", "the beak", "the crown", "the foot", "the tail"].map(part => "Corvus {part}")
}

test "a new tint and Latin name change only those, and an eye and a nudge keep its stars" {
  set_time_limit(3m)
  tab = open_locked_raven()
  tab.type("Distortion limit", "30")
  (stars, ink, chart) = (stars_of(tab, hers), drawn_ink(tab, hers), borders_and_numbers(tab))
  for button in ["Redraw The Raven", "Recolor", "rust"] { tab.click(button) }
  Hand.mouse.trace(tab, [mark(60, 60)])
  tab.type("Latin name", "Corax")
  tab.click("Save")
  expect (stars_of(tab, hers), drawn_ink(tab, hers), borders_and_numbers(tab))
    == (stars, ink, chart)
  expect tab.attribute(css(".plate .figure[data-figure=own-1] .body"), "style") is some(style)
    and style.contains(Tint.rust.color)
  expect tab.texts(css(".label[data-figure=own-1] .latin")) == ["Corax"] and is_locked(tab, hers)

  tab.click("Redraw The Raven")
  Hand.mouse.trace(tab, [mark(27, 27)])

  // The first nudge happens to leave the distortion at 5.6%, and the second takes it to 9.3%.
  for (from, to) in [(mark(50, 50), mark(51, 50)), (mark(51, 50), mark(51, 44))] {
    if not is_board_open(tab) { tab.click("Redraw The Raven") }
    tab.click("Key points")
    Hand.mouse.trace(tab, [from, to])
    tab.click("Save")
    expect tab.count(css("dialog")) == 0 and is_locked(tab, hers) and stars_of(tab, hers) == stars
    keys = kept_drawings(tab)[0].keys.map(key => sketching.place_of(key.at))
    expect distance(keys[4], sketching.place_of(to)) < 4.0
    expect bent(tab, hers).is_near(distortion_of(keys, stars), 0.2)
  }

  tab.click("Star index")
  tab.type(css("input[type=search]"), "corax beak")
  wait(1s)
  expect tab.texts(css(".star-index tbody td:first-child")) is [name] and name.ends_with(" Corax")
}

test "a key point that can't keep its star asks about the lock, and Cancel returns to the board" {
  set_time_limit(3m)
  tab = open_locked_raven()
  (stars, ink, before) = (stars_of(tab, hers), drawn_ink(tab, hers), kept_atlas(tab))
  for button in ["Redraw The Raven", "Key points"] { tab.click(button) }
  Hand.mouse.trace(
    tab,
    if each(true, false) { [mark(5, 30), mark(90, 10)] } else { [mark(70, 20)] },
  )
  links = drawn_runs(tab, ".slate .links")
  tab.click("Save")
  expect asked(tab) == "Redrawing it would unlock The Raven."
  if links[0].size == 5 { tab.click("Cancel") } else { tab.press("escape") }
  expect kept_atlas(tab) == before and is_locked(tab, hers) and stars_of(tab, hers) == stars
  expect drawn_runs(tab, ".slate .links") == links and tab.count(css("dialog")) == 1

  for button in ["Save", "Go ahead"] { tab.click(button) }
  expect not is_board_open(tab) and not is_locked(tab, hers) and kept_drawings(tab) != [raven]
  expect tab.texts(css(".tile:has(.unplaced)")) == ["Raven"] or bent(tab, hers) <= 18.0
  expect kept_atlas(tab).fits[..14] == opening_atlas().fits
  tab.click("Undo")
  expect kept_atlas(tab) == before and (stars_of(tab, hers), drawn_ink(tab, hers)) == (stars, ink)
  expect is_locked(tab, hers)
}

test "Undo brings back a deleted figure with its own words, even after another has been drawn" {
  set_time_limit(3m)
  opening = borders_and_numbers(open_tab("/", browser: "stranger"))
  tab = open_locked_raven()
  tab.type("Legend of The Raven", "She stole the sun.")
  before = kept_atlas(tab)
  tab.click("Delete The Raven")
  expect asked(tab) == "Its drawing, its name and its legend would go, and so would its lock."
  tab.click("Delete")
  expect tab.is_visible("14 of 20 chosen") and borders_and_numbers(tab) == opening
  tab.click("Undo")
  expect kept_atlas(tab) == before and tab.value("Legend of The Raven") == "She stole the sun."

  for button in ["Delete The Raven", "Delete"] { tab.click(button) }
  Hand.mouse.draw(tab, staff)
  tab.click("Save")
  expect tab.value("Legend of The Staff") == "" and tab.value("Name for The Staff") == "The Staff"
  expect not is_locked(tab, newest(tab)) and not tab.has_text(css("body"), "Raven")
  tab.type("Legend of The Staff", "She leaned on it.")
  for button in ["Undo", "Undo"] { tab.click(button) }
  expect kept_atlas(tab) == before and tab.value("Legend of The Raven") == "She stole the sun."
  for button in ["Redo", "Redo"] { tab.click(button) }
  expect tab.value("Legend of The Staff") == "She leaned on it."
}

test "the board has the name from the card, and Undo takes back only a name from the board" {
  set_time_limit(3m)
  tab = open_locked_raven()
  label = css(".label[data-figure=own-1] .name")
  tab.type("Name for The Raven", "Old Crow")
  tab.click("Redraw Old Crow")
  expect tab.value("Name") == "Old Crow"
  tab.type("Latin name", "Corax")
  tab.click("Save")
  tab.type("Name for The Raven", "Rook")
  tab.click("Undo")
  expect tab.texts(label) == ["Rook"] and kept_drawings(tab) == [raven]

  tab.click("Redraw Rook")
  tab.type("Name", "Jackdaw")
  tab.click("Save")
  expect tab.texts(label) == ["Jackdaw"] and tab.value("Name for Jackdaw") == "Jackdaw"
  tab.click("Undo")
  expect tab.texts(label) == ["Rook"]

  tab.click("Redraw Rook")
  tab.type("Name", "The Raven")
  tab.click("Save")
  expect tab.texts(label) == ["The Raven"]
  tab.click("Undo")
  expect tab.texts(label) == ["Rook"] and is_locked(tab, hers)
}

test "a straight line and a small drawing are both found, each inside its own borders" {
  set_time_limit(3m)
  var atlas = opening_atlas()
  for figure in kit_figures[1..] { finding.put_away(edit atlas, figure) }
  tab = open_with(atlas)
  for drawing in [staff, shrunk(raven)] {
    Hand.mouse.draw(tab, drawing)
    tab.click("Save")
  }

  for figure in kept_atlas(tab).folio.kit()[20..] {
    border = drawn_runs(tab, ".territory[data-figure={figure.slug()}] .wash")
    expect drawn_ink(tab, figure).all(at => encloses(border, at) and at.length() < 450.0)
  }

  stars = stars_of(tab, newest(tab))
  expect tab.count(css(".plate .figure")) == 3 and distance(stars[0], stars[2]) > 240.0
}

test "if another tab deletes the figure that's on the board, a save puts it back" {
  set_time_limit(2m)
  (tab, other) = (open_locked_raven(), open_tab("/"))
  tab.click("Redraw The Raven")
  tab.type("Latin name", "Corax")
  for button in ["Delete The Raven", "Delete"] { other.click(button) }
  Hand.mouse.draw(other, staff)
  other.click("Save")
  tab.click("Save")
  expect kept_drawings(other).map(drawing => drawing.latin) == ["Baculum", "Corax"]
  expect other.is_visible("16 of 22 chosen") and not is_board_open(tab)
}
