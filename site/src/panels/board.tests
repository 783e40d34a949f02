import codec
import json
import test_tabs { BrowserTab, css, open_tab }
import ../kit/drawing { Drawing, Mark, squared_distance }
import ../kit/samples { key_at, mark, raven, staff, stroke_through }
import ../reading { kept_drawings, open_with, stars_of }
import ../rules/helpers { atlas_of, with_own }
import ../rules/plane { distance }
import ../rules/record { record_of }
import ./hand { Hand, is_board_open, refusals }

with test_tabs

fn open_raven(drawing: Drawing = raven) -> BrowserTab {
  tab = open_with(with_own(atlas_of([]), [drawing]))
  tab.click("Redraw The Raven")
  tab
}

// A pointer is only good to a pixel.
fn are_near(a: [Mark], b: [Mark]) -> Bool {
  a.size == b.size and every i, at in a { squared_distance(at, b[i]) <= 18 }
}

test "what's drawn, by mouse or by finger, is what's saved" {
  set_time_limit(2m)
  (hand, width) = each((Hand.mouse, 1280), (Hand.finger, 390))
  tab = open_with(atlas_of([]))
  tab.resize(width, 760)
  strokes = raven.strokes + [stroke_through([(27, 27)]), stroke_through([(40, 50), (70, 60)])]
  hand.draw(tab, Drawing { ..raven, name: " The Raven ", strokes })
  expect not tab.overflows_horizontally(css(".board-body"))
  hand.press(tab, "Save")
  [saved] = kept_drawings(tab) else panic("there's one")
  expect (saved.name, saved.latin) == ("The Raven", "Corvus") and not is_board_open(tab)
  expect saved.strokes.map(stroke => stroke.tint) == [:indigo, none, none]
  expect every i, stroke in strokes { are_near(saved.strokes[i].marks, stroke.marks) }
  expect saved.keys.map(key => key.part) == raven.keys.map(key => key.part)
  expect are_near(saved.keys.map(key => key.at), raven.keys.map(key => key.at))
}

test "any stroke can be rubbed out or recolored, and any key point moved or removed" {
  set_time_limit(2m)
  wing = stroke_through([(50, 55), (70, 60), (50, 70)], tint: :rose)
  tab = open_raven(Drawing { ..raven, strokes: staff.strokes + raven.strokes + [wing] })
  tab.click("Rub out")
  Hand.mouse.trace(tab, [mark(51, 10)])
  for button in ["Recolor", "moss"] { tab.click(button) }
  Hand.mouse.trace(tab, [mark(55, 61)])
  tab.click("Key points")
  Hand.mouse.trace(tab, [mark(54, 50), mark(54, 40)])
  tab.finger_down(css(".slate"), 950.0, 600.0)
  tab.finger_move(css(".slate"), 1200.0, 600.0)
  tab.finger_up()
  tab.click("Remove point 2")
  expect tab.value("What point 2 is") == "the tail"
  tab.click("Save")
  saved = kept_drawings(tab)[0]
  expect saved.strokes
    == raven.strokes + [stroke_through([(50, 55), (70, 60), (50, 70)], tint: :moss)]
  expect are_near(saved.keys.map(key => key.at), [
    mark(5, 30), mark(100, 60), mark(50, 85), mark(50, 40),
  ])
}

test "a second finger doesn't disturb the first one's stroke" {
  tab = open_raven()
  tab.finger_down(css(".slate"), 100.0, 900.0)
  tab.finger_down(css(".slate"), 900.0, 100.0, finger: 2)
  tab.finger_move(css(".slate"), 800.0, 100.0, finger: 2)
  tab.finger_up(finger: 2)
  tab.finger_move(css(".slate"), 300.0, 900.0)
  tab.finger_up()
  tab.click("Save")
  strokes = kept_drawings(tab)[0].strokes
  expect strokes.size == 2 and are_near(strokes[1].marks, [(100, 900), (300, 900)])
}

const taken = "Other stars go by that Latin name. Choose another."

const refused: List<(Drawing, Text)> = [
  (Drawing { ..raven, keys: raven.keys[..3] }, "Mark 4 to 8 key points."),
  (
    Drawing { ..raven, keys: raven.keys + [key_at(53, 50)] },
    "Key points 5 and 6 are too close. Keep them a twentieth of the board apart.",
  ),
  (Drawing { ..raven, strokes: [] }, "Draw at least one stroke."),
  (Drawing { ..raven, name: "  " }, "Give it a name."),
  (Drawing { ..raven, latin: "" }, "Give it a Latin name. Any word will do."),
  (Drawing { ..raven, latin: "anatis" }, taken),
  (Drawing { ..raven, latin: "Galli" }, taken),
  (Drawing { ..raven, latin: "Boreae" }, taken),
]

test "a refusal gives its reason and keeps her work, and the atlas and Undo are as they were" {
  set_time_limit(2m)
  (drawing, reason) = refused[each(0..refused.size)]
  tab = open_tab("/")
  Hand.mouse.draw(tab, drawing)
  tab.click("Save")
  expect refusals(tab) == [reason] and tab.value("Latin name") == drawing.latin
  expect tab.count(css(".key-point")) == drawing.keys.size
  expect tab.count(css(".slate .body")) == drawing.strokes.size
  expect tab.stored(:local, "atlas") is none
    and tab.count(css(".toolbar [aria-label=Undo]:disabled")) == 1
}

test "characters that print nothing don't make a name new, or fill a blank one" {
  set_time_limit(2m)
  tab = open_with(atlas_of([]))
  Hand.mouse.draw(tab, raven)
  for (name, latin, reason) in [
    ("The Raven", "Ana\u{ad}tis", taken),
    ("The Raven", "Ana\u{200b}tis", taken),
    ("The Raven", "\u{200b}", "Give it a Latin name. Any word will do."),
    ("\u{200b}", "Corvus", "Give it a name."),
  ] {
    tab.type("Name", name)
    tab.type("Latin name", latin)
    tab.click("Save")
    expect refusals(tab) == [reason] and kept_drawings(tab) == []
    expect tab.count(css(".key-point")) == 5 and tab.count(css(".slate .body")) == 1
  }

  tab.type("Name", "The Raven")
  tab.type("Latin name", "Cor\u{ad}vus")
  tab.click("Save")
  Hand.mouse.draw(tab, Drawing { ..staff, latin: "Corvus" })
  tab.click("Save")
  expect refusals(tab) == [taken] and kept_drawings(tab).map(it => it.latin) == ["Cor\u{ad}vus"]
}

// Opens an atlas or a link from before such names were refused, with one of the Raven's replaced.
fn open_old_raven(is_link: Bool, name: Str, replacement: Str) -> BrowserTab {
  atlas = with_own(atlas_of([:duck]), [raven])
  record = json.encode(record_of(atlas)).replace(name, replacement)
  link = codec.base64_url(`{"tale":{},"record":` + record + "}")
  tab = open_tab(if is_link { "/#{link}" } else { "/" })
  if not is_link { tab.store(:local, "atlas", record) }
  tab.reload()
  stars = atlas.fit_of(:own(1))?.points() else panic("there's a raven")
  expect every i, star in stars { distance(stars_of(tab, :own(1))[i], star) < 0.1 }
  tab
}

test "an older atlas or link with such a Latin name opens, and the board asks for another" {
  set_time_limit(2m)
  tab = open_old_raven(each(true, false), "Corvus", "Ana\u{ad}tis")
  for button in ["Redraw The Raven", "Save"] { tab.click(button) }
  expect refusals(tab) == [taken]
  tab.type("Latin name", "Corvus")
  tab.click("Save")
  expect not is_board_open(tab) and kept_drawings(tab) == [raven]
}

test "an older figure whose name prints nothing can be saved under the name from its card" {
  set_time_limit(2m)
  tab = open_old_raven(false, "The Raven", "\u{200b}")
  for button in [css(".own-tile .ghost:nth-of-type(2)"), "Save"] { tab.click(button) }
  expect refusals(tab) == ["Give it a name."]
  tab.click("Close the board")
  tab.type(css("[data-figure=own-1] input.name"), "Old Thief")
  for button in ["Redraw Old Thief", "Save"] { tab.click(button) }
  expect not is_board_open(tab) and kept_drawings(tab)[0].name == "Old Thief"
}

test "a sixth key point that's far enough off is accepted, and a ninth is turned down" {
  set_time_limit(2m)
  tab = open_raven()
  tab.click("Key points")
  for at in [mark(56, 50), mark(10, 90), mark(90, 90)] { Hand.finger.trace(tab, [at]) }
  expect refusals(tab) == []
  Hand.finger.trace(tab, [mark(90, 10)])
  expect refusals(tab) == ["A figure holds 8 key points. Remove one to mark another."]
  tab.click("Save")
  expect kept_drawings(tab)[0].keys.size == 8
}

test "a 61st stroke is turned down" {
  set_time_limit(2m)
  tab = open_raven(Drawing { ..raven, strokes: List.filled(59, staff.strokes[0]) })
  Hand.mouse.trace(tab, [mark(10, 90), mark(20, 90)])
  expect refusals(tab) == [] and tab.is_visible("60 of 60 strokes")
  Hand.mouse.trace(tab, [mark(10, 80), mark(20, 80)])
  expect refusals(tab) == ["A figure holds 60 strokes. Rub one out to draw another."]
  tab.click("Save")
  expect kept_drawings(tab)[0].strokes.size == 60
}

test "a stroke that reaches its limit ends there, and the page says so" {
  set_time_limit(3m)
  tab = open_raven()
  Hand.mouse.trace(tab, List.filled_by(203, i => (100 + 4 * i, 850 + 100 * (i % 2))))
  expect refusals(tab) == ["A stroke holds 200 points, so that one ends there. Go on with another."]
  tab.click("Save")
  expect kept_drawings(tab)[0].strokes.map(stroke => stroke.marks.size) == [6, 200]
}

test "a ninth figure is turned down, even if another tab drew the eighth meanwhile" {
  set_time_limit(2m)
  eight = List.filled_by(8, i => Drawing { ..staff, latin: "Baculum {i}" })
  reason = "An atlas holds 8 figures of your own. Delete one to draw another."
  tab = open_with(with_own(atlas_of([]), eight[..7]))
  Hand.mouse.draw(tab, raven)
  other = open_tab("/")
  Hand.mouse.draw(other, eight[7])
  other.click("Save")
  other.click("Draw a figure")
  expect other.is_visible(reason) and not is_board_open(other)
  tab.click("Save")
  expect refusals(tab) == [reason]
    and kept_drawings(tab).map(it => it.latin) == eight.map(it => it.latin)
}

test "each text holds 28 letters, and the page says so" {
  set_time_limit(2m)
  tab = open_raven()
  for (label, noun) in [
    ("Name", "name"), ("Latin name", "Latin name"), ("What point 5 is", "key point’s name"),
  ] {
    tab.press_in(label, "ctrl+a")
    tab.paste(label, "{"é".repeat(27)}🐦!")
    expect tab.value(label) == "{"é".repeat(27)}🐦"
    expect tab.has_text(css(".toasts"), "A {noun} holds 28 letters")
  }

  tab.press_in("Save", "enter")
  expect kept_drawings(tab)[0].name.char_count() == 28
}

test "closing the board asks first, but only if there's unsaved work on it" {
  tab = open_raven()
  tab.press("escape")
  expect not is_board_open(tab)
  tab.click("Redraw The Raven")
  tab.type("Latin name", "Corax")
  if each(true, false) { tab.press("escape") } else { tab.click("Close the board") }
  expect tab.is_visible("Close the board without saving?")
  tab.click("Keep drawing")
  expect tab.value("Latin name") == "Corax"
  for button in ["Close the board", "Discard"] { tab.click(button) }
  expect not is_board_open(tab) and kept_drawings(tab) == [raven]
  tab.click("Draw a figure")
  expect tab.value("Latin name") == "" and tab.count(css(".key-point")) == 0
}

test "no run of Escapes loses her work" {
  set_time_limit(2m)
  tab = open_raven()
  Hand.mouse.trace(tab, [mark(10, 90), mark(20, 90)])
  for _ in 0..5 { tab.press("escape") }
  tab.click("Keep drawing")
  expect tab.is_visible("2 of 60 strokes")
  tab.click("Save")
  expect kept_drawings(tab)[0].strokes.size == 2
}

test "the browser asks before a reload loses her work" {
  tab = open_raven()
  tab.reload()
  tab.click("Redraw The Raven")
  tab.type("Latin name", "Corax")
  expect tab.browser_messages() == []
  tab.reload()
  expect tab.browser_messages() == ["Leave site?"]
}

test "the whole square and the Save button are in view on any screen" {
  set_time_limit(2m)
  tab = open_raven()
  for (width, height) in [
    (320, 568), (390, 760), (667, 375), (740, 360), (800, 1100), (1280, 620),
  ] {
    tab.resize(width, height)
    (slate, save) = (tab.bounding_box(css(".slate")), tab.bounding_box("Save"))
    expect slate.width > 240.0 and slate.width.is_near(slate.height, 0.5)
    expect slate.x >= 0.0 and slate.y + slate.height <= tab.bounding_box(css(".board > footer")).y
    expect save.x + save.width <= F64(width) and save.y + save.height <= F64(height)
    expect not tab.overflows_horizontally(css(".board-body"))
  }
}
