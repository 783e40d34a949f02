import codec
import random
import test_tabs { BrowserTab, css, open_tab, wait }
import ./kit/drawing { Drawing }
import ./kit/samples { doodle, mark, raven, stroke_through, well }
import ./panels/hand { Hand }
import ./reading { kept_atlas, kept_drawings, link_from, open_with, stars_of }
import ./rules/helpers { atlas_of, with_own }
import ./rules/opening { opening_atlas }
import ./rules/tale { Tale }

with test_tabs

fn storyteller() -> BrowserTab {
  tab = open_tab("/", browser: "storyteller")
  tab.click("Scatter a new sky")
  tab.type("Name for The Duck", "Ōdō")
  tab.click("Lock Ōdō")
  tab
}

test "a friend who opens the link has the same figures, locks and names, and can go on from there" {
  set_time_limit(2m)
  sender = storyteller()
  friend = open_tab(link_from(sender), browser: "friend")
  expect stars_of(friend, :duck) == stars_of(sender, :duck)
  expect friend.attribute("Lock Ōdō", "aria-pressed") == "true"
  friend.click("Harp")
  friend.reload()
  expect friend.is_visible("15 of 20 chosen") and not friend.is_visible("Replace mine")
}

test "a link replaces someone's own atlas only if they agree" {
  set_time_limit(2m)
  link = link_from(storyteller())
  friend = open_tab("/", browser: "friend")
  friend.type("Name for The Duck", "Mine")
  friend.visit(link)
  friend.click("Cancel")
  expect friend.value("Name for The Duck") == "Mine" and friend.value("Seed") == "first light"
  open_tab(link, browser: "friend").click("Replace mine")
  expect friend.value("Name for The Duck") == "Ōdō" and friend.value("Seed") != "first light"
}

test "a single lock is work enough to be asked about" {
  tab = open_tab("/")
  link = link_from(tab)
  tab.click("Lock The Egg")
  tab.visit(link)
  expect tab.is_visible("Replace mine")
}

test "a link that was cut short says so, and changes nothing" {
  tab = storyteller()
  seed = tab.value("Seed")
  tab.visit(link_from(tab).first_bytes(200))
  expect tab.is_visible("That link is damaged, or was cut short.") and tab.value("Seed") == seed
}

test "a link carries the title, the legends and the limit, and can't be undone into another tale" {
  set_time_limit(2m)
  sender = open_with(atlas_of([:duck], limit: 23))
  sender.type("Title", "Duck Soup")
  sender.type("Legend of The Duck", "She sneezed.")
  sender.click("Midnight")
  friend = open_tab("/", browser: "friend")
  friend.click("Lock The Egg")
  expect friend.is_enabled("Undo")
  friend.visit(link_from(sender))
  friend.click("Replace mine")
  expect ["Title", "Legend of The Duck", "Distortion limit"].map(label => friend.value(label))
    == ["Duck Soup", "She sneezed.", "23"]
  expect friend.attribute("Midnight", "aria-pressed") == "true" and friend.is_disabled("Undo")
}

test "opening a link to the atlas that's already open leaves Undo alone" {
  tab = open_with(atlas_of([:duck]))
  tab.click("Lock The Duck")
  tab.click("Scatter a new sky")
  tab.click("Go ahead")
  tab.visit(link_from(tab))
  expect tab.is_enabled("Undo")
  tab.click("Undo")
  expect tab.attribute("Lock The Duck", "aria-pressed") == "true"
}

test "a link with a title far longer than can be typed doesn't hang the page, then or later" {
  tale = Tale { title: "a ".repeat(100_000) }
  tab = open_tab("/#{Parcel { record: record_of(atlas_of([:duck])), tale }.pack()}")
  tab.reload()
  expect tab.texts(css(".cartouche .title")) == ["a a a a a a a a a a a", "a a a a a a a a a a a"]
}

fn question(tab: BrowserTab) -> Text { tab.texts(css(".confirm p")).join(" ") }

test "the question names her figures that a link would delete, by her names, chosen or not" {
  set_time_limit(2m)
  link = link_from(open_tab("/", browser: "friend"))
  tab = open_with(with_own(opening_atlas(), [raven, well()]))
  tab.type("Name for The Raven", "Old Thief")
  tab.click("Well")
  before = kept_atlas(tab)
  tab.visit(link)
  expect question(tab).contains("Old Thief and The Well will be lost for good.")
  tab.click("Cancel")
  expect kept_atlas(tab) == before and tab.texts(css(".own-tile .tile")) == ["Old Thief", "Well"]
  tab.visit(link)
  tab.click("Replace mine")
  expect kept_atlas(tab) == opening_atlas() and tab.is_visible("14 of 20 chosen")
}

test "it's headed by the link's title, and speaks of one drawing or of several" {
  set_time_limit(2m)
  sender = open_tab("/", browser: "friend")
  sender.type("Title", "Duck Soup")
  link = link_from(sender)
  expect sender.is_visible("Copied a link that holds this whole atlas.")
  tab = open_tab("/")
  Hand.mouse.draw(tab, raven)
  tab.click("Save")
  tab.visit(link)
  expect tab.texts(css(".confirm h2")) == ["Open “Duck Soup”?"]
  expect question(tab).contains("Your drawing of The Raven will be lost for good.")
  tab.click("Cancel")
  for (name, latin) in [("The Rook", "Frugilegus"), ("The Jay", "Garrulus")] {
    Hand.mouse.draw(tab, Drawing { ..raven, name, latin })
    tab.click("Save")
  }

  tab.visit(link)
  expect question(tab)
    .contains("Your drawings of The Raven, The Rook and The Jay will be lost for good.")
}

test "it says nothing of a figure that the link holds, until she adds a stroke to it" {
  set_time_limit(2m)
  tab = open_with(with_own(opening_atlas(), [raven]))
  link = link_from(tab)
  tab.click("Lock The Duck")
  tab.visit(link)
  expect question(tab)
    == "It will take the place of your own atlas, with its names and legends. "
      + "To keep yours, cancel and copy a link to it first."
  wait(10s)  // The notice about the copied link would cover Save.
  for button in ["Cancel", "Redraw The Raven"] { tab.click(button) }
  Hand.mouse.trace(tab, [mark(40, 50), mark(70, 60)])
  tab.click("Save")
  tab.visit(link)
  expect question(tab).contains("The Raven will be lost for good.")
}

type Difference = same | naming | missing | stroke | tint | key | part | name | latin

fn altered(take drawing: Drawing, difference: Difference) -> Drawing? {
  match difference {
    :same => {}
    :naming => drawing.naming = 1
    :missing => return none
    :stroke => drawing.strokes[0].marks.push(mark(1, 1))
    :tint => drawing.strokes[0].tint = :plum
    :key => drawing.keys.swap(0, 1)
    :part => drawing.keys[0].part = "the nose"
    :name => drawing.name += "a"
    :latin => drawing.latin += "a"
  }

  drawing
}

// The link's figures are in another order, so an id that's in both may be for different drawings.
test "whatever a link holds, the question names just the drawings that Replace mine takes away" {
  set_time_limit(2m)
  var rng = random.new(each(0..4))
  hers = List.filled_by(8, _ => doodle(100 + rng.below(900)))
  var differences = Difference.all.map(it => it)
  rng.shuffle(edit differences)
  var theirs = List.filled_by(8, i => altered(hers[i], differences[i])).filter_map(it => it)
  rng.shuffle(edit theirs)
  tab = open_with(with_own(atlas_of([:duck]), hers))
  record = record_of(with_own(atlas_of([]), theirs))
  tab.visit("/#{Parcel { record, tale: Tale {} }.pack()}")
  named = hers.filter(drawing => question(tab).contains(drawing.name))
  tab.click("Replace mine")
  left = kept_drawings(tab).map(drawing => Drawing { ..drawing, naming: 0 })
  expect named.map(it => it.name) == hers.filter(it => not left.has(it)).map(it => it.name)
}

// Eight figures of 60 strokes each, no two alike.
fn full_folio() -> List<Drawing> {
  List.filled_by(8, n => {
    feathers = List.filled_by(59, i => stroke_through([(28 + i, 48 + n), (26 + i, 56 + n)]))
    Drawing { ..raven, name: "Raven {n}", latin: "Corvus {n}", strokes: raven.strokes + feathers }
  })
}

// Her drawings, words, places, locks and star numbers, as the page shows them.
fn sight_of(tab: BrowserTab) -> List<List<Text>> {
  [
    tab.texts(css(".tile[aria-pressed=true]")),
    tab.texts(css(".tile:has(.locked)")),
    tab.texts(css(".constellation .facts, .label, .numbers text")),
    [tab.value("Legend of Raven 0")],
    List.filled_by(8, n => {
      tab.attribute(css(".tile[data-figure=own-{n + 1}] .engraving path:last-child"), "d") else ""
    }),
    ["north", "south"].map(side => tab.attribute(css(".{side} .frontiers"), "d") else ""),
  ]
}

test "eight full figures come back from a reload, another tab and a link, chosen or not" {
  set_time_limit(3m)
  tab = open_with(with_own(opening_atlas(), full_folio()))
  tab.type("Legend of Raven 0", "She stole the sun.")
  for button in ["Lock Raven 0", "Raven 1"] { tab.click(button) }
  (atlas, sight) = (kept_atlas(tab), sight_of(tab))
  expect atlas.folio.drawings.values().map(it => it.value) == full_folio()
  expect sight[1] == ["Raven 0"]
    and Set.of(sight[4]).size == 8
    and tab.is_visible("21 of 28 chosen")
  friend = open_tab(link_from(tab), browser: "friend")
  tab.reload()
  for it in [tab, open_tab("/"), friend] { expect sight_of(it) == sight }
  expect kept_atlas(friend) == atlas
}

test "a link with a figure that the board would refuse is damaged, and changes nothing" {
  set_time_limit(2m)
  tab = open_with(with_own(atlas_of([:duck]), [raven]))
  whole = codec.from_base64(link_from(tab)[2..])?.utf8_lossy() else panic("it's a link")
  (sound, faulty) = each(
    (`,{"at":[500,850],"part":"the foot"},{"at":[500,500],"part":""}`, ""),
    ("Corvus", "GALLI"),
    ("[950,600]", "[1950,600]"),
  )
  expect whole.contains(sound)
  saved = tab.stored(:local, "atlas")
  tab.visit("/#{codec.base64_url(whole.replace(sound, faulty))}")
  expect tab.is_visible("That link is damaged, or was cut short.") and tab.count(css("dialog")) == 0
  expect tab.stored(:local, "atlas") == saved
}
