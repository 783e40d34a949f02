import test_tabs { BrowserTab, css, open_tab }
import ../kit/figures { Figure, kit_figures }
import ../reading { asked, link_from, open_with, placed_figures, stars_of }
import ../rules/helpers { atlas_of }
import ../rules/opening { opening_atlas }
import ../rules/plane { Point }

with test_tabs

fn open_all_locked() -> BrowserTab {
  var atlas = opening_atlas()
  for figure in kit_figures { atlas.lock(figure) }
  open_with(atlas)
}

fn open_locked_duck() -> BrowserTab {
  tab = open_with(atlas_of([:duck, :egg]))
  tab.click("Lock The Duck")
  tab
}

fn locked_places(tab: BrowserTab) -> List<(Figure, List<Point>)> {
  locked = kit_figures.filter(it => tab.count(css(".tile[data-figure={it.slug()}] .locked")) == 1)
  locked.map(figure => (figure, stars_of(tab, figure)))
}

type Refusal = cancel | escape | reload

test "a thinner sky asks about just the locks that it would cost, and a refusal loses none" {
  set_time_limit(2m)
  tab = open_all_locked()
  (places, saved) = (locked_places(tab), tab.stored(:local, "atlas"))
  tab.type("Density", "1300")
  expect asked(tab) == "A density of 1,300 would unlock The Tortoise, The Serpent and The Whale."
  expect tab.stored(:local, "atlas") == saved
  match each(Refusal.cancel, :escape, :reload) {
    :cancel => tab.click("Cancel")
    :escape => tab.press("escape")
    :reload => tab.reload()
  }

  expect asked(tab) is none and tab.value("Density") == "1400" and tab.is_disabled("Undo")
  expect places.size == 14 and locked_places(tab) == places
  expect tab.stored(:local, "atlas") == saved
}

test "the question's heading counts the locks that would be lost" {
  set_time_limit(2m)
  tab = open_all_locked()
  tab.type("Density", "1300")
  expect tab.texts(css(".confirm h2")) == ["Lose 3 locks?"]
  tab.click("Cancel")
  tab.type("Distortion limit", "15")
  expect tab.texts(css(".confirm h2")) == ["Lose 1 lock?"]
}

test "a stricter limit asks by her own name for the figure, and agreeing is one step of Undo" {
  set_time_limit(2m)
  tab = open_all_locked()
  places = locked_places(tab)
  tab.type("Name for The Boat", "The Ferry")
  tab.type("Distortion limit", "15")
  expect asked(tab) == "A limit of 15% would unlock The Ferry."
  tab.click("Go ahead")
  expect asked(tab) is none and tab.value("Distortion limit") == "15"
  expect tab.count(css(".toast")) == 0
  expect locked_places(tab) == places.filter(place => place.0 != :boat)
  tab.click("Undo")
  expect tab.value("Distortion limit") == "18" and locked_places(tab) == places
  expect tab.is_disabled("Undo")
}

test "with only the Duck locked, only the dice and its own tile ask" {
  set_time_limit(2m)
  tab = open_tab("/")
  tab.click("Lock The Duck")
  settings = [("Density", "1300"), ("Distortion limit", "15"), ("Tilt of the milky band", "10")]
  for (label, value) in settings {
    tab.type(label, value)
    expect asked(tab) is none and tab.value(label) == value
  }

  tab.click("Egg")
  expect asked(tab) is none
  tab.click("Scatter a new sky")
  expect asked(tab) == "A new seed would unlock The Duck."
  tab.press("escape")
  expect tab.value("Seed") == "first light"
  tab.click("Duck")
  expect asked(tab) == "Putting it away would unlock The Duck."
  tab.click("Go ahead")
  expect not placed_figures(tab).has(:duck) and tab.is_visible("12 of 20 chosen")
}

test "a typed seed asks, and a refusal puts the field back and leaves Undo and Redo alone" {
  tab = open_locked_duck()
  for button in ["Lock The Egg", "Undo"] { tab.click(button) }
  tab.type("Seed", "old pond")
  tab.press("enter")
  expect asked(tab) == "A new seed would unlock The Duck." and tab.is_focused("Cancel")
  tab.click("Cancel")
  expect tab.value("Seed") == "first light"
  tab.click("Redo")
  expect locked_places(tab).size == 2
  for button in ["Undo", "Undo"] { tab.click(button) }
  expect locked_places(tab).is_empty() and tab.is_disabled("Undo") and asked(tab) is none
  tab.click("Redo")
  tab.type("Seed", "old pond")
  tab.press("enter")
  tab.click("Go ahead")
  tab.reload()
  expect tab.value("Seed") == "old pond" and locked_places(tab).is_empty()
}

test "the question follows another tab's names, and is dropped when that changes the atlas" {
  first = open_locked_duck()
  second = open_tab("/")
  first.click("Scatter a new sky")
  second.type("Name for The Duck", "Old Mother")
  expect asked(first) == "A new seed would unlock Old Mother."
  second.click("Lock The Egg")
  expect asked(first) is none and locked_places(first).size == 2
  second.click("Undo")
  expect asked(first) is none and first.value("Seed") == "first light"
}

test "a link that replaces the atlas drops the question" {
  tab = open_locked_duck()
  link = link_from(tab)
  tab.click("Lock The Egg")
  tab.click("Scatter a new sky")
  expect asked(tab) == "A new seed would unlock The Duck and The Egg."
  tab.visit(link)
  tab.click("Replace mine")
  expect asked(tab) is none and tab.value("Seed") == "first light"
  expect locked_places(tab).map(place => place.0) == [:duck]
}
