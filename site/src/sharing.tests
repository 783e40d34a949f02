import test_tabs { BrowserTab, css, open_tab }
import ./reading { link_from, open_with, stars_of }
import ./rules/helpers { atlas_of }
import ./rules/tale { Tale }

with test_tabs

fn storyteller() -> BrowserTab {
  tab = open_tab("/", browser: "storyteller")
  tab.click("Scatter a new sky")
  tab.type("Name for The Duck", "Ōdō")
  tab.click("Lock Ōdō")
  tab
}

test "a friend who opens the link has the same figures, locks and names, and can go on from there" {
  set_time_limit(2m)
  sender = storyteller()
  friend = open_tab(link_from(sender), browser: "friend")
  expect stars_of(friend, :duck) == stars_of(sender, :duck)
  expect friend.attribute("Lock Ōdō", "aria-pressed") == "true"
  friend.click("Harp")
  friend.reload()
  expect friend.is_visible("15 of 20 chosen") and not friend.is_visible("Replace mine")
}

test "a link replaces someone's own atlas only if they agree" {
  set_time_limit(2m)
  link = link_from(storyteller())
  friend = open_tab("/", browser: "friend")
  friend.type("Name for The Duck", "Mine")
  friend.visit(link)
  friend.click("Cancel")
  expect friend.value("Name for The Duck") == "Mine" and friend.value("Seed") == "first light"
  open_tab(link, browser: "friend").click("Replace mine")
  expect friend.value("Name for The Duck") == "Ōdō" and friend.value("Seed") != "first light"
}

test "a single lock is work enough to be asked about" {
  tab = open_tab("/")
  link = link_from(tab)
  tab.click("Lock The Egg")
  tab.visit(link)
  expect tab.is_visible("Replace mine")
}

test "a link that was cut short says so, and changes nothing" {
  tab = storyteller()
  seed = tab.value("Seed")
  tab.visit(link_from(tab).first_bytes(200))
  expect tab.is_visible("That link is damaged, or was cut short.") and tab.value("Seed") == seed
}

test "a link carries the title, the legends and the limit, and can't be undone into another tale" {
  set_time_limit(2m)
  sender = open_with(atlas_of([:duck], limit: 23))
  sender.type("Title", "Duck Soup")
  sender.type("Legend of The Duck", "She sneezed.")
  sender.click("Midnight")
  friend = open_tab("/", browser: "friend")
  friend.click("Lock The Egg")
  expect friend.is_enabled("Undo")
  friend.visit(link_from(sender))
  friend.click("Replace mine")
  expect ["Title", "Legend of The Duck", "Distortion limit"].map(label => friend.value(label))
    == ["Duck Soup", "She sneezed.", "23"]
  expect friend.attribute("Midnight", "aria-pressed") == "true" and friend.is_disabled("Undo")
}

test "opening a link to the atlas that's already open leaves Undo alone" {
  tab = open_with(atlas_of([:duck]))
  tab.click("Lock The Duck")
  tab.click("Scatter a new sky")
  tab.click("Go ahead")
  tab.visit(link_from(tab))
  expect tab.is_enabled("Undo")
  tab.click("Undo")
  expect tab.attribute("Lock The Duck", "aria-pressed") == "true"
}

test "a link with a title far longer than can be typed doesn't hang the page, then or later" {
  tale = Tale { title: "a ".repeat(100_000) }
  tab = open_tab("/#{Parcel { record: record_of(atlas_of([:duck])), tale }.pack()}")
  tab.reload()
  expect tab.texts(css(".cartouche .title")) == ["a a a a a a a a a a a", "a a a a a a a a a a a"]
}
