import test_tabs { BrowserTab, css, open_tab }
import ../kit/drawing { Drawing }
import ../kit/samples { raven, staff }
import ../reading { drawn_runs, link_from, open_with, stars_of }
import ../rules/helpers { atlas_of, hers, with_own }

with test_tabs

test "her figures follow the twenty, and one that's put away stays in the kit" {
  set_time_limit(2m)
  tab = open_with(with_own(atlas_of([:duck]), [raven, staff]))
  expect tab.texts(css(".tile"))[19..] == ["Tree", "Raven", "Staff"]
  expect tab.is_visible("3 of 22 chosen") and tab.value("Legend of The Raven") == ""
  tab.type("Name for The Raven", "Old Crow")
  tab.click("Old Crow")
  tab.reload()
  expect tab.is_visible("2 of 22 chosen") and tab.count(css(".plate .figure")) == 2
  tab.click("Old Crow")
  expect tab.texts(css(".label[data-figure=own-1] text")) == ["Old Crow", "Corvus"]
  expect drawn_runs(tab, ".plate .figure[data-figure=own-1] .links") == [stars_of(tab, hers)]
}

test "the longest Latin name is clear of its padlock, and no wider than the longest name" {
  set_time_limit(2m)
  latin = each(
    "Corvus Maximus Antiquissimus",
    "CORVUS MAXIMUS ANTIQUISSIMUS",
    "W".repeat(28),
    "鴉".repeat(28),
  )
  tab = open_with(with_own(atlas_of([]), [Drawing { ..raven, latin }]))
  (text, seal) = (tab.bounding_box(css(".label .latin")), tab.bounding_box(css(".seal")))
  unit = tab.bounding_box(css(".plate")).width / 2140.0
  expect text.x + text.width <= seal.x + 2.0 * unit and seal.x + seal.width - text.x < 200.0 * unit
}

fn open_with_words() -> BrowserTab {
  tab = open_with(with_own(atlas_of([:duck]), [raven]))
  tab.type("Name for The Raven", "Old Crow")
  tab.type("Legend of The Raven", "She stole the sun.")
  tab
}

test "deleting asks even if no lock is at stake, and a refusal changes nothing" {
  tab = open_with_words()
  saved = ["atlas", "tale"].map(key => tab.stored(:local, key))
  tab.click("Delete Old Crow")
  expect tab.texts(css("dialog :is(h2, p)"))
    == ["Delete Old Crow?", "Its drawing, its name and its legend would go."]
  tab.press("escape")
  expect ["atlas", "tale"].map(key => tab.stored(:local, key)) == saved and tab.is_disabled("Undo")
}

test "a deleted figure's words go with it, and Undo brings back those and no others" {
  set_time_limit(2m)
  tab = open_with_words()
  other = open_tab("/")
  for button in ["Delete Old Crow", "Delete"] { tab.click(button) }
  expect tab.is_visible("1 of 20 chosen") and other.is_visible("1 of 20 chosen")
  expect tab.stored(:local, "tale") is some(tale)
    and not tale.contains("Crow")
    and not tale.contains("sun")
  tab.type("Legend of The Duck", "She sneezed.")
  tab.click("Undo")
  for it in [tab, other] {
    labels = ["Name for The Raven", "Legend of The Raven", "Legend of The Duck"]
    expect labels.map(label => it.value(label))
      == ["Old Crow", "She stole the sun.", "She sneezed."]
  }

  tab.type("Legend of The Raven", "She gave it back.")
  for button in ["Redo", "Undo"] { tab.click(button) }
  expect open_tab(link_from(tab), browser: "friend").value("Legend of The Raven")
    == "She gave it back."
}
