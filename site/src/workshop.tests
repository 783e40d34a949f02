import test_tabs { css, open_tab }
import ./reading { placed_figures, stars_of }

with test_tabs

test "the sky, its figures and their locks are still there after a reload" {
  tab = open_tab("/")
  tab.click("Scatter a new sky")
  tab.click("Harp")
  tab.click("Lock The Egg")
  (seed, figures, egg) = (tab.value("Seed"), placed_figures(tab), stars_of(tab, :egg))
  tab.reload()
  expect (tab.value("Seed"), placed_figures(tab), stars_of(tab, :egg)) == (seed, figures, egg)
  expect tab.attribute("Lock The Egg", "aria-pressed") == "true"
}

test "what has been undone stays undone after a reload" {
  tab = open_tab("/")
  tab.click("Duck")
  tab.click("Undo")
  tab.reload()
  expect placed_figures(tab).has(:duck)
}

test "what has been redone is kept too" {
  tab = open_tab("/")
  for button in ["Duck", "Undo", "Redo"] { tab.click(button) }
  tab.reload()
  expect not placed_figures(tab).has(:duck)
}

test "two tabs work on one atlas, and neither can undo the other's change" {
  (first, second) = (open_tab("/"), open_tab("/"))
  first.click("Duck")
  second.click("Egg")
  for tab in [first, second] { expect tab.is_visible("12 of 20 chosen") }
  expect first.is_disabled("Undo") and second.is_enabled("Undo")
}

test "a damaged save gives the opening sky" {
  tab = open_tab("/")
  tab.store(:local, "atlas", `{"recipe":{"seed":"x","density":-5}}`)
  tab.reload()
  expect tab.value("Seed") == "first light" and tab.count(css(".plate .figure")) == 14
}
