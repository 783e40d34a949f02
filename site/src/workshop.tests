import random
import test_tabs { BrowserTab, css, open_tab, wait }
import ./reading { link_from, open_with, placed_figures, stars_of }
import ./rules/helpers { atlas_of, cramped_atlas, usual_recipe }
import ./rules/plane { Point }

with test_tabs

test "the sky, its figures and their locks are still there after a reload" {
  tab = open_tab("/")
  tab.click("Scatter a new sky")
  tab.click("Harp")
  tab.click("Lock The Egg")
  (seed, figures, egg) = (tab.value("Seed"), placed_figures(tab), stars_of(tab, :egg))
  tab.reload()
  expect (tab.value("Seed"), placed_figures(tab), stars_of(tab, :egg)) == (seed, figures, egg)
  expect tab.attribute("Lock The Egg", "aria-pressed") == "true"
}

test "what has been undone stays undone after a reload" {
  tab = open_tab("/")
  tab.click("Duck")
  tab.click("Undo")
  tab.reload()
  expect placed_figures(tab).has(:duck)
}

test "what has been redone is kept too" {
  tab = open_tab("/")
  for button in ["Duck", "Undo", "Redo"] { tab.click(button) }
  tab.reload()
  expect not placed_figures(tab).has(:duck)
}

test "Undo goes back many steps, and leaves the words alone" {
  set_time_limit(2m)
  tab = open_with(atlas_of([:duck]))
  for _ in 0..11 { tab.click("Lock The Duck") }
  tab.type("Name for The Duck", "Old Mother")
  for _ in 0..11 { tab.click("Undo") }
  expect tab.attribute("Lock Old Mother", "aria-pressed") == "false" and tab.is_disabled("Undo")
}

test "two tabs work on one atlas, and neither can undo the other's change" {
  (first, second) = (open_tab("/"), open_tab("/"))
  first.click("Duck")
  second.click("Egg")
  for tab in [first, second] { expect tab.is_visible("12 of 20 chosen") }
  expect first.is_disabled("Undo") and second.is_enabled("Undo")
}

test "a damaged save gives the opening sky" {
  tab = open_tab("/")
  tab.store(:local, "atlas", `{"recipe":{"seed":"x","density":-5}}`)
  tab.reload()
  expect tab.value("Seed") == "first light" and tab.count(css(".plate .figure")) == 14
}

test "a lock that another tab has just made holds through this tab's search" {
  (first, second) = (open_tab("/"), open_tab("/"))
  duck = stars_of(first, :duck)
  first.click("Lock The Duck")
  second.click("Search again")
  for tab in [first, second] {
    expect stars_of(tab, :duck) == duck and tab.attribute("Lock The Duck", "aria-pressed") == "true"
  }

  expect stars_of(first, :egg) == stars_of(second, :egg)
}

test "when the browser can't save, locks and Undo still work in the open page" {
  tab = open_tab("/")
  (duck, egg) = (stars_of(tab, :duck), stars_of(tab, :egg))
  tab.set_storage_full(true)
  tab.click("Lock The Duck")
  tab.click("Search again")
  expect stars_of(tab, :duck) == duck and stars_of(tab, :egg) != egg
  tab.click("Undo")
  expect stars_of(tab, :egg) == egg and tab.attribute("Lock The Duck", "aria-pressed") == "true"
}

type Idling =
  | search
  | own_link
  | refused_link
  | damaged_link
  | same_seed
  | same_limit
  | words
  | pick

fn idle(tab: BrowserTab, idling: Idling) {
  match idling {
    :search => tab.click(css("[data-figure=whale] button", text: "Look elsewhere"))
    :own_link => tab.visit(link_from(tab))
    :refused_link => {
      link = link_from(tab)
      tab.type("Title", "Duck Soup")
      tab.visit(link)
      tab.click("Cancel")
    }
    :damaged_link => tab.visit(link_from(tab).first_bytes(200))
    :same_seed => {
      tab.type("Seed", " first light ")
      tab.press("enter")
    }
    :same_limit => tab.type("Distortion limit", tab.value("Distortion limit"))
    :words => tab.type("Legend of The Whale", "She sneezed.")
    :pick => tab.click("Show The Whale on the chart")
  }
}

test "whatever leaves the atlas as it was leaves Undo and Redo as they were" {
  set_time_limit(2m)
  tab = open_with(cramped_atlas())
  for button in ["Lock The Harp", "Lock The Moth", "Undo"] { tab.click(button) }
  idle(tab, Idling.all[each(0..Idling.all.size)])
  expect tab.is_enabled("Redo") and tab.is_enabled("Undo")
  tab.click("Undo")
  expect tab.is_disabled("Undo")
}

// What a storyteller can see of an atlas.
data Sight {
  settings: List<Text>,
  chosen: List<Figure>,
  locked: List<Figure>,
  places: Map<Figure, List<Point>>,
}

const cast: List<Figure> = [:duck, :egg, :ladle]

fn look(tab: BrowserTab) -> Sight {
  placed = cast.filter(figure => tab.count(css(".plate .figure[data-figure={figure.slug()}]")) == 1)
  Sight {
    settings: ["Seed", "Density", "Tilt of the milky band", "Distortion limit"].map(
      label => tab.value(label)
    ),
    chosen: cast.filter(figure => tab.attribute(tile(figure), "aria-pressed") == "true"),
    locked: placed.filter(figure => tab.attribute("Lock {figure.title}", "aria-pressed") == "true"),
    places: Map.of(placed, figure => (figure, stars_of(tab, figure))),
  }
}

fn tile(figure: Figure) -> Text { css(".tile[data-figure={figure.slug()}]") }

type Move = search | lock | choose | tilt | density | limit | seed | undo | redo | reload

// Returns the figures whose locks she has agreed to lose.
fn make(tab: BrowserTab, move: Move, before: Sight, edit rng: random.Rng) -> List<Figure> {
  figure = cast[rng.below(cast.size)]
  match move {
    :search => if tab.is_enabled("Search again") { tab.click("Search again") }
    :lock => if before.places.has(figure) {
      wait(1s)  // Two clicks with no time between them are a double click, which zooms the chart.
      tab.click("Lock {figure.title}")
      return before.locked.filter(it => it == figure)
    }
    :choose => tab.click(tile(figure))
    :tilt => tab.type("Tilt of the milky band", "{rng.below(91)}")
    :density => tab.type("Density", "{600 + 100 * rng.below(5)}")
    :limit => tab.type("Distortion limit", "{6 + rng.below(20)}")
    :seed => tab.click("Scatter a new sky")
    :undo => if tab.is_enabled("Undo") { tab.click("Undo") }
    :redo => if tab.is_enabled("Redo") { tab.click("Redo") }
    :reload => tab.reload()
  }

  question = tab.texts(css("dialog")).first() else return []
  named = cast.filter(it => question.contains(it.title))
  expect move is :choose | :density | :limit | :seed and not named.is_empty()
  if rng.chance(0.5) {
    tab.click("Go ahead")
    return named
  }

  tab.click("Cancel")
  expect look(tab) == before
  []
}

test "in a long session locks hold, and Undo, Redo and a reload bring back just what was there" {
  set_time_limit(3m)
  var rng = random.new(each(1, 2, 3))
  var moves: List<Move> = [:lock, :lock, :lock, :search, :search, :undo, :undo, :redo]
  for move in Move.all { moves.extend([move, move]) }
  rng.shuffle(edit moves)
  tab = open_with(atlas_of(cast, recipe: Recipe { ..usual_recipe, density: 800 }))
  var past = List<Sight>(), future = List<Sight>()
  for move in moves {
    before = look(tab)
    let_go = make(tab, move, before, edit rng)
    after = look(tab)
    match move {
      :undo => {
        if not past.is_empty() { future.push(before) }
        expect after == (past.pop() else before)
      }
      :redo => {
        if not future.is_empty() { past.push(before) }
        expect after == (future.pop() else before)
      }
      :reload => {
        expect after == before
        (past, future) = ([], [])
      }
      else => {
        expect move == :choose or after.chosen == before.chosen
        expect before.locked.filter(figure => not after.locked.has(figure)) == let_go
        for figure in before.locked {
          expect not after.locked.has(figure)
            or after.places.get(figure) == before.places.get(figure)
        }

        if after != before {
          past.push(before)
          future.clear()
        }
      }
    }

    expect tab.is_enabled("Undo") == not past.is_empty()
    expect tab.is_enabled("Redo") == not future.is_empty()
  }
}
