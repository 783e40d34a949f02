// A busy tab hasn't yet heard what another has saved, so these tests save behind its back.
import json
import test_tabs { BrowserTab, css, wait }
import ./kit/samples { mark, raven, staff }
import ./panels/hand { Hand, is_board_open }
import ./reading { kept_atlas, kept_drawings, link_from, open_with }
import ./rules/atlas { Atlas }
import ./rules/helpers { atlas_of, with_own }
import ./rules/record { record_of }
import ./rules/tale { Tale }

with test_tabs

const dropped =
  "Another tab changed the atlas while this one was busy, so your change here wasn’t made."

fn our_atlas() -> Atlas { with_own(atlas_of([:duck, :egg]), [staff]) }

// The other tab has drawn the Raven and locked the Duck.
fn their_atlas() -> Atlas {
  var atlas = with_own(atlas_of([:duck, :egg]), [staff, raven])
  atlas.lock(:duck)
  atlas
}

fn save_atlas_unheard(tab: BrowserTab) {
  tab.store(:local, "atlas", json.encode(record_of(their_atlas())), is_heard: false)
}

fn kept_tale(tab: BrowserTab) -> Tale {
  json.decode<Tale>(tab.stored(:local, "tale") else panic("there's a save"))
}

fn save_legend_unheard(tab: BrowserTab) {
  var tale = kept_tale(tab)
  tale.legends[:duck] = "She sneezed."
  tab.store(:local, "tale", json.encode(tale), is_heard: false)
}

// It has words for the Staff, a locked Egg, and a step each to undo and redo.
fn open_at_work() -> BrowserTab {
  tab = open_with(our_atlas())
  tab.type("Name for The Staff", "Rod")
  for button in [css("[data-figure=egg] .lock"), "Harp", "Undo"] { tab.click(button) }
  tab
}

type Change =
  | search
  | look_elsewhere
  | lock
  | choose
  | put_away
  | tilt
  | seed
  | agreed_seed
  | undo
  | redo
  | rename
  | delete
  | link

// Does all but the last step of a change, then `meanwhile`, and then the last.
fn make(tab: BrowserTab, change: Change, meanwhile: fn()) {
  match change {
    :agreed_seed => tab.click("Scatter a new sky")
    :rename => {
      tab.click("Redraw Rod")
      tab.type("Name", "Wand")
    }
    :delete => tab.click("Delete Rod")
    :link => {
      link = link_from(tab)
      tab.click("Redo")
      tab.visit(link)
    }
    else => {}
  }

  meanwhile()
  match change {
    :search => tab.click("Search again")
    :look_elsewhere => tab.click(css("[data-figure=duck] button", text: "Look elsewhere"))
    :lock => tab.click(css("[data-figure=duck] .lock"))
    :choose => tab.click("Owl")
    :put_away => tab.click("Duck")
    :tilt => tab.type("Tilt of the milky band", "10")
    :seed => tab.click("Scatter a new sky")
    :agreed_seed => tab.click("Go ahead")
    :undo => tab.click("Undo")
    :redo => tab.click("Redo")
    :rename => tab.click("Save")
    :delete => tab.click("Delete")
    :link => tab.click("Replace mine")
  }
}

test "whatever a busy tab changes, another's atlas stays, and the change is dropped whole" {
  set_time_limit(2m)
  tab = open_at_work()
  make(tab, Change.all[each(0..Change.all.size)], () => {
    save_atlas_unheard(tab)
    save_legend_unheard(tab)
  })

  expect kept_atlas(tab) == their_atlas() and tab.is_visible(dropped)
  expect kept_tale(tab).legends.get(:duck) == "She sneezed."
    and kept_tale(tab).names.values() == ["Rod"]
  expect tab.texts(css(".own-tile .tile")) == ["Rod", "Raven"]
  expect tab.texts(css(".tile:has(.locked)")) == ["Duck"] and tab.count(css(".confirm")) == 0
  expect tab.count(css(".toolbar .ghost:disabled")) == 2
}

test "the notice of a dropped change stays until she dismisses it" {
  set_time_limit(2m)
  tab = open_with(our_atlas())
  save_atlas_unheard(tab)
  tab.click("Search again")
  wait(1m)
  expect tab.is_visible(dropped)
  tab.click(css(".toast button"))
  wait(1s)
  expect not tab.is_visible(dropped) and tab.texts(css(".tile:has(.locked)")) == ["Duck"]
}

test "if the other tab only wrote words, they stay and the change is made too" {
  set_time_limit(2m)
  (change, names) = each((Change.search, "Rod"), (Change.rename, "Wand"), (Change.delete, ""))
  tab = open_at_work()
  before = kept_atlas(tab)
  make(tab, change, () => save_legend_unheard(tab))
  expect kept_atlas(tab) != before and not tab.is_visible(dropped) and not is_board_open(tab)
  tab.reload()
  expect tab.value("Legend of The Duck") == "She sneezed."
  expect tab.texts(css(".own-tile .tile")).join("") == names
}

test "a drawing whose save was dropped stays on the board, and can be saved again" {
  set_time_limit(2m)
  tab = open_with(our_atlas())
  tab.click("Redraw The Staff")
  Hand.mouse.trace(tab, [mark(48, 10), mark(52, 10)])
  save_atlas_unheard(tab)
  tab.click("Save")
  expect tab.is_visible(dropped) and tab.is_visible("2 of 60 strokes")
  expect kept_drawings(tab) == [staff, raven]
  tab.click("Save")
  expect not is_board_open(tab) and kept_drawings(tab).map(it => it.strokes.size) == [2, 1]
}
