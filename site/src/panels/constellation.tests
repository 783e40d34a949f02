import test_tabs { css, open_tab }
import ../kit/figures { Figure }
import ../reading { distortion_of, open_with, placed_figures, stars_of }
import ../rules/helpers { cramped_atlas }

with test_tabs

fn on_card(figure: Figure, part: Str, text: Str? = none) -> Text {
  css(".constellations [data-figure={figure.slug()}] {part}", text: text)
}

test "each card gives the distortion that can be measured on the chart, which is within the limit" {
  tab = open_tab("/")
  limit = each(18, 9)
  tab.type("Distortion limit", "{limit}")
  expect placed_figures(tab).size > 10
  for figure in placed_figures(tab) {
    measured = distortion_of(figure.sketch().keys.map(key => key.at), stars_of(tab, figure))
    (shown, rest) = tab.texts(on_card(figure, ".distortion"))[0].replace("Bent ", "").cut('%')
    expect ((shown.to_float() else -1.0) - measured).abs() < 0.2
    expect rest == " of {limit}%" and measured < F64(limit) + 0.1
  }
}

test "a new name goes on the chart and is kept, and a blank one gives way to the kit's" {
  set_time_limit(2m)
  tab = open_tab("/")
  tab.type("Name for The Duck", "Old Mother <Mallard>")
  tab.type("Legend of The Duck", "She sneezed.")
  tab.click("Scatter a new sky")
  tab.reload()
  expect tab.texts(css(".label[data-figure=duck] .name")) == ["Old Mother", "<Mallard>"]
  expect tab.value("Legend of The Duck") == "She sneezed."
  tab.type("Name for The Duck", "  ")
  tab.type("Legend of The Duck", "")
  expect tab.texts(css(".label[data-figure=duck] .name")) == ["The Duck"]
  expect tab.value("Legend of The Duck") == ""
}

test "looking elsewhere moves just that figure, and a locked one can't be moved" {
  tab = open_tab("/")
  (egg, duck) = (stars_of(tab, :egg), stars_of(tab, :duck))
  tab.click(on_card(:egg, "button", text: "Look elsewhere"))
  expect stars_of(tab, :egg) != egg and stars_of(tab, :duck) == duck
  tab.click(on_card(:egg, "button", text: "Lock"))
  expect tab.is_disabled(on_card(:egg, "button", text: "Look elsewhere"))
  expect tab.attribute("Lock The Egg", "aria-pressed") == "true"
}

test "a figure with no place says so, can't be locked, and reports a search that fails" {
  tab = open_tab("/")
  tab.type("Density", "600")
  tab.type("Distortion limit", "4")
  expect not placed_figures(tab).has(:fox)
  expect tab.texts(on_card(:fox, ".facts"))
    == ["Not in the sky. No free stars were found that fit it within 4%."]
  expect tab.is_disabled(on_card(:fox, "button", text: "Lock"))
  tab.click(on_card(:fox, "button", text: "Look again"))
  expect tab.has_text(css(".toasts"), "No other place turned up for The Fox.")
}

test "looking elsewhere in vain is no step to undo, and doesn't cost the Redo" {
  atlas = cramped_atlas()
  tab = open_with(atlas)
  figure = atlas.fits[0].figure
  tab.click("Lock {figure.title}")
  tab.click("Undo")
  tab.click(on_card(figure, "button", text: "Look elsewhere"))
  expect tab.has_text(css(".toasts"), "No other place turned up")
  expect tab.is_disabled("Undo") and tab.is_enabled("Redo")
}
