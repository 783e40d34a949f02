import test_tabs { BrowserTab, css, open_tab }
import ./reading { link_from, open_with }
import ./rules/helpers { atlas_of }

with test_tabs

fn paste_over(tab: BrowserTab, label: Str, text: Str) {
  tab.press_in(label, "ctrl+a")
  tab.paste(label, text)
}

const legend = "Legend of The Duck"

// It has 2,000 letters, in five paragraphs.
const longest_legend = "{"{"Ōdō dived. ".repeat(36)}Up\n\n".repeat(5).trim()} ."

test "the longest legend is taken without a word, is kept, and goes in a link" {
  set_time_limit(2m)
  tab = open_tab("/")
  paste_over(tab, legend, longest_legend)
  expect longest_legend.char_count() == 2000 and tab.count(css(".toast")) == 0
  tab.reload()
  expect tab.value(legend) == longest_legend
  expect open_tab(link_from(tab), browser: "friend").value(legend) == longest_legend
}

test "of a legend that's a letter too long, the first 2,000 are kept, and the page says so" {
  set_time_limit(2m)
  tab = open_with(atlas_of([:duck]))
  paste_over(tab, legend, "{longest_legend}!")
  expect tab.is_visible("A legend holds 2,000 letters, so the rest was left out.")
  tab.reload()
  expect tab.value(legend) == longest_legend
}

const limits: List<(Text, Int, Text)> = [
  (legend, 2000, "A legend holds 2,000 letters"),
  ("Name for The Duck", 28, "A name holds 28 letters"),
  ("Title", 44, "A title holds 44 letters"),
  ("Seed", 40, "A seed holds 40 letters"),
]

test "each field takes just its limit of any letter, and speaks up only when that isn't all" {
  set_time_limit(2m)
  (label, most, notice) = limits[each(0..limits.size)]
  tab = open_with(atlas_of([:duck]))
  for letter in ["a", "é", "🦆"] {
    paste_over(tab, label, letter.repeat(most))
    expect tab.value(label) == letter.repeat(most) and tab.count(css(".toast")) == 0
  }

  paste_over(tab, label, "{"b".repeat(most)}c")
  expect tab.value(label) == "b".repeat(most) and tab.has_text(css(".toast"), notice)
}

test "typing into a full field costs none of the words in it, and is told once" {
  set_time_limit(2m)
  (label, most, notice) = limits[each(0..limits.size)]
  tab = open_with(atlas_of([:duck]))
  paste_over(tab, label, "{"a".repeat(most - 2)}z")
  for key in ["left", "x"] { tab.press(key) }
  expect tab.count(css(".toast")) == 0
  for key in ["y", "y", "y"] { tab.press(key) }
  expect tab.value(label) == "{"a".repeat(most - 2)}xz"
  expect tab.count(css(".toast")) == 1 and tab.has_text(css(".toast"), notice)
}

test "Enter is a letter in a legend, and not in a seed" {
  set_time_limit(2m)
  tab = open_with(atlas_of([:duck]))
  paste_over(tab, "Seed", "s".repeat(40))
  tab.press("enter")
  expect tab.is_enabled("Undo") and tab.count(css(".toast")) == 0
  paste_over(tab, legend, longest_legend)
  tab.press("enter")
  expect tab.value(legend) == longest_legend and tab.count(css(".toast")) == 1
}
