import test_tabs { BrowserTab, css, open_tab, wait }

with test_tabs

// The pairs of numbers that overlap as the browser has set them, or are so near on one line that
// they would read as one. A space is about a quarter of a line's height.
fn clashes(tab: BrowserTab) -> List<(Text, Text)> {
  (numbers, boxes) = (tab.texts(css(".numbers text")), tab.bounding_boxes(css(".numbers text")))
  var found = List<(Text, Text)>()
  for i, a in boxes {
    for j, b in boxes[..i] {
      if a.y >= b.y + b.height or b.y >= a.y + a.height { continue }
      apart = max(a.x - b.x - b.width, b.x - a.x - a.width)
      if apart < max(a.height, b.height) / 4.0 { found.push((numbers[j], numbers[i])) }
    }
  }

  found
}

test "the opening atlas has its 226 numbers, and none is on another, at any zoom or in print" {
  set_time_limit(2m)
  tab = open_tab("/")
  match each("wide", "phone", "zoomed", "print") {
    "wide" => tab.resize(1440, 900)
    "phone" => tab.resize(390, 760)
    "zoomed" => for _ in 0..4 { tab.click("Zoom in") }
    else => tab.set_printing(true)
  }

  wait(1s)
  expect tab.texts(css(".numbers text")).size == 226 and clashes(tab) == []
}
