import test_tabs { css, open_tab }

with test_tabs

test "the rim's longitudes and the parallels' latitudes are where the stars' are" {
  tab = open_tab("/")

  // A numeral starts at the top, and is turned clockwise to its place.
  for (side, longitude, turn) in [("north", 0, 90), ("north", 30, 120), ("south", 30, 240)] {
    numeral = css(".{side} .rim text", text: "{longitude}")
    expect tab.attribute(numeral, "transform") == "rotate({turn})"
  }

  expect tab.attribute(css(".north .graticule text", text: "60°"), "y") == "-154"
  expect tab.count(css(`.north .graticule circle[r="150"]`)) == 1
}
