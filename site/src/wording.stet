// How the page writes its lists and measurements.

pub fn in_prose(items: [Text]) -> Text {
  if items.size < 2 { return items.join("") }
  "{items[..items.size - 1].join(", ")} and {items[items.size - 1]}"
}

expect in_prose(["The Egg"]) == "The Egg"
expect in_prose(["A", "B", "C"]) == "A, B and C"

pub fn percent(tenths: Int) -> Text { "{tenths / 10}.{tenths % 10}%" }

expect percent(7) == "0.7%" and percent(180) == "18.0%"
