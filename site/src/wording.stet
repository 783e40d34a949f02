// How the page writes its lists and measurements, and its reasons for refusing a drawing.
import ./kit/drawing { Fault, fewest_keys, longest_text, most_keys }
import ./kit/folio { most_drawings }

pub fn fault_text(fault: Fault) -> Text {
  match fault {
    :no_stroke => "Draw at least one stroke."
    :no_name => "Give it a name."
    :no_latin => "Give it a Latin name. Any word will do."
    :too_few_keys => "Mark {fewest_keys} to {most_keys} key points."
    :keys_too_close(first, second) => "Key points {first + 1} and {second + 1} are too close. Keep them a twentieth of the board apart."
    :over_a_limit => "One of its texts is longer than {longest_text} letters."
    :latin_taken => "Other stars go by that Latin name. Choose another."
    :no_room => "An atlas holds {most_drawings} figures of your own. Delete one to draw another."
  }
}

pub fn in_prose(items: [Text]) -> Text {
  if items.size < 2 { return items.join("") }
  "{items[..items.size - 1].join(", ")} and {items[items.size - 1]}"
}

expect in_prose(["The Egg"]) == "The Egg"
expect in_prose(["A", "B", "C"]) == "A, B and C"

pub fn percent(tenths: Int) -> Text { "{tenths / 10}.{tenths % 10}%" }

expect percent(7) == "0.7%" and percent(180) == "18.0%"

pub fn magnitude_text(hundredths: Int) -> Text {
  "{hundredths / 100}.{(hundredths % 100).zero_pad(2)}"
}

pub fn longitude_text(tenths: Int) -> Text { "{tenths / 10}.{tenths % 10}°" }

pub fn latitude_text(tenths: Int) -> Text {
  "{longitude_text(tenths.abs())} {if tenths >= 0 { "N" } else { "S" }}"
}

expect magnitude_text(305) == "3.05" and magnitude_text(7) == "0.07"
expect latitude_text(-4) == "0.4° S" and latitude_text(0) == "0.0° N"

// Breaks a text that's over `most` letters at the space that's nearest its middle.
pub fn in_two_lines(text: Str, most: Int) -> List<Text> {
  if text.char_count() <= most { return [text] }
  broken_evenly(text, line => F64(line.char_count()))
}

// Breaks a text at the space that leaves its wider line narrowest. A single word is left whole.
pub fn broken_evenly(text: Str, width_of: fn(Str) -> F64) -> List<Text> {
  words = text.words().list()
  if words.size < 2 { return [text] }
  splits = List.filled_by(words.size - 1, i => (words[..i + 1].join(" "), words[i + 1..].join(" ")))
  (first, second) = splits.min_by(((a, b)) => max(width_of(a), width_of(b))) else return [text]
  [first, second]
}

expect in_two_lines("An Atlas of New Heavens", 18) == ["An Atlas of", "New Heavens"]
expect in_two_lines("Duck Soup", 18) == ["Duck Soup"]
expect in_two_lines("Supercalifragilistic", 18) == ["Supercalifragilistic"]
