// A figure that she has drawn herself, just as it was on the board.
import json { Json }
import ./sketch { Tint }
import ./words { is_blank }

// Places on the board are whole numbers, so that a drawing is saved exactly.
pub const board_width = 1000
pub type Coordinate = Int where 0 <= it <= board_width
pub type Mark = (Coordinate, Coordinate)

pub const most_strokes = 60
pub const most_marks = 200
pub const fewest_keys = 4
pub const most_keys = 8
pub const longest_text = 28

// With a tint it's a closed shape, and without one it's a line. A single mark is a dot.
pub data PenStroke { marks: List<Mark>, tint: Tint? = none }

// A key point, with her words for it, which may be blank.
pub data Key { at: Mark, part: Text = "" }

// Any work in progress is a Drawing. folio.stet says which can be saved, and which can be read.
pub data Drawing {
  name: Text = "",
  latin: Text = "",
  strokes: List<PenStroke> = [],
  keys: List<Key> = [],

  // This changes whenever she renames it on the board. It makes that a step of Undo even if she
  // only went back to this `name` from one on its card.
  naming: u8 = 0,
}

pub Drawing is Json

// The board never lets her go `over_a_limit`, but a link may. Key points are counted from 0.
pub type Fault =
  | no_stroke
  | no_name
  | no_latin
  | too_few_keys
  | keys_too_close(Int, Int)
  | over_a_limit
  | latin_taken
  | no_room

// The faults that a drawing has by itself, whatever else is in the kit.
pub fn Drawing.faults(self) -> List<Fault> {
  claim result.is_empty() == (@is_sound() and not is_blank(@name) and not is_blank(@latin))

  var found = List<Fault>()
  if @strokes.is_empty() { found.push(:no_stroke) }
  if is_blank(@name) { found.push(:no_name) }
  if is_blank(@latin) { found.push(:no_latin) }
  if @keys.size < fewest_keys { found.push(:too_few_keys) }
  if first_clash(@keys) is some((first, second)) { found.push(:keys_too_close(first, second)) }
  if not @is_within_limits() { found.push(:over_a_limit) }
  found
}

// The rules that are the same for the board and for any older save. folio.stet has the others.
pub fn Drawing.is_sound(self) -> Bool {
  1 <= @strokes.size <= 60
    and @strokes.all(stroke => 1 <= stroke.marks.size <= 200)
    and @name.char_count() <= 28
    and @latin.char_count() <= 28
    and 4 <= @keys.size <= 8
    and @keys.all(key => key.part.char_count() <= 28)
    and are_well_apart(@keys)
}

fn are_well_apart(keys: [Key]) -> Bool {
  every later in 0..keys.size {
    every earlier in 0..later {
      squared_distance(keys[earlier].at, keys[later].at) >= 50 * 50
    }
  }
}

// Whether the two differ at most in their words and tints.
pub fn Drawing.has_shape_of(self, other: Drawing) -> Bool {
  @keys.map(key => key.at) == other.keys.map(key => key.at)
    and @strokes.size == other.strokes.size
    and every i, stroke in @strokes {
      stroke.marks == other.strokes[i].marks
        and (stroke.tint is none) == (other.strokes[i].tint is none)
    }
}

fn Drawing.is_within_limits(self) -> Bool {
  @strokes.size <= most_strokes
    and @strokes.all(stroke => 1 <= stroke.marks.size <= most_marks)
    and @keys.size <= most_keys
    and @keys.all(key => key.part.char_count() <= longest_text)
    and max(@name.char_count(), @latin.char_count()) <= longest_text
}

// The first two key points that are closer than a twentieth of the board's width.
fn first_clash(keys: [Key]) -> (Int, Int)? {
  claim (result is none) == are_well_apart(keys)

  least = board_width / 20
  for later, key in keys {
    for earlier in 0..later {
      if squared_distance(keys[earlier].at, key.at) < least * least { return (earlier, later) }
    }
  }

  none
}

pub fn squared_distance(a: Mark, b: Mark) -> Int {
  (a.0 - b.0) * (a.0 - b.0) + (a.1 - b.1) * (a.1 - b.1)
}

expect squared_distance((10, 60), (40, 20)) == 50 * 50
