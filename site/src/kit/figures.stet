// The kit of figures that a storyteller chooses from.
import ./birds
import ./hearth
import ./sketch { Sketch }

// A star is called by its number and its figure's Latin genitive, as in "3 Anatis".
pub table Figure | title: Str  | latin: Str | genitive: Str {
  duck           | "The Duck"  | "Anas"     | "Anatis"
  egg            | "The Egg"   | "Ovum"     | "Ovi"
  ladle          | "The Ladle" | "Trulla"   | "Trullae"
}

pub fn Figure.sketch(self) -> read Sketch {
  match self {
    :duck => birds.duck
    :egg => birds.egg
    :ladle => hearth.ladle
  }
}
