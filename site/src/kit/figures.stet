// The kit of figures that a storyteller chooses from.
import json { Json }
import ./beasts
import ./birds
import ./hearth
import ./sketch { Sketch }
import ./treasures
import ./waters

// A star is called by its number and its figure's Latin genitive, as in "3 Anatis". A figure
// that's her `own` is only an id here. Its names and its sketch come from its drawing, by a Model.
pub table Figure | title: Str     | latin: Str | genitive: Str {
  duck           | "The Duck"     | "Anas"     | "Anatis"
  egg            | "The Egg"      | "Ovum"     | "Ovi"
  ladle          | "The Ladle"    | "Trulla"   | "Trullae"
  owl            | "The Owl"      | "Noctua"   | "Noctuae"
  cockerel       | "The Cockerel" | "Gallus"   | "Galli"
  hare           | "The Hare"     | "Lepus"    | "Leporis"
  fox            | "The Fox"      | "Vulpes"   | "Vulpis"
  tortoise       | "The Tortoise" | "Testudo"  | "Testudinis"
  serpent        | "The Serpent"  | "Anguis"   | "Anguis"
  snail          | "The Snail"    | "Cochlea"  | "Cochleae"
  moth           | "The Moth"     | "Phalaena" | "Phalaenae"
  whale          | "The Whale"    | "Balaena"  | "Balaenae"
  fish           | "The Fish"     | "Piscis"   | "Piscis"
  boat           | "The Boat"     | "Navis"    | "Navis"
  kettle         | "The Kettle"   | "Cucuma"   | "Cucumae"
  lantern        | "The Lantern"  | "Lanterna" | "Lanternae"
  key            | "The Key"      | "Clavis"   | "Clavis"
  crown          | "The Crown"    | "Corona"   | "Coronae"
  harp           | "The Harp"     | "Cithara"  | "Citharae"
  tree           | "The Tree"     | "Arbor"    | "Arboris"
  own(id: Int)   | "Untitled"     | ""         | ""
}

pub Figure is Json

// The twenty that every kit has.
pub const kit_figures: List<Figure> = [
  :duck, :egg, :ladle, :owl, :cockerel, :hare, :fox, :tortoise, :serpent, :snail, :moth, :whale,
  :fish, :boat, :kettle, :lantern, :key, :crown, :harp, :tree,
]

// Its place among those. Her own come after them all.
pub fn Figure.rank(self) -> Int { kit_figures.find(self) else kit_figures.size }

// What the markup knows it by.
pub fn Figure.slug(self) -> Text {
  match self {
    :own(id) => "own-{id}"
    else => @title.replace("The ", "").lower_ascii()
  }
}

const blank = Sketch { tints: (:umber, :umber), keys: [], links: [], strokes: [] }

pub fn Figure.sketch(self) -> read Sketch {
  match self {
    :duck => birds.duck
    :egg => birds.egg
    :ladle => hearth.ladle
    :owl => birds.owl
    :cockerel => birds.cockerel
    :hare => beasts.hare
    :fox => beasts.fox
    :tortoise => beasts.tortoise
    :serpent => beasts.serpent
    :snail => beasts.snail
    :moth => beasts.moth
    :whale => waters.whale
    :fish => waters.fish
    :boat => waters.boat
    :kettle => hearth.kettle
    :lantern => hearth.lantern
    :key => treasures.key
    :crown => treasures.crown
    :harp => treasures.harp
    :tree => treasures.tree
    :own(_) => blank
  }
}
