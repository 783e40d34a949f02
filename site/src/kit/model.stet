// What a figure is called and what it looks like, whether it came with the kit or she drew it.
import ../rules/plane { Point }
import ./drawing { Drawing }
import ./figures { Figure }
import ./sketch { Sketch, Tint }
import ./sketching

// Only a figure of her own has a drawing.
pub data Model { figure: Figure, drawing: Frozen<Drawing>? = none }

pub fn Model.title(self) -> Text { @drawing?.name else @figure.title }

pub fn Model.latin(self) -> Text { @drawing?.latin else @figure.latin }

// Her Latin name is used just as she gave it, as in "3 Corvus".
pub fn Model.genitive(self) -> Text { @drawing?.latin else @figure.genitive }

// This is slow for a large drawing, so the methods below do without it.
pub fn Model.sketch(self) -> Sketch {
  if @drawing is some(drawing) { sketching.sketch_of(drawing.value) } else { @figure.sketch() }
}

pub fn Model.key_count(self) -> Int {
  if @drawing is some(drawing) { drawing.keys.size } else { @figure.sketch().keys.size }
}

pub fn Model.key_places(self) -> List<Point> {
  drawing = @drawing else return @figure.sketch().keys.map(key => key.at)
  framing = sketching.framing_of(drawing.value)
  drawing.keys.map(key => framing.place(key.at))
}

pub fn Model.part(self, index: Int) -> Text {
  drawing = @drawing else return @figure.sketch().keys[index].part
  sketching.part_of(drawing.value, index)
}

pub fn Model.boldest_tint(self) -> Tint {
  drawing = @drawing else return @figure.sketch().boldest_tint()
  sketching.boldest_tint(drawing.value)
}
