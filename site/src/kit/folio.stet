// The figures that she has drawn, in the order that they joined the kit. There are two standards:
//
// - `accepts` says what the board may save now, and `faults` gives its reasons for a refusal.
// - The Folio's claims say what any save may hold. They're tested whenever one is read, so a link
//   that breaks them can't be.
//
// They differ only over characters that print nothing, which were once counted. So an older save
// may hold a name that now reads as blank or as taken, until that figure is next saved.
import json { Json }
import ../rules/star { Hemisphere }
import ./drawing { Drawing, Fault }
import ./figures { Figure, kit_figures }
import ./model { Model }
import ./words { alike_in_older_saves, is_blank, is_blank_in_older_saves, read_alike }

pub const most_drawings = 8

// Each is under an id of its own. It's Frozen so that its fits and Undo's steps can share it.
pub type Folio { pub readonly drawings: Map<Int, Frozen<Drawing>> = Map() }
  claim @drawings.size <= 8
  claim every _, drawing in @drawings { may_be_held(drawing.value) }
  // allow(slow-guard): there are at most eight, which is tested first.
  claim every id, drawing in @drawings {
    every other_id, other in @drawings {
      id == other_id or may_be_held_together(drawing.value, other.value)
    }
  }

pub Folio is Json

// These two rule a name out only if both today's board and the older one would refuse it.
fn may_be_held(drawing: Drawing) -> Bool {
  drawing.is_sound()
    and not is_blank_in_older_saves(drawing.name)
    and not is_blank_in_older_saves(drawing.latin)
    and not (is_reserved(drawing.latin) and is_reserved_in_older_saves(drawing.latin))
}

fn may_be_held_together(a: Drawing, b: Drawing) -> Bool {
  not (read_alike(a.latin, b.latin) and alike_in_older_saves(a.latin, b.latin))
}

pub spec fn Folio.accepts(self, id: Int, drawing: Drawing) -> Bool {
  drawing.is_sound()
    and not is_blank(drawing.name)
    and not is_blank(drawing.latin)
    and (@drawings.has(id) or @drawings.size < 8)
    and not is_reserved(drawing.latin)
    and every other_id, other in @drawings {
      other_id == id or not read_alike(drawing.latin, other.latin)
    }
}

// Why this drawing can't be saved under this id, in place of any that's there.
pub fn Folio.faults(self, id: Int, drawing: Drawing) -> List<Fault> {
  claim result.is_empty() == @accepts(id, drawing)

  var found = drawing.faults()
  is_taken =
    @drawings.any((other_id, other) => other_id != id and read_alike(drawing.latin, other.latin))
  if is_taken or is_reserved(drawing.latin) { found.push(:latin_taken) }
  if @is_full() and not @drawings.has(id) { found.push(:no_room) }
  found
}

pub fn Folio.new() -> Folio { Folio {} }

// The whole kit, with hers after the twenty.
pub fn Folio.kit(self) -> List<Figure> {
  claim every figure: Figure { result.has(figure) == @offers(figure) }

  kit_figures + @drawings.keys().map(id => Figure.own(id))
}

pub fn Folio.offers(self, figure: Figure) -> Bool {
  not (figure is :own(id) and not @drawings.has(id))
}

pub fn Folio.drawing_of(self, figure: Figure) -> Frozen<Drawing>? {
  if figure is :own(id) { @drawings.get(id) } else { none }
}

pub fn Folio.model_of(self, figure: Figure) -> Model {
  Model { figure, drawing: @drawing_of(figure) }
}

pub fn Folio.is_full(self) -> Bool { @drawings.size >= most_drawings }

// Her figures that the other folio doesn't hold just as she drew them, under any id.
pub fn Folio.missing_from(self, other: Folio) -> List<Figure> {
  claim every figure: Figure {
    result.has(figure) == (@drawing_of(figure) is some(hers) and not other.holds(hers.value))
  }

  @kit().filter(figure => @drawing_of(figure) is some(hers) and not other.holds(hers.value))
}

// How often a figure has been renamed is no part of what she drew.
fn Folio.holds(self, drawing: Drawing) -> Bool {
  @drawings.any((_, held) => held.value == Drawing { ..copy drawing, naming: held.naming })
}

pub spec fn Folio.differs_only_at(self, id: Int, before: Folio) -> Bool {
  every other: Int {
    other == id or @drawings.get(other) == before.drawings.get(other)
  }
}

pub fn Folio.put(edit self, id: Int, drawing: Frozen<Drawing>) {
  proved require @accepts(id, drawing.value)
  claim @drawings.get(id) == drawing
  claim @differs_only_at(id, old self)

  @drawings[id] = drawing
}

pub fn Folio.remove(edit self, id: Int) {
  claim not @drawings.has(id)
  claim @differs_only_at(id, old self)

  @drawings.retain((other, _) => other != id)
}

// The stars of the kit's figures go by these, and so do those of an uncharted hemisphere.
const reserved_names: List<Text> =
  kit_figures.map(figure => Text(figure.genitive)) + Hemisphere.all.map(it => Text(it.genitive))

fn is_reserved(latin: Str) -> Bool { reserved_names.any(name => read_alike(latin, name)) }

fn is_reserved_in_older_saves(latin: Str) -> Bool {
  reserved_names.any(name => alike_in_older_saves(latin, name))
}
