// The figures that she has drawn, in the order that they joined the kit. Its claims are also tested
// whenever one is read, so a link that breaks any of them can't be. They ask less of a name than
// `accepts` does, since an older atlas may have one that differs only by what doesn't print.
import json { Json }
import unicode
import ../rules/star { Hemisphere }
import ./drawing { Drawing, Fault }
import ./figures { Figure, kit_figures }
import ./model { Model }
import ./words { is_blank, read_alike }

pub const most_drawings = 8

// Each is under an id of its own. It's Frozen so that its fits and Undo's steps can share it.
pub type Folio { pub readonly drawings: Map<Int, Frozen<Drawing>> = Map() }
  claim @drawings.size <= 8
  claim every _, drawing in @drawings {
    drawing.value.is_sound()
      and not (is_reserved(drawing.latin) and is_typed_as_reserved(drawing.latin))
  }
  // allow(slow-guard): there are at most eight, which is tested first.
  claim every id, drawing in @drawings {
    every other_id, other in @drawings {
      id == other_id
        or not (read_alike(drawing.latin, other.latin) and typed_alike(drawing.latin, other.latin))
    }
  }

pub Folio is Json

pub fn Folio.new() -> Folio { Folio {} }

// The whole kit, with hers after the twenty.
pub fn Folio.kit(self) -> List<Figure> {
  claim every figure: Figure { result.has(figure) == @offers(figure) }

  kit_figures + @drawings.keys().map(id => Figure.own(id))
}

pub fn Folio.offers(self, figure: Figure) -> Bool {
  not (figure is :own(id) and not @drawings.has(id))
}

pub fn Folio.drawing_of(self, figure: Figure) -> Frozen<Drawing>? {
  if figure is :own(id) { @drawings.get(id) } else { none }
}

pub fn Folio.model_of(self, figure: Figure) -> Model {
  Model { figure, drawing: @drawing_of(figure) }
}

// Why this drawing can't be saved under this id, in place of any that's there.
pub fn Folio.faults(self, id: Int, drawing: Drawing) -> List<Fault> {
  claim result.is_empty() == @accepts(id, drawing)

  var found = drawing.faults()
  is_taken =
    @drawings.any((other_id, other) => other_id != id and read_alike(drawing.latin, other.latin))
  if is_taken or is_reserved(drawing.latin) { found.push(:latin_taken) }
  if @is_full() and not @drawings.has(id) { found.push(:no_room) }
  found
}

pub spec fn Folio.accepts(self, id: Int, drawing: Drawing) -> Bool {
  drawing.is_sound()
    and not is_blank(drawing.name)
    and not is_blank(drawing.latin)
    and (@drawings.has(id) or @drawings.size < 8)
    and not is_reserved(drawing.latin)
    and every other_id, other in @drawings {
      other_id == id or not read_alike(drawing.latin, other.latin)
    }
}

pub fn Folio.is_full(self) -> Bool { @drawings.size >= most_drawings }

// Her figures that the other folio doesn't hold just as she drew them, under any id.
pub fn Folio.missing_from(self, other: Folio) -> List<Figure> {
  claim every figure: Figure {
    result.has(figure) == (@drawing_of(figure) is some(hers) and not other.holds(hers.value))
  }

  @kit().filter(figure => @drawing_of(figure) is some(hers) and not other.holds(hers.value))
}

// How often a figure has been renamed is no part of what she drew.
fn Folio.holds(self, drawing: Drawing) -> Bool {
  @drawings.any((_, held) => held.value == Drawing { ..copy drawing, naming: held.naming })
}

pub spec fn Folio.differs_only_at(self, id: Int, before: Folio) -> Bool {
  every other: Int {
    other == id or @drawings.get(other) == before.drawings.get(other)
  }
}

pub fn Folio.put(edit self, id: Int, drawing: Frozen<Drawing>) {
  proved require @accepts(id, drawing.value)
  claim @drawings.get(id) == drawing
  claim @differs_only_at(id, old self)

  @drawings[id] = drawing
}

pub fn Folio.remove(edit self, id: Int) {
  claim not @drawings.has(id)
  claim @differs_only_at(id, old self)

  @drawings.retain((other, _) => other != id)
}

// The stars of the kit's figures go by these, and so do those of an uncharted hemisphere.
const reserved_names: List<Text> =
  kit_figures.map(figure => Text(figure.genitive)) + Hemisphere.all.map(it => Text(it.genitive))

fn is_reserved(latin: Str) -> Bool { reserved_names.any(name => read_alike(latin, name)) }

// These compare names with every character counted, whether or not it prints.
fn is_typed_as_reserved(latin: Str) -> Bool { reserved_names.any(name => typed_alike(latin, name)) }

fn typed_alike(a: Str, b: Str) -> Bool { as_typed(a) == as_typed(b) }

fn as_typed(name: Str) -> Text { unicode.words(unicode.name_key(name)).join(" ") }
