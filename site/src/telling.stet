// The tale that's being told, which is saved as it's typed.
import storage
import ./kit/figures { Figure }
import ./kit/folio { Folio }
import ./rules/tale { Coloring, Tale }
import ./rules/territory { Territory }
import ./workshop

live saved = storage.slot("tale", Tale {})

pub live tale = @saved.value
pub live has_saved = @saved.found is not none

pub fn name_of(figure: Figure) -> Text { @tale.name_of(figure, workshop.folio) }

pub fn territory_name(territory: Territory) -> Text {
  @tale.territory_name(territory, workshop.folio)
}

pub fn set_title(title: Str) { @saved.change(it => it.title = title) }

pub fn set_coloring(coloring: Coloring) { @saved.change(it => it.coloring = coloring) }

pub fn set_prints_faint_stars(prints: Bool) { @saved.change(it => it.prints_faint_stars = prints) }

pub fn set_name(figure: Figure, name: Str) { @saved.change(it => it.names[figure] = name) }

pub fn set_legend(figure: Figure, legend: Str) { @saved.change(it => it.legends[figure] = legend) }

// Keeps the words in step with her figures. The tale isn't saved unless that changes it.
pub fn follow(before: Folio, after: Folio, kept: Tale) {
  var next = copy @tale
  next.follow(before, after, kept)
  if next != @tale { @saved.set(next) }
}

pub fn take_over(tale: Tale) { @saved.set(tale) }
