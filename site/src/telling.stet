// The tale that's being told, which is saved as it's typed.
import storage
import ./kit/figures { Figure }
import ./kit/folio { Folio }
import ./rules/tale { Coloring, Tale }
import ./rules/territory { Territory }
import ./workshop

live saved = storage.slot("tale", Tale {})

// The last two come with a change to the atlas.
type Edit =
  | title(Text)
  | coloring(Coloring)
  | prints_faint_stars(Bool)
  | name(Figure, Text)
  | legend(Figure, Text)
  | follow(before: Folio, after: Folio, kept: Tale)
  | take_over(Tale)

// These wait to be made on the newest saved tale, which another tab may have written in.
var unsaved = List<Edit>()

pub live tale = edited(@saved.value, @unsaved)
pub live is_unsaved = not @unsaved.is_empty()
pub live has_saved = @saved.found is not none or @is_unsaved

pub fn name_of(figure: Figure) -> Text { @tale.name_of(figure, workshop.folio) }

pub fn territory_name(territory: Territory) -> Text {
  @tale.territory_name(territory, workshop.folio)
}

pub fn set_title(title: Str) { @unsaved.push(:title(title)) }

pub fn set_coloring(coloring: Coloring) { @unsaved.push(:coloring(coloring)) }

pub fn set_prints_faint_stars(prints: Bool) { @unsaved.push(:prints_faint_stars(prints)) }

pub fn set_name(figure: Figure, name: Str) { @unsaved.push(:name(figure, name)) }

pub fn set_legend(figure: Figure, legend: Str) { @unsaved.push(:legend(figure, legend)) }

// Keeps the words in step with her figures. The tale isn't saved unless that changes it.
pub fn follow(before: Folio, after: Folio, kept: Tale) {
  change = Edit.follow(before, after, kept)
  if edited(@tale, [change]) != @tale { @unsaved.push(change) }
}

pub fn take_over(tale: Tale) { @unsaved.push(:take_over(tale)) }

pub fn forget_atlas_edits() {
  @unsaved.retain(change => change is not :follow(..) | :take_over(_))
}

pub fn write() {
  changes = replace(edit @unsaved, [])
  if not changes.is_empty() { @saved.change(it => it = edited(it, changes)) }
}

fn edited(take tale: Tale, changes: [Edit]) -> Tale {
  for change in changes {
    match change {
      :title(title) => tale.title = title
      :coloring(coloring) => tale.coloring = coloring
      :prints_faint_stars(prints) => tale.prints_faint_stars = prints
      :name(figure, name) => tale.names[figure] = name
      :legend(figure, legend) => tale.legends[figure] = legend
      :follow(before, after, kept) => tale.follow(before, after, kept)
      :take_over(other) => tale = other
    }
  }

  tale
}
