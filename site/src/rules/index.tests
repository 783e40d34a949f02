import ../kit/figures { Figure, kit_figures }
import ./catalog { catalog }
import ./helpers { atlas_of }

test "no two stars have the same name" {
  entries = catalog(atlas_of(kit_figures[..each(0, 1, kit_figures.size)]))
  expect Set.of(entries.map(entry => designation(entry, Folio()))).size == entries.size
}
