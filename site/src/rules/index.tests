import ../kit/figures { Figure }
import ./catalog { catalog }
import ./helpers { atlas_of }

test "no two stars have the same name" {
  entries = catalog(atlas_of(Figure.all[..each(0, 1, Figure.all.size)]))
  expect Set.of(entries.map(designation)).size == entries.size
}
