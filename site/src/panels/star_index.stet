// The star index, to search and sort on the screen.
import fields
import extra/data_table { DataTable, column }
import ../rules/catalog { Entry }
import ../rules/index { designation, part_played }
import ../spotlight
import ../telling
import ../wording { latitude_text, longitude_text, magnitude_text }
import ../workshop

// `position` is the row's place in the printed index, by which the first column sorts.
data Row {
  id: Int,
  position: Int,
  star: Text,
  territory: Text,
  part: Text,
  magnitude: Int,
  longitude: Int,
  latitude: Int,
}

Row is fields.Fields

const columns: List<data_table.Column> = [
  column("position", "Star", searchable: false, also_shows: ["star"]),
  column("territory", "Territory", filter: true),
  column("magnitude", "Magnitude", numeric: true, searchable: false),
  column("longitude", "Longitude", numeric: true, searchable: false),
  column("latitude", "Latitude", numeric: true, searchable: false),
  column("part", "Place in the figure", sortable: false),
]

pub view StarIndex() {
  live entries = workshop.chapters.flat_map(chapter => chapter.entries)
  live rows = List.filled_by(@entries.size, position => row_of(@entries[position], position))
  live table = data_table.table(@rows, row => "{row.id}", columns, default_sort: "position")

  <DataTable table={@table} label="Star index" class="star-index" cards={false}>
    view cell(row, field) {
      match field {
        "position" => <button
          class="link"
          data-tip="Show on the chart"
          on.click={spotlight.visit_star(row.id)}
        >
          {row.star}
        </button>
        "magnitude" => "{magnitude_text(row.magnitude)}"
        "longitude" => "{longitude_text(row.longitude)}"
        "latitude" => "{latitude_text(row.latitude)}"
        else => "{@table.cell_text(row, field)}"
      }
    }
  </DataTable>
}

fn row_of(entry: Entry, position: Int) -> Row {
  Row {
    id: entry.star.id,
    position,
    star: designation(entry, workshop.folio),
    territory: telling.territory_name(entry.territory),
    part: part_played(entry, workshop.fits),
    magnitude: entry.star.magnitude,
    longitude: entry.star.longitude,
    latitude: entry.star.latitude,
  }
}
