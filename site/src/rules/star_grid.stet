// Some stars of one hemisphere, filed by where they are, so that the nearest is quick to find.
import ./plane { Point, point }
import ./star { Star, chart_radius }

const cell_size = 30.0
const cells_across = 30

// A star that's farther than this from a point is never found.
pub const max_reach = 45.0

pub data Spot { star: Star, at: Point }

// Each cell lists the positions in `spots` of all the stars that are in reach of any part of it.
pub type StarGrid { pub readonly spots: List<Spot>, cells: List<List<Int>> }

pub fn StarGrid.new(take spots: List<Spot>) -> StarGrid {
  var cells = List.filled(cells_across * cells_across, List<Int>())
  for i, spot in spots {
    for row in cell_of(spot.at.y - max_reach)..=cell_of(spot.at.y + max_reach) {
      for column in cell_of(spot.at.x - max_reach)..=cell_of(spot.at.x + max_reach) {
        cells[row * cells_across + column].push(i)
      }
    }
  }

  StarGrid { spots, cells }
}

// The position in `spots` of the nearest star that's within reach.
pub fn StarGrid.nearest(self, at: Point, reach: F64) -> Int? {
  var found: Int? = none, least = min(reach, max_reach).powi(2)
  for i in @cells[cell_of(at.y) * cells_across + cell_of(at.x)] {
    squared = (@spots[i].at - at).length_squared()
    if squared < least { (found, least) = (i, squared) }
  }

  found
}

fn cell_of(coordinate: F64) -> Int {
  ((coordinate + chart_radius) / cell_size).floor().to_int_clamped(0, cells_across - 1)
}
