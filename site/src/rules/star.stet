// A star, and where the chart draws it.
import ./plane { Point, point, polar }

// The radius of a hemisphere on the chart, which gives five units to a degree of latitude.
pub const chart_radius = 450.0

// The stars of an uncharted hemisphere are called by its `genitive`.
pub table Hemisphere | title: Str | latin: Str              | uncharted: Str        | genitive: Str {
  north              | "Northern" | "Hemisphærium Boreale"  | "The Uncharted North" | "Boreae"
  south              | "Southern" | "Hemisphærium Australe" | "The Uncharted South" | "Austri"
}

// Angles are in tenths of a degree.
pub type Longitude = Int where 0 <= it < 3600
pub type Latitude = Int where -900 <= it <= 900

// Magnitudes are in hundredths. As in any atlas, a brighter star has a smaller one.
pub type Magnitude = Int where 0 <= it < 650

pub data Star { key id: Int, longitude: Longitude, latitude: Latitude, magnitude: Magnitude }

pub fn Star.hemisphere(self) -> Hemisphere {
  if @latitude >= 0 { :north } else { :south }
}

// The old astronomers' classes, from the first magnitude to the sixth.
pub fn Star.class(self) -> Int {
  claim 1 <= result <= 6
  claim @magnitude < 100 * result + 50 and (result == 1 or @magnitude >= 100 * result - 50)

  max(1, (@magnitude + 50) / 100)
}

// Only a bright star can hold up a figure.
pub fn Star.is_bright(self) -> Bool { @class() <= 4 }

// Where the star is on its own hemisphere, measured from the pole.
pub fn Star.point(self) -> Point {
  @hemisphere().project(F64(@longitude) / 10.0, F64(@latitude) / 10.0)
}

// Each hemisphere is centered on its pole, with evenly spaced parallels. The two are mirrored, so
// that side by side they touch at longitude 0, like the halves of an opened locket.
pub fn Hemisphere.project(self, longitude: F64, latitude: F64) -> Point {
  match self {
    :north => polar(chart_radius * (90.0 - latitude) / 90.0, longitude)
    :south => polar(chart_radius * (90.0 + latitude) / 90.0, 180.0 - longitude)
  }
}
