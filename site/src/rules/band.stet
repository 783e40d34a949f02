// The milky band, which follows a great circle round the sky.
import json { Json }
import vectors { Vec3, vec3 }

// Both are in degrees. The band is tilted from the equator, and rises across it at its crossing.
pub type Tilt = Int where 0 <= it <= 90
pub type Crossing = Int where 0 <= it <= 360

pub data Band { tilt: Tilt, crossing: Crossing }
pub Band is Json

// At this many degrees from its middle, the band has faded to about a third.
pub const half_width = 9.0

// A place in the sky, in degrees.
pub data Position { longitude: F64, latitude: F64 }

// The place that's `along` degrees round the band from its crossing, and `across` degrees aside.
pub fn Band.position(self, along: F64, across: F64) -> Position {
  tilted = rolled(direction(Position { longitude: along, latitude: across }), F64(@tilt))
  Position {
    longitude: tilted.y.atan2(tilted.x).to_degrees() + F64(@crossing),
    latitude: tilted.z.clamp(-1.0, 1.0).asin().to_degrees(),
  }
}

// How many degrees a place is from the middle of the band.
pub fn Band.distance_to(self, place: Position) -> F64 {
  turned = Position { ..place, longitude: place.longitude - F64(@crossing) }
  rolled(direction(turned), -F64(@tilt)).z.clamp(-1.0, 1.0).asin().to_degrees().abs()
}

// This is 1 in the middle of the band, and falls toward 0 on either side.
pub fn Band.glow_at(self, place: Position) -> F64 {
  (-(@distance_to(place) / half_width).powi(2)).exp()
}

fn direction(place: Position) -> Vec3<F64> {
  (longitude, latitude) = (place.longitude.to_radians(), place.latitude.to_radians())
  vec3(latitude.cos() * longitude.cos(), latitude.cos() * longitude.sin(), latitude.sin())
}

// Turns a direction about the axis that runs through longitude 0.
fn rolled(toward: Vec3<F64>, degrees: F64) -> Vec3<F64> {
  (sin, cos) = (degrees.to_radians().sin(), degrees.to_radians().cos())
  vec3(toward.x, toward.y * cos - toward.z * sin, toward.y * sin + toward.z * cos)
}
