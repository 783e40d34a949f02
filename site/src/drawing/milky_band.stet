// The milky band as an engraver would draw it, in layers of cloud with a stipple over them.
import random
import ../rules/band { Band, half_width }
import ../rules/plane { Point }
import ../rules/sky { numbers_for }
import ../rules/star { Hemisphere }
import ./paths { disc, dot }

pub data BandDrawing { clouds: List<Text>, stipple: Text }

// A layer's puffs stray about this many degrees from the middle of the band, and have this radius.
data Layer { spread: F64, radius: F64 }

const layers = [
  Layer { spread: 5.5, radius: 34.0 },
  Layer { spread: 3.6, radius: 22.0 },
  Layer { spread: 2.2, radius: 11.0 },
]

const puffs_per_layer = 420
const stipple_dots = 4200

pub fn draw_band(seed: Str, band: Band, hemisphere: Hemisphere) -> BandDrawing {
  var rng = numbers_for(seed, :band_clouds)
  clouds = layers.map(layer => {
    puffs = strew(edit rng, band, hemisphere, puffs_per_layer, layer.spread)
    puffs.map(((at, size)) => disc(at, layer.radius * (0.6 + 0.6 * size))).join("")
  })

  dots = strew(edit rng, band, hemisphere, stipple_dots, half_width * 0.8)
  BandDrawing { clouds, stipple: dots.map(((at, _)) => dot(at)).join("") }
}

// Points along the band, each with a size from 0 to 1. The same random numbers are drawn wherever
// the band lies, so its clouds keep their shapes as it's tilted.
fn strew(
  edit rng: random.Rng,
  band: Band,
  hemisphere: Hemisphere,
  count: Int,
  spread: F64,
) -> List<(Point, F64)> {
  var points = List<(Point, F64)>()
  for i in 0..count {
    along = 360.0 * F64(i) / F64(count)
    swell = 1.0 + 0.35 * (along * 3.0).to_radians().sin() + 0.2 * (along * 7.0).to_radians().cos()
    place = band.position(along, (rng.float() + rng.float() - 1.0) * 2.0 * spread * swell)
    size = rng.float()

    // A puff that's just over the equator still shows at the rim.
    height = if hemisphere == :north { place.latitude } else { -place.latitude }
    if height > -9.0 {
      points.push((hemisphere.project(place.longitude, place.latitude), size))
    }
  }

  points
}
