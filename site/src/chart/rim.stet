// The graduated ring round a hemisphere, and the grid inside it.
import ../drawing/paths { coordinates, spokes }
import ../rules/plane { polar }
import ../rules/star { Hemisphere, chart_radius }

pub const rim_radius = 505.0

pub view Graticule() {
  <g class="graticule">
    for latitude in [15, 30, 45, 60, 75] { <circle r={chart_radius - 5.0 * F64(latitude)}/> }
    <path d={spokes(12.0, chart_radius, 30)}/>
    <circle r="12"/>
    for latitude in [15, 30, 45, 60, 75] {
      <text x="4" y={5.0 * F64(latitude) - chart_radius - 4.0}>"{latitude}°"</text>
    }
  </g>
}

pub view Rim(hemisphere: Hemisphere) {
  <g class="rim">
    <circle class="gilt" r="487.5"/>
    <circle class="checkers" r="454" pathLength="360"/>
    <path class="ticks" d={spokes(458.0, 464.0, 1) + spokes(458.0, 470.0, 5)}/>
    for radius in [450, 458, 470, 500] { <circle class="rule" r={radius}/> }
    <circle class="rule heavy" r={rim_radius}/>
    for longitude in 0..360 by 10 {
      at = hemisphere.project(F64(longitude), 0.0)
      <text transform="rotate({(at.y.atan2(at.x).to_degrees() + 90.0).round()})" y="-479">
        "{longitude}"
      </text>
    }
    <path id="arch-{hemisphere.name}" class="unseen" d={arch(rim_radius + 14.0)}/>
    <text class="hemisphere-name">
      <textPath href="#arch-{hemisphere.name}" startOffset="50%">{hemisphere.latin}</textPath>
    </text>
  </g>
}

fn arch(radius: F64) -> Text {
  "M{coordinates(polar(radius, 200.0))}A{radius} {radius} 0 0 1 {coordinates(polar(radius, 340.0))}"
}
