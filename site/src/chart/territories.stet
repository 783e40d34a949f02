// The territories of one hemisphere, each with a wash of its figure's color along its border.
import ../drawing/borders { regions }
import ../rules/star { Hemisphere }
import ../rules/territory { landmarks_of }
import ../spotlight
import ../workshop

pub view Territories(hemisphere: Hemisphere) {
  live drawn = regions(landmarks_of(workshop.fits, hemisphere))

  for region in @drawn {
    number = Int(region.figure)
    <g
      class="territory"
      role="presentation"
      class.spotlit={spotlight.is_on(region.figure)}
      data-figure={region.figure.name}
      on.click={spotlight.toggle(region.figure)}
      style.color={region.figure.sketch().boldest_tint().color}
    >
      <clipPath id="territory-{number}"><path d={region.outline}/></clipPath>
      <path class="wash" d={region.outline} clip-path="url(#territory-{number})"/>
    </g>
  }
  <path class="frontiers" d={@drawn.map(region => region.frontier).join("")}/>
}
