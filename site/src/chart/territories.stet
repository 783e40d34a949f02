// The territories of one hemisphere, each with a wash of its figure's color along its border.
import ../drawing/borders { regions }
import ../marking
import ../rules/star { Hemisphere }
import ../rules/territory { landmarks_of }
import ../spotlight
import ../workshop

pub view Territories(hemisphere: Hemisphere) {
  live drawn = regions(landmarks_of(workshop.fits, hemisphere))

  for region in @drawn {
    number = workshop.kit.find(region.figure) else continue
    <g
      class="territory"
      role="presentation"
      class.spotlit={spotlight.is_on(region.figure)}
      data-figure={region.figure.slug()}
      on.click={if not marking.takes(event) { spotlight.toggle(region.figure) }}
      style.color={workshop.folio.model_of(region.figure).boldest_tint().color}
    >
      <clipPath id="territory-{number}"><path d={region.outline}/></clipPath>
      <path class="wash" d={region.outline} clip-path="url(#territory-{number})"/>
    </g>
  }
  <path class="frontiers" d={@drawn.map(region => region.frontier).join("")}/>
}
