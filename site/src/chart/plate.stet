// The whole engraved sheet.
import ../rules/star { chart_radius }
import ./hemisphere { HemisphereChart }

pub view Plate() {
  <svg class="plate" viewBox="0 0 2140 1340" role="group" aria-label="The two hemispheres">
    <clipPath id="inside-rim"><circle r={chart_radius}/></clipPath>
    <rect class="paper" width="2140" height="1340"/>
    <g transform="translate(565 730)"><HemisphereChart hemisphere={:north}/></g>
    <g transform="translate(1575 730)"><HemisphereChart hemisphere={:south}/></g>
  </svg>
}
