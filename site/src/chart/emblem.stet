// A figure as it is in the kit, before any bending.
import ../drawing/engraving { engrave }
import ../kit/figures { Figure }
import ./figure { Engraving }

pub view Emblem(figure: Figure) {
  live cuts = engrave(figure.sketch(), run => run)

  <svg class="emblem" viewBox="-2 -2 104 104" aria-hidden="true">
    <Engraving cuts={@cuts} tints={figure.sketch().tints}/>
  </svg>
}
