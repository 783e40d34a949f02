// A figure as it is in the kit, before any bending.
import ../drawing/engraving { engrave }
import ../kit/model { Model }
import ./figure { Engraving }

pub view Emblem(model: Model) {
  live sketch = model.sketch()
  live cuts = engrave(@sketch, run => run)

  <svg class="emblem" viewBox="-2 -2 104 104" aria-hidden="true">
    <Engraving cuts={@cuts} tints={@sketch.tints}/>
  </svg>
}
