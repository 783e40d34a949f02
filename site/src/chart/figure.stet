// A figure's drawing, and the lines that join its stars.
import ../drawing/engraving { Cut, engrave_fit }
import ../drawing/paths { disc, line_through }
import ../kit/sketch { Tint }
import ../rules/fit { Fit }

pub view Engraving(cuts: [Cut], tints: (Tint, Tint)) {
  <g class="engraving" style.--body-tint={tints.0.color} style.--accent-tint={tints.1.color}>
    for i, cut in cuts key i {
      is_shaded = not cut.hatching.is_empty()
      if is_shaded { <path class="swell" d={cut.outline}/> }
      <path class={cut.pen.name} d={cut.outline} style.--body-tint={cut.tint?.color}/>
      if is_shaded { <path class="hatching" d={cut.hatching}/> }
    }
  </g>
}

pub view PlacedFigure(fit: Fit) {
  live sketch = fit.model().sketch()
  live cuts = engrave_fit(fit)

  points = fit.points()

  <g class="figure" data-figure={fit.figure.slug()} style.--turn="{fit.figure.rank()}">
    <Engraving cuts={@cuts} tints={@sketch.tints}/>
    <path
      class="links"
      d={@sketch.links.map(run => line_through(run.map(i => points[i]))).join("")}
    />
    <path class="halos" d={points.map(at => disc(at, 7.5)).join("")}/>
  </g>
}
