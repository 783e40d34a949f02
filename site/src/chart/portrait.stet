// A placed figure by itself, with its own stars.
import ../drawing/glyphs { glyphs_of }
import ../rules/fit { Fit }
import ../rules/footprint { edge_of }
import ./figure { PlacedFigure }

pub view Portrait(fit: Fit) {
  live outline = edge_of(fit)

  (xs, ys) = (@outline.map(at => at.x), @outline.map(at => at.y))
  (left, top) = ((xs.min() else 0.0) - 14.0, (ys.min() else 0.0) - 14.0)
  (right, bottom) = ((xs.max() else 0.0) + 14.0, (ys.max() else 0.0) + 14.0)

  <svg
    class="portrait"
    viewBox="{left.round()} {top.round()} {(right - left).round()} {(bottom - top).round()}"
    aria-hidden="true"
  >
    <PlacedFigure fit={fit}/>
    <path class="own-stars" d={glyphs_of(fit.stars)}/>
  </svg>
}
