// The frame of the plate, its title and its key. The style sheet says where each piece goes.
import ../drawing/engraving { engrave }
import ../drawing/glyphs { glyph }
import ../drawing/labels { width_in_ems }
import ../kit/ornaments
import ../kit/sketch { Sketch }
import ../rules/plane { point }
import ../telling
import ../wording { in_two_lines }
import ../workshop
import ./figure { Engraving }

// It's enlarged before it's engraved, so that its hatching is as fine as the figures'.
pub view Ornament(sketch: Sketch, scale: F64, ...g) {
  live cuts = engrave(sketch, run => run.map(at => at * scale))

  <g ...><Engraving cuts={@cuts} tints={sketch.tints}/></g>
}

pub view Backdrop(width: Int, height: Int, ...g) {
  <g ...>
    <rect class="ground" width={width} height={height}/>
    <path class="ruling" d="M{width / 2} 0V{height}" stroke-width={width}/>
  </g>
}

// This is drawn over the clouds, and trims them.
pub view Frame(width: Int, height: Int, ...g) {
  <g class="frame" ...>
    for (inset, band) in [(0, Band.margin), (30, Band.gilding), (30, Band.beads)] key band {
      <rect class={band} x={inset} y={inset} width={width - 2 * inset} height={height - 2 * inset}/>
    }
    for inset in [14, 20, 40, 44] {
      <rect
        class="rule"
        class.heavy={inset == 14}
        x={inset}
        y={inset}
        width={width - 2 * inset}
        height={height - 2 * inset}
      />
    }
  </g>
}

type Band = margin | gilding | beads

pub view Cartouche() {
  live lines = in_two_lines(telling.tale.shown_title(), 18)

  widest = @lines.map(line => width_in_ems(line)).max() else 1.0
  size = min(if @lines.size == 1 { 60.0 } else { 48.0 }, 460.0 / widest)
  figures = workshop.fits.size.with_noun("figure", "figures")

  <g class="cartouche">
    <Ornament sketch={ornaments.cartouche} scale={7.2} transform="translate(-360 -115)"/>
    <ellipse class="tablet" rx="262" ry="90"/>
    <ellipse class="rule" rx="255" ry="84"/>
    for i, line in @lines key i {
      <text
        class="title"
        font-size={size.round()}
        y={if @lines.size == 1 { 12 } else { 45 * i - 21 }}
      >
        {line}
      </text>
    }
    <text class="subtitle" y="56">
      "{figures} and {workshop.sky.stars.size.with_commas()} stars"
    </text>
  </g>
}

const class_numerals = ["I", "II", "III", "IV", "V", "VI"]

pub view MagnitudeKey() {
  <g class="magnitudes">
    <path
      class="gilded"
      d="M-196 -62H196A22 22 0 0 0 218 -40V40A22 22 0 0 0 196 62H-196A22 22 0 0 0 -218 40V-40A22 22 0 0 0 -196 -62Z"
    />
    <path
      class="tablet"
      d="M-189 -53H189A30 30 0 0 0 209 -33V33A30 30 0 0 0 189 53H-189A30 30 0 0 0 -209 33V-33A30 30 0 0 0 -189 -53Z"
    />
    <text class="heading" y="-25">"Magnitudes"</text>
    for class in 1..=6 {
      x = 50.0 * F64(class) - 212.0
      <path class="stars class-{class}" d={glyph(class, point(x, 4.0))}/>
      <text x={x} y="38">{class_numerals[class - 1]}</text>
    }
    <circle class="halos" cx="150" cy="4" r="7.5"/>
    <text x="150" y="38" font-style="italic">"key star"</text>
  </g>
}
