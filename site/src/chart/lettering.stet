// The figures' names and the stars' numbers.
import ../drawing/glyphs { glyph_radius }
import ../drawing/labels { Label, place_labels }
import ../rules/catalog { Entry }
import ../rules/star { Hemisphere }
import ../telling
import ../workshop
import ./padlock { Padlock }

pub view Names(hemisphere: Hemisphere) {
  live fits = workshop.fits.filter(fit => fit.hemisphere() == hemisphere)
  live names = @fits.map(fit => telling.name_of(fit.figure))
  live labels = place_labels(@fits, @names)

  for label in @labels { <Name label={label}/> }
  if @fits.is_empty() {
    <text class="uncharted" y="-100">{hemisphere.uncharted}</text>
  }
}

view Name(label: Label) {
  <g
    class="label"
    data-figure={label.figure.name}
    transform="translate({label.middle.x.round()} {label.middle.y.round()})"
  >
    <text class="name" y="-5" font-size={label.font_size.round_to(1)}>{label.name}</text>
    <text class="latin" x="-14" y="15">{label.figure.latin}</text>
    <Padlock
      figure={label.figure}
      name={label.name}
      x={3.7 * F64(label.figure.latin.size) + 3.0}
      y={13.0}
    />
  </g>
}

// Numbering every star would bury the drawings, so the faint ones go without.
pub view Numbers(hemisphere: Hemisphere) {
  live key_stars = Set.of(workshop.fits.flat_map(fit => fit.stars))
  live shown =
    workshop.entries.filter(entry => entry.star.hemisphere() == hemisphere and is_numbered(entry))

  fn is_numbered(entry: Entry) -> Bool { entry.star.class() <= 3 or @key_stars.has(entry.star) }

  <g class="numbers">
    for entry in @shown key entry.star.id {
      at = entry.star.point()
      reach = 0.7
        * max(glyph_radius(entry.star.class()), if @key_stars.has(entry.star) { 9.0 } else { 3.0 })
      <text x={(at.x + reach).round_to(1)} y={(at.y - reach).round_to(1)} data-star={entry.star.id}>
        "{entry.number}"
      </text>
    }
  </g>
}
