// The figures' names and the stars' numbers.
import ../drawing/labels { Label, leading, place_labels }
import ../drawing/numbering { Numeral, Weight, number_stars }
import ../marking
import ../rules/catalog { Entry }
import ../rules/plane { Point, distance, point }
import ../rules/star { Hemisphere, chart_radius }
import ../spotlight
import ../telling
import ../workshop
import ./padlock { Padlock }

pub view Names(hemisphere: Hemisphere) {
  live fits = workshop.fits.filter(fit => fit.hemisphere() == hemisphere)
  live names = @fits.map(fit => telling.name_of(fit.figure))
  live labels = place_labels(@fits, @names)

  for label in @labels {
    <Name label={label} room={room_round_padlock(label, @labels)}/>
  }
  if @fits.is_empty() {
    <text class="uncharted" y="-100">{hemisphere.uncharted}</text>
  }
}

// The padlock follows the Latin name. This is measured from the middle of the label.
fn padlock_offset(label: Label) -> Point {
  point((label.half_latin() + 3.0).round(), (13.0 + label.spread()).round())
}

// Halfway to the next padlock.
fn room_round_padlock(label: Label, labels: [Label]) -> F64 {
  others = labels.filter(other => other.figure != label.figure)
  apart = others.map(other => distance(padlock_of(label), padlock_of(other))).min()
  (apart else chart_radius) / 2.0
}

fn padlock_of(label: Label) -> Point { label.middle.map(it => it.round()) + padlock_offset(label) }

view Name(label: Label, room: F64) {
  <g
    class="label"
    id={if spotlight.is_on(label.figure) { "spotlit" }}
    data-figure={label.figure.slug()}
    transform="translate({label.middle.x.round()} {label.middle.y.round()})"
  >
    for i, line in label.lines key i {
      y = F64(i) * leading * label.font_size - 5.0 - label.spread()
      <text class="name" y={y.round_to(1)} font-size={label.font_size.round_to(1)}>{line}</text>
    }
    <text
      class="latin"
      y={(15.0 + label.spread()).round_to(1)}
      font-size={label.latin_size.round_to(1)}
    >
      {label.latin}
    </text>
    <Padlock
      figure={label.figure}
      name={telling.name_of(label.figure)}
      at={padlock_offset(label)}
      room={room}
    />
  </g>
}

// Numbering every star would bury the drawings, so the faint ones go without unless their territory
// has been picked. While she's choosing a star, those too faint to choose would bury the mark.
pub view Numbers(hemisphere: Hemisphere) {
  live key_stars = Set.of(workshop.fits.flat_map(fit => fit.stars))
  live entries = workshop.entries.filter(entry => entry.star.hemisphere() == hemisphere)
  live keys = @entries.filter(entry => @key_stars.has(entry.star))
  live others = @entries.filter(entry => not @key_stars.has(entry.star))
  live standing = @others.filter(entry => entry.star.class() <= 3)
  live picked = @others.filter(entry => entry.star.class() > 3 and is_picked(entry))
  live numerals = number_stars(@keys, @standing, @picked).numerals
    .sorted_by(numeral => { (numeral.entry.star.magnitude, numeral.entry.star.id) })

  for weight in Weight.all {
    <g class="numbers {weight.name}" font-size={weight.font_size}>
      for numeral in @numerals if numeral.weight == weight key numeral.entry.star.id {
        if marking.wait is none or numeral.entry.star.is_bright() { <Number numeral={numeral}/> }
      }
    </g>
  }
}

fn is_picked(entry: Entry) -> Bool {
  entry.territory is :figure(figure) and spotlight.is_on(figure)
}

view Number(numeral: Numeral) {
  <text x={numeral.at.x} y={numeral.at.y} dy={numeral.drop} text-anchor={numeral.anchor.name}>
    "{numeral.entry.number}"
  </text>
}
