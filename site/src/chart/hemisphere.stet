// One half of the sky, drawn round its pole.
import ../drawing/glyphs { glyphs_of }
import ../drawing/milky_band { draw_band }
import ../marking
import ../rules/star { Hemisphere }
import ../spotlight
import ../workshop
import ./figure { PlacedFigure }
import ./lettering { Names, Numbers }
import ./rim { Graticule, Rim, rim_radius }
import ./rings { MarkedStar, SpotlitStar }
import ./territories { Territories }

pub view HemisphereChart(hemisphere: Hemisphere) {
  <g class="hemisphere {hemisphere.name}">
    <circle class="night" r={rim_radius}/>
    <g clip-path="url(#inside-rim)">
      <MilkyBand hemisphere={hemisphere}/>
      <Territories hemisphere={hemisphere}/>
    </g>
    <Graticule/>
    // A figure that has moved to other stars is drawn afresh, so it's seen to be inked in.
    for fit in workshop.fits if fit.hemisphere() == hemisphere key (fit.figure, fit.stars) {
      <PlacedFigure fit={fit}/>
    }
    <Rim hemisphere={hemisphere}/>
    // The mark lies under the stars, since the one that she wants may be right beside it.
    if marking.wait is some(wait) { <MarkedStar wait={wait} hemisphere={hemisphere}/> }
    <Stars hemisphere={hemisphere}/>
    <Numbers hemisphere={hemisphere}/>
    <Names hemisphere={hemisphere}/>
    if spotlight.star is some(entry) and entry.star.hemisphere() == hemisphere {
      <SpotlitStar entry={entry}/>
    }
  </g>
}

view MilkyBand(hemisphere: Hemisphere) {
  live drawing = draw_band(workshop.recipe.seed, workshop.drawn_band, hemisphere)

  for i, cloud in @drawing.clouds key i { <path class="cloud" d={cloud}/> }
  <path class="stipple" d={@drawing.stipple}/>
}

// There are thousands of stars, so each class of them is a single path.
view Stars(hemisphere: Hemisphere) {
  live stars = workshop.sky.stars.filter(star => star.hemisphere() == hemisphere)

  for class in reverse 1..=6 {
    <path class="stars class-{class}" d={glyphs_of(@stars.filter(star => star.class() == class))}/>
  }
}
