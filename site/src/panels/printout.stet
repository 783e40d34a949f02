// The sheets that follow the plate in a printout. They're always in the page, though hidden on the
// screen, so that the browser's own Print gives the same as the button.
import ../chart/portrait { Portrait }
import ../rules/catalog { Entry }
import ../rules/fit { Fit }
import ../rules/index { Chapter, designation, part_played }
import ../telling
import ../wording { latitude_text, longitude_text, magnitude_text, percent }
import ../workshop

pub view Printout() {
  recipe = workshop.recipe

  <section class="printout">
    <header>
      <h2>"Index of the Stars"</h2>
      <p class="reading-note">
        if telling.tale.prints_faint_stars {
          "Every star"
        } else {
          "Every star down to the fourth magnitude"
        }
        " in " <i>{telling.tale.shown_title()}</i>
        ", with its number, magnitude, longitude and latitude. Those that bear a figure are in red."
      </p>
    </header>
    for chapter in workshop.chapters { <PrintedChapter chapter={chapter}/> }
    <p class="colophon">
      "Scattered from the seed “{recipe.seed}” at a density of {recipe.density.with_commas()}. "
      "The milky band is tilted {recipe.band.tilt}° and rises at {recipe.band.crossing}°. "
      "No figure is bent by more than {workshop.atlas.limit}%, and no star was moved."
    </p>
  </section>
}

view PrintedChapter(chapter: Chapter) {
  live fit = workshop.fits.first_where(fit => chapter.territory == :figure(fit.figure))
  live key_entries =
    chapter.entries.filter(entry => @fit is some(fit) and fit.stars.has(entry.star))
  live listed =
    chapter.entries.filter(entry => telling.tale.prints_faint_stars or entry.star.is_bright())

  legend = @fit.map(it => telling.tale.legend_of(it.figure)) else ""

  <article class="chapter" data-figure={@fit?.figure.slug()}>
    <div class="running-head"><h3>{telling.territory_name(chapter.territory)}</h3></div>
    <div class="contents">
      <div class="preface">
        if @fit is some(fit) {
          <Preface fit={fit} star_count={chapter.entries.size} key_entries={@key_entries}/>
          if not is_long(legend) { <p class="legend">{legend}</p> }
        }
      </div>
      <ol>
        for entry in @listed key entry.number {
          <li class.key-star={@key_entries.has(entry)}>
            <b>"{entry.number} "</b>
            <span>"{magnitude_text(entry.star.magnitude)} "</span>
            <span>"{longitude_text(entry.star.longitude)} "</span>
            <span>{latitude_text(entry.star.latitude)}</span>
          </li>
        }
      </ol>
      if is_long(legend) { <p class="legend long">{legend}</p> }
    </div>
  </article>
}

// The preface has about 45 letters to a line, and room for 6 lines beside a chapter's stars.
fn is_long(legend: Str) -> Bool {
  legend.lines().sum(line => max(1, line.char_count().ceil_div(45))) > 6
}

view Preface(fit: Fit, star_count: Int, key_entries: [Entry]) {
  <p class="whereabouts">
    <i>{fit.model().latin()}</i>
    " · {fit.hemisphere().title} · {star_count.with_commas()} stars · bent {percent(fit.distortion())}"
  </p>
  <Portrait fit={fit}/>
  <ul>
    for entry in key_entries key entry.number {
      <li><b>{designation(entry, workshop.folio)}</b>" {part_played(entry, [fit])}"</li>
    }
  </ul>
}
