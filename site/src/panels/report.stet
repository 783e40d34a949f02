// What the last search found, and what to try if it fell short.
import ../telling
import ../wording { in_prose }
import ../workshop

pub view Report() {
  placed = workshop.fits.size.with_noun("figure", "figures")

  <div class="report" role="status">
    <p class="tally">
      "{placed} among {workshop.sky.stars.size.with_commas()} stars, {workshop.atlas.locked.size} locked"
    </p>
    <p class="advice" class.warning={not workshop.unplaced.is_empty()}>{advice()}</p>
  </div>
}

fn advice() -> Text {
  if workshop.chosen.is_empty() {
    return "Choose a figure from the kit, and it will be looked for."
  }

  if workshop.unlocked.is_empty() {
    return "Every figure is locked. Your atlas is ready to print."
  }

  if workshop.unplaced.is_empty() {
    return "Lock the finds you love, then search again for the rest."
  }

  names = workshop.unplaced.map(figure => telling.name_of(figure))
  who = if names.size > 3 { "{names.size} figures" } else { in_prose(names) }
  "No place was found for {who}. Search again, add stars or allow more distortion."
}
