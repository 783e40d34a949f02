// What the picked figure's card says about choosing its stars.
import ../marking { Wait }
import ../rules/fit { Fit }
import ../rules/index { designation, part_played }
import ../rules/star_choice { Refusal }
import ../telling
import ../wording { percent }
import ../workshop

pub view StarPrompt(fit: Fit) {
  if marking.wait is none {
    <p class="star-hint">
      if workshop.is_locked(fit.figure) {
        "Unlock it to choose its stars."
      } else {
        "Click or tap a ringed star to choose another."
      }
    </p>
  }

  // This is there before the wait begins, so that a screen reader reads out what comes into it.
  <div class="star-prompt" role="status">
    if marking.wait is some(wait) and fit.stars.find(wait.marked) is some(key) {
      <p class="request">"Choose a star for {fit.model().part(key)}."</p>
      <button class="small" on.click={marking.stop()}>"Cancel"</button>
      if wait.refusal is some(refusal) { <p class="refusal">{reason(refusal, wait, fit)}</p> }
    }
  </div>
}

fn reason(refusal: Refusal, wait: Wait, fit: Fit) -> Text {
  entry = workshop.entries.first_where(it => wait.tried == it.star)
  star = entry.map(it => designation(it, workshop.folio)) else "That star"
  match refusal {
    :locked => "{telling.name_of(fit.figure)} is locked. Unlock it first."
    :no_bright_star => "There’s no bright star near that spot."
    :taken => {
      held = entry else panic("a star was tried")
      "{star} is already {part_played(held, workshop.fits)} of {telling.territory_name(held.territory)}."
    }
    :across_the_equator => "{star} is in the other hemisphere."
    :too_bent(bent) =>
      "{star} would bend it {percent(bent)}, and the limit is {workshop.atlas.limit}%."
    :no_room(:rim) => "{star} would take it over the rim."
    :no_room(:neighbor(other)) => "{star} would take it too near {telling.name_of(other)}."
  }
}
