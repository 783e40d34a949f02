// A card for each chosen figure, on which it's named, locked and given its legend.
import icons { Icon }
import widgets/toasts
import ../chart/emblem { Emblem }
import ../chart/portrait { Portrait }
import ../kit/figures { Figure }
import ../rules/fit { Fit }
import ../spotlight
import ../telling
import ../typing { LimitedInput, LimitedTextArea }
import ../wording { percent }
import ../workshop
import ./star_prompt { StarPrompt }

pub view Constellations() {
  if workshop.chosen.is_empty() {
    <p class="empty">"Your tale has no figures yet. Choose some from the kit."</p>
  }
  <div class="constellations">
    for figure in workshop.chosen key figure {
      <Constellation figure={figure}>
        <button
          class="icon small"
          aria-label="Show {telling.name_of(figure)} on the chart"
          data-tip="Show on the chart"
          disabled={workshop.unplaced.has(figure)}
          on.click={spotlight.visit_figure(figure)}
        >
          <Icon name={icons.locate}/>
        </button>
      </Constellation>
    }
  </div>
}

// The children go in the card's top corner.
pub view Constellation(figure: Figure, children: view(), is_picked: Bool = false) {
  live fit = workshop.atlas.fit_of(figure)
  live model = workshop.folio.model_of(figure)

  title = @model.title()

  <article class="constellation" data-figure={figure.slug()} aria-label={telling.name_of(figure)}>
    <div class="likeness" class.unplaced={@fit is none}>
      if @fit is some(fit) { <Portrait fit={fit}/> } else { <Emblem model={@model}/> }
    </div>
    <div class="corner">children()</div>
    <LimitedInput
      field={:name}
      class="name"
      aria-label="Name for {title}"
      placeholder={title}
      text={telling.tale.names.get(figure) else title}
      on.input={telling.set_name(figure, value)}
    />
    if @fit is some(fit) {
      <Facts fit={fit}/>
      if is_picked { <StarPrompt fit={fit}/> }
    } else {
      <p class="facts">
        "Not in the sky. No free stars were found that fit it within {workshop.atlas.limit}%."
      </p>
    }
    <LimitedTextArea
      field={:legend}
      aria-label="Legend of {title}"
      placeholder="How did it come to be in the sky?"
      text={telling.tale.legend_of(figure)}
      on.input={telling.set_legend(figure, value)}
    />
    <Actions figure={figure} is_placed={@fit is not none}/>
  </article>
}

view Facts(fit: Fit) {
  live star_count = workshop.entries.count(entry => entry.territory == :figure(fit.figure))

  limit = workshop.atlas.limit

  <div class="facts">
    <p class="whereabouts">
      <i>{fit.model().latin()}</i>" · {fit.hemisphere().title} · {@star_count.with_commas()} stars"
    </p>
    <p class="distortion">
      <meter aria-label="Distortion" max={limit * 10} value={fit.distortion()}></meter>
      "Bent {percent(fit.distortion())} of {limit}%"
    </p>
  </div>
}

view Actions(figure: Figure, is_placed: Bool) {
  is_locked = workshop.is_locked(figure)

  <footer>
    <button
      class="small lock"
      class.locked={is_locked}
      disabled={not is_placed}
      on.click={workshop.toggle_lock(figure)}
    >
      if is_locked {
        <Icon name={icons.lock}/>"Unlock"
      } else {
        <Icon name={icons.lock_open}/>"Lock"
      }
    </button>
    <button class="small" disabled={is_locked} on.click={look_again(figure)}>
      <Icon name={icons.telescope}/>
      if is_placed { "Look elsewhere" } else { "Look again" }
    </button>
  </footer>
}

fn look_again(figure: Figure) {
  before = workshop.fits
  workshop.search_again([figure])
  if workshop.fits == before {
    toasts.show(
      "No other place turned up for {telling.name_of(figure)}. Searching again for them all may make room."
    )
  }
}
