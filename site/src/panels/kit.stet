// The tray of figures to choose from.
import icons { Icon }
import ../chart/emblem { Emblem }
import ../kit/figures { Figure }
import ../workshop

pub view Kit() {
  <section class="kit" aria-labelledby="kit-heading">
    <h2 id="kit-heading">
      "The kit" <small>"{workshop.chosen.size} of {workshop.kit.size} chosen"</small>
    </h2>
    <div class="tiles">
      for figure in workshop.kit key figure { <Tile figure={figure}/> }
    </div>
  </section>
}

view Tile(figure: Figure) {
  live model = workshop.folio.model_of(figure)

  <button
    class="tile plain"
    data-figure={figure.slug()}
    aria-pressed={workshop.chosen.has(figure)}
    on.click={workshop.toggle_chosen(figure)}
  >
    <Emblem model={@model}/>
    <span>{@model.title().replace("The ", "")}</span>
    if workshop.is_locked(figure) { <Icon class="mark locked" name={icons.lock}/> }
    if workshop.unplaced.has(figure) { <Icon class="mark unplaced" name={icons.search_x}/> }
  </button>
}
