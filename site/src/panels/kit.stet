// The tray of figures to choose from.
import icons { Icon }
import ../chart/emblem { Emblem }
import ../kit/figures { Figure }
import ../workshop

pub view Kit() {
  <section class="kit" aria-labelledby="kit-heading">
    <h2 id="kit-heading">
      "The kit" <small>"{workshop.chosen.size} of {Figure.all.size} chosen"</small>
    </h2>
    <div class="tiles">
      for figure in Figure.all { <Tile figure={figure}/> }
    </div>
  </section>
}

view Tile(figure: Figure) {
  <button
    class="tile plain"
    data-figure={figure.name}
    aria-pressed={workshop.chosen.has(figure)}
    on.click={workshop.toggle_chosen(figure)}
  >
    <Emblem figure={figure}/>
    <span>{figure.title.replace("The ", "")}</span>
    if workshop.is_locked(figure) { <Icon class="mark locked" name={icons.lock}/> }
    if workshop.unplaced.has(figure) { <Icon class="mark unplaced" name={icons.search_x}/> }
  </button>
}
