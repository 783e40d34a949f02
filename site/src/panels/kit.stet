// The tray of figures to choose from.
import icons { Icon }
import ../chart/emblem { Emblem }
import ../drafting
import ../kit/figures { Figure }
import ../telling
import ../workshop

pub view Kit() {
  <section class="kit" aria-labelledby="kit-heading">
    <h2 id="kit-heading">
      "The kit" <small>"{workshop.chosen.size} of {workshop.kit.size} chosen"</small>
    </h2>
    <div class="tiles">
      for figure in workshop.kit key figure {
        if figure is :own(id) {
          <OwnTile id={id}/>
        } else {
          <Tile figure={figure} name={figure.title}/>
        }
      }
    </div>
    <button class="draw" on.click={drafting.open_blank()}>
      <Icon name={icons.pencil}/>"Draw a figure"
    </button>
  </section>
}

view OwnTile(id: Int) {
  name = telling.name_of(:own(id))

  <div class="own-tile">
    <Tile figure={:own(id)} name={name}/>
    <button
      class="ghost icon"
      aria-label="Redraw {name}"
      data-tip="Redraw"
      on.click={drafting.reopen(id)}
    >
      <Icon name={icons.pencil}/>
    </button>
    <button
      class="ghost icon"
      aria-label="Delete {name}"
      data-tip="Delete"
      on.click={workshop.ask_to_delete(id)}
    >
      <Icon name={icons.trash_2}/>
    </button>
  </div>
}

view Tile(figure: Figure, name: Str) {
  live model = workshop.folio.model_of(figure)

  <button
    class="tile plain"
    data-figure={figure.slug()}
    aria-pressed={workshop.chosen.has(figure)}
    on.click={workshop.toggle_chosen(figure)}
  >
    <Emblem model={@model}/>
    <span>{name.strip_prefix("The ") else name}</span>
    if workshop.is_locked(figure) { <Icon class="mark locked" name={icons.lock}/> }
    if workshop.unplaced.has(figure) { <Icon class="mark unplaced" name={icons.search_x}/> }
  </button>
}
