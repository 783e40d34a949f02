// The atlas's title, and how it's to be colored and printed.
import ../rules/tale { Coloring, first_title }
import ../telling
import ../typing { LimitedInput }

pub view Frontispiece() {
  <div class="frontispiece">
    <label class="title-field">
      "Title"
      <LimitedInput
        field={:title}
        placeholder={first_title}
        text={telling.tale.title}
        on.input={telling.set_title(value)}
      />
    </label>
    <div class="segmented" role="group" aria-label="Coloring">
      for coloring in Coloring.all {
        <button
          aria-pressed={telling.tale.coloring == coloring}
          on.click={telling.set_coloring(coloring)}
        >
          {coloring.title}
        </button>
      }
    </div>
    <label class="depth">
      <input
        type="checkbox"
        checked={telling.tale.prints_faint_stars}
        on.change={telling.set_prints_faint_stars(checked)}
      />
      "Print the faint stars in the index"
    </label>
  </div>
}
