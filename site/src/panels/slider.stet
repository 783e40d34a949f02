// A slider for a setting that's slow to apply. It sends `on.slide` as it moves, and `on.choose`
// only when it's let go.
pub view Slider(
  label: Str,
  unit: Str,
  current: Int,
  low: Int,
  high: Int,
  step: Int = 1,
  on.slide: Int?,
  on.choose: Int,
) {
  // The place of the thumb, while that differs from the setting.
  var held: Int? = none

  fn hold(place: Int?) {
    @held = if place == current { none } else { place }
    on.slide(@held)
  }

  shown = @held else current

  <label class="slider">
    <span>{label}</span>
    <span class="reading" aria-hidden="true">"{shown.with_commas()}{unit}"</span>
    <input
      type="range"
      aria-label={label}
      min={low}
      max={high}
      step={step}
      value={shown}
      on.input={hold(value)}
      on.change={
        on.choose(value)
        hold(none)
      }
      on.blur={hold(none)}
    />
  </label>
}
