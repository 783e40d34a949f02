// The settings that make the sky, and the distortion limit.
import icons { Icon }
import unicode
import ../kit/words { is_blank }
import ../rules/band { Band }
import ../rules/fit { Limit, max_limit, min_limit }
import ../rules/sky { Recipe, max_density, min_density }
import ../typing { LimitedInput }
import ../workshop
import ./slider { Slider }

pub view Settings() {
  recipe = workshop.recipe

  <section class="settings" aria-labelledby="sky-heading">
    <h2 id="sky-heading">"The sky"</h2>
    <Seed/>
    <Slider
      label="Density"
      unit=" in the open sky"
      current={recipe.density}
      low={min_density}
      high={max_density}
      step={100}
      on.choose={change_sky(Recipe { ..workshop.recipe, density: value })}
    />
    <BandSliders band={recipe.band}/>
    <Slider
      label="Distortion limit"
      unit="%"
      current={workshop.atlas.limit}
      low={min_limit}
      high={max_limit}
      on.choose={change_limit(value)}
    />
    <p class="hint">"A figure may bend this far to reach its stars. The stars never move."</p>
  </section>
}

view BandSliders(band: Band) {
  <Slider
    label="Tilt of the milky band"
    unit="°"
    current={band.tilt}
    low={0}
    high={90}
    on.slide={workshop.try_band(value.map(tilt => Band { ..band, tilt }))}
    on.choose={change_sky(Recipe { ..workshop.recipe, band: Band { ..band, tilt: value } })}
  />
  <Slider
    label="Where the band rises"
    unit="°"
    current={band.crossing}
    low={0}
    high={360}
    step={5}
    on.slide={workshop.try_band(value.map(crossing => Band { ..band, crossing }))}
    on.choose={change_sky(Recipe { ..workshop.recipe, band: Band { ..band, crossing: value } })}
  />
}

view Seed() {
  <div class="seed">
    <label for="seed">"Seed"</label>
    <LimitedInput
      field={:seed}
      id="seed"
      autocomplete="off"
      spellcheck="false"
      text={workshop.recipe.seed}
      on.change={sow(value)}
    />
    <button
      class="icon"
      aria-label="Scatter a new sky"
      data-tip="Scatter a new sky"
      on.click={sow(random_seed())}
    >
      <Icon name={icons.dices}/>
    </button>
  </div>
}

// A blank seed is turned down, and the field goes back to the one that it had.
fn sow(typed: Str) {
  seed = unicode.trim(typed)
  if not is_blank(seed) { change_sky(Recipe { ..workshop.recipe, seed }) }
}

const seed_moods =
  "amber distant drowsy first frosted hidden hollow patient salt silver velvet wandering"

const seed_things =
  "bramble cradle ember ferry harvest honey lullaby morning orchard river thimble winter"

fn random_seed() -> Text {
  loop {
    seed = "{any_word_of(seed_moods)} {any_word_of(seed_things)}"
    if seed != workshop.recipe.seed { return seed }
  }
}

fn any_word_of(text: Str) -> Text {
  words = text.words().list()
  words[Random.below(words.size)]
}

// These two are private, and app.stet lets nothing else resettle the atlas.
fn change_sky(recipe: Recipe) { workshop.resettle(recipe, workshop.atlas.limit) }

fn change_limit(limit: Limit) { workshop.resettle(workshop.recipe, limit) }
