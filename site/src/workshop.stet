// The atlas that's being worked on. The views read it here, and change it through these functions.
import ./kit/figures { Figure }
import ./rules/atlas { Atlas }
import ./rules/catalog { catalog }
import ./rules/finding
import ./rules/opening { opening_atlas }

pub var atlas = opening_atlas()

pub live sky = @atlas.sky
pub live recipe = @sky.recipe
pub live fits = @atlas.fits
pub live entries = catalog(@atlas)

pub live chosen = Figure.all.filter(figure => @atlas.chosen.has(figure))
pub live unplaced = @chosen.filter(figure => @atlas.fit_of(figure) is none)
pub live unlocked = @chosen.filter(figure => not is_locked(figure))

pub fn is_locked(figure: Figure) -> Bool { @atlas.locked.has(figure) }

pub fn search_again(figures: [Figure]) {
  variation = fresh_variation()
  change(atlas => finding.search_again(edit atlas, figures, variation))
}

pub fn toggle_lock(figure: Figure) {
  change(atlas => if atlas.locked.has(figure) { atlas.unlock(figure) } else { atlas.lock(figure) })
}

pub fn toggle_chosen(figure: Figure) {
  variation = fresh_variation()
  change(atlas => {
    if atlas.chosen.has(figure) {
      finding.put_away(edit atlas, figure)
    } else {
      finding.choose(edit atlas, figure, variation)
    }
  })
}

fn change(make_change: fn(edit Atlas)) {
  var next = copy @atlas
  make_change(edit next)
  @atlas = next
}

fn fresh_variation() -> Int { Random.below(1_000_000_000) }
