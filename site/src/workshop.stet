// The atlas that's being worked on. The views read it here, and change it through these functions.
import storage
import extra/undo { History }
import ./kit/figures { Figure }
import ./rules/atlas { Atlas }
import ./rules/band { Band }
import ./rules/catalog { catalog }
import ./rules/finding
import ./rules/fit { Limit }
import ./rules/index
import ./rules/opening { opening_atlas }
import ./rules/record { Record, record_of }
import ./rules/sky { Recipe, Sky }

live saved = storage.slot<Record?>("atlas", none, on.outside_change: follow_other_tab())

pub var atlas = saved_atlas()
var history = History<Atlas>.new(max_steps: 100)

// While a slider is held, the band is drawn where it would go.
var trial_band: Band? = none

pub live sky = @atlas.sky
pub live recipe = @sky.recipe
pub live drawn_band = @trial_band else @recipe.band
pub live fits = @atlas.fits
pub live entries = catalog(@atlas)
pub live chapters = index.chapters(@entries)

pub live chosen = Figure.all.filter(figure => @atlas.chosen.has(figure))
pub live unplaced = @chosen.filter(figure => @atlas.fit_of(figure) is none)
pub live unlocked = @chosen.filter(figure => not is_locked(figure))

pub live has_saved = @saved.found is not none
pub live can_undo = @history.can_undo()
pub live can_redo = @history.can_redo()

pub fn is_locked(figure: Figure) -> Bool { @atlas.locked.has(figure) }

pub fn search_again(figures: [Figure]) {
  variation = fresh_variation()
  change(atlas => finding.search_again(edit atlas, figures, variation))
}

pub fn toggle_lock(figure: Figure) {
  change(atlas => if atlas.locked.has(figure) { atlas.unlock(figure) } else { atlas.lock(figure) })
}

pub fn toggle_chosen(figure: Figure) {
  variation = fresh_variation()
  change(atlas => {
    if atlas.chosen.has(figure) {
      finding.put_away(edit atlas, figure)
    } else {
      finding.choose(edit atlas, figure, variation)
    }
  })
}

pub fn try_band(band: Band?) { @trial_band = band }

// Changes the sky or the limit, and returns the locked figures that couldn't stay where they were.
pub fn resettle(recipe: Recipe, limit: Limit) -> List<Figure> {
  if recipe == @recipe and limit == @atlas.limit { return [] }
  were_locked = Figure.all.filter(figure => is_locked(figure))
  variation = fresh_variation()
  change(atlas => atlas = finding.carried_to(atlas, Sky(recipe), limit, variation))
  were_locked.filter(figure => not is_locked(figure))
}

// The history is dropped, since Undo couldn't bring back the tale that went with it.
pub fn take_over(record: Record) {
  @atlas = record.restore()
  @history.clear()
  save()
}

pub fn undo() {
  if @history.undo(edit @atlas) { save() }
}

pub fn redo() {
  if @history.redo(edit @atlas) { save() }
}

fn change(make_change: fn(edit Atlas)) {
  var next = copy @atlas
  make_change(edit next)
  if next == @atlas { return }
  @history.record(replace(edit @atlas, next))
  save()
}

fn save() { @saved.set(record_of(@atlas)) }

fn saved_atlas() -> Atlas { @saved.value?.restore() else opening_atlas() }

// The history is dropped, or Undo would erase the other tab's work.
fn follow_other_tab() {
  @atlas = saved_atlas()
  @history.clear()
}

fn fresh_variation() -> Int { Random.below(1_000_000_000) }
