// The atlas that's being worked on. The views read it here, and change it through these functions.
import storage
import extra/undo { History }
import ./kit/figures { Figure }
import ./rules/atlas { Atlas }
import ./rules/band { Band }
import ./rules/catalog { catalog }
import ./rules/finding
import ./rules/fit { Limit }
import ./rules/index
import ./rules/opening { opening_atlas }
import ./rules/record { Record, are_alike, is_record_of, record_of }
import ./rules/sky { Recipe, Sky }

live saved = storage.slot<Record?>("atlas", none, on.outside_change: follow_other_tab())

pub var atlas = saved_atlas()
var history = History<Atlas>.new(max_steps: 100)

// While a slider is held, the band is drawn where it would go.
var trial_band: Band? = none

pub live sky = @atlas.sky
pub live recipe = @sky.recipe
pub live drawn_band = @trial_band else @recipe.band
pub live fits = @atlas.fits
pub live entries = catalog(@atlas)
pub live chapters = index.chapters(@entries)

pub live chosen = Figure.all.filter(figure => @atlas.chosen.has(figure))
pub live unplaced = @chosen.filter(figure => @atlas.fit_of(figure) is none)
pub live unlocked = @chosen.filter(figure => not is_locked(figure))

pub live has_saved = @saved.found is not none
pub live can_undo = @history.can_undo()
pub live can_redo = @history.can_redo()

pub fn is_locked(figure: Figure) -> Bool { @atlas.locked.has(figure) }

// Each action works out the next atlas, and its claims say what it may hand to `change_to`. They
// can't be about the var afterward, since a proof lets other code change that during a save.
pub fn search_again(figures: [Figure]) {
  claim change_to called
  claim before change_to(next) { finding.only_moves(figures, old @atlas, next) }

  var next = copy @atlas
  finding.search_again(edit next, figures, fresh_variation())
  change_to(next)
}

pub fn toggle_lock(figure: Figure) {
  claim change_to called
  claim before change_to(next) {
    touches_only(figure, old @atlas, next)
      and next.fits == old @atlas.fits
      and identical(next.chosen, old @atlas.chosen)
  }

  claim before change_to(next) {
    if any fit in next.fits { fit.figure == figure } {
      next.locked.has(figure) != (old @atlas.locked).has(figure)
    }
  }

  var next = copy @atlas
  if next.locked.has(figure) { next.unlock(figure) } else { next.lock(figure) }
  change_to(next)
}

pub fn toggle_chosen(figure: Figure) {
  claim change_to called
  claim before change_to(next) {
    touches_only(figure, old @atlas, next)
      and next.chosen.has(figure) != (old @atlas.chosen).has(figure)
  }

  var next = copy @atlas
  if next.chosen.has(figure) {
    finding.put_away(edit next, figure)
  } else {
    finding.choose(edit next, figure, fresh_variation())
  }

  change_to(next)
}

// The sky and the limit are as they were, and every other figure keeps its place, lock and choice.
spec fn touches_only(figure: Figure, before: Atlas, after: Atlas) -> Bool {
  identical(after.sky, before.sky)
    and after.limit == before.limit
    and (every fit in before.fits { fit.figure == figure or after.fits.has(fit) })
    and every other: Figure {
      if other != figure {
        after.locked.has(other) == before.locked.has(other)
          and after.chosen.has(other) == before.chosen.has(other)
      }
    }
}

pub fn try_band(band: Band?) { @trial_band = band }

// Changes the sky or the limit, and returns the locked figures that couldn't stay where they were.
pub fn resettle(recipe: Recipe, limit: Limit) -> List<Figure> {
  claim change_to called or (recipe == old @atlas.sky.recipe and limit == old @atlas.limit)
  claim before change_to(next) {
    next.sky.recipe == recipe and next.limit == limit and finding.carries_over(old @atlas, next)
  }

  claim if finding.is_gentle(old @atlas, recipe, limit) { result.is_empty() }
  claim every change_to(next) returned _ {
    every figure: Figure {
      result.has(figure) == ((old @atlas.locked).has(figure) and not next.locked.has(figure))
    }
  }

  if recipe == @atlas.sky.recipe and limit == @atlas.limit { return [] }
  former = copy @atlas
  next = finding.carried_to(former, Sky(recipe), limit, fresh_variation())
  change_to(next)
  Figure.all.filter(figure => former.locked.has(figure) and not next.locked.has(figure))
}

// The history is dropped, since Undo couldn't bring back the tale that went with it.
pub fn take_over(record: Record) {
  claim save called
  claim before save() {
    every sent: Atlas {
      if is_record_of(record, sent) { are_alike(@atlas, sent) }
    }
  }

  @atlas = record.restore()
  @history.clear()
  save()
}

pub fn undo() {
  claim save called or @atlas == old @atlas

  if @history.undo(edit @atlas) { save() }
}

pub fn redo() {
  claim save called or @atlas == old @atlas

  if @history.redo(edit @atlas) { save() }
}

fn change_to(take next: Atlas) {
  // Every action has to prove this, even one that's added later: what stays locked stays put.
  proved require every fit in @atlas.fits {
    if @atlas.locked.has(fit.figure) and next.locked.has(fit.figure) { next.fits.has(fit) }
  }

  claim save called or next == old @atlas
  claim before save() { identical(@atlas, next) }

  if next == @atlas { return }
  @history.record(replace(edit @atlas, next))
  save()
}

fn save() { @saved.set(record_of(@atlas)) }

fn saved_atlas() -> Atlas { @saved.value?.restore() else opening_atlas() }

// The history is dropped, or Undo would erase the other tab's work.
fn follow_other_tab() {
  @atlas = saved_atlas()
  @history.clear()
}

fn fresh_variation() -> Int { Random.below(1_000_000_000) }
